#!/usr/bin/env python3
"""Saves 5,000 policies through the built server, restarts it, and publishes a draft over them."""
import json, os, re, subprocess, time, urllib.request, uuid
from concurrent.futures import ThreadPoolExecutor
from contextlib import contextmanager

POLICIES = 5_000
PASSWORD = "a-long-password"
URL = os.environ["URL"]


def eventually(attempt):
    for _ in range(300):
        try:
            return attempt()
        except (OSError, IndexError):
            time.sleep(0.1)
    return attempt()


@contextmanager
def server():
    settings = dict(os.environ, ADMIN_EMAIL="ada@example.com", ADMIN_PASSWORD=PASSWORD, SMTP="log")
    with open("server.log", "a") as log:
        process = subprocess.Popen([os.environ["PROGRAM"]], env=settings, stdout=log, stderr=log)
    try:
        eventually(lambda: urllib.request.urlopen(f"{URL}/healthz"))
        yield
    finally:
        process.kill()
        process.wait()


def client():
    headers = {"Content-Type": "application/json", "Origin": URL}

    def call(export, **arguments):
        request = urllib.request.Request(
            f"{URL}/_calls/{export}",
            json.dumps(arguments).encode(),
            {**headers, "Idempotency-Key": str(uuid.uuid4())},
        )
        try:
            reply = urllib.request.urlopen(request, timeout=60)
        except urllib.error.HTTPError as refusal:
            raise SystemExit(f"{export} was refused: {refusal.read()}")
        if cookie := reply.headers["Set-Cookie"]:
            headers["Cookie"] = cookie.split(";")[0]
        return json.loads(reply.read() or "null")

    return call


def publish(ada, replaces, base, summary, lines):
    draft = ada("drafts/start", name=f"Base {base}")
    was = ada("drafts/one", id=draft)["version"]["contents"]
    now = {**was, "rates": {**was["rates"], "base": base}}
    ada("drafts/save", id=draft, change={"was": was, "now": now})
    version = {"id": draft, "contents": now}
    review = {"version": version, "replaces": replaces, "summary": summary, "lines": lines}
    ada("publishing/publish", seen=review)


def insure(ann, i):
    application = {
        "holder": {"name": f"Customer {i}", "address": f"{i} Elm Street"},
        "home": {"year_built": time.gmtime().tm_year - 1 - i % 90, "construction": "masonry"},
        "starts": time.strftime("%Y-%m-%d", time.gmtime()),
    }
    return ann("quotes/save", book=1, application=application)


ada, ann = client(), client()
with server():
    ada("account/sign_in", email="ada@example.com", password=PASSWORD)
    ada("people/invite", name="Ann", email="ann@example.com", role="agent")
    code = eventually(lambda: re.findall(r"/reset#([\w.-]+)", open("server.log").read())[0])
    ann("reset/set_password", code=code, password=PASSWORD)
    ann("account/sign_in", email="ann@example.com", password=PASSWORD)
    publish(ada, replaces=0, base=1000, summary={}, lines=[])
    with ThreadPoolExecutor(8) as agents:
        assert len(set(agents.map(lambda i: insure(ann, i), range(POLICIES)))) == POLICIES

with server():
    policies = ada("policies/list")
    assert len(policies) == POLICIES

    # The server refuses to publish unless its own figures are these. The flat rates' cap is 10%.
    each = {"rising": 1, "capped": 1, "before": 1000, "after": 1100, "held_back": 400}
    summary = {name: n * POLICIES for name, n in each.items()}
    lines = [(policy["number"], policy["renews_on"], 1000, 1100) for policy in policies]
    publish(ada, replaces=1, base=1500, summary=summary, lines=lines)
