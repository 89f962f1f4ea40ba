"""Starts the built server and calls its exports, for the scripts beside this."""
import json, os, subprocess, time, urllib.request, uuid
from contextlib import contextmanager

PASSWORD = "a-long-password"
URL = os.environ["URL"]


def eventually(attempt):
    for _ in range(300):
        try:
            return attempt()
        except (OSError, IndexError):
            time.sleep(0.1)
    return attempt()


@contextmanager
def server():
    settings = dict(os.environ, ADMIN_EMAIL="ada@example.com", ADMIN_PASSWORD=PASSWORD, SMTP="log")
    with open("server.log", "a") as log:
        process = subprocess.Popen([os.environ["PROGRAM"]], env=settings, stdout=log, stderr=log)
    try:
        eventually(lambda: urllib.request.urlopen(f"{URL}/healthz"))
        yield process
    finally:
        process.kill()
        process.wait()


def client():
    headers = {"Content-Type": "application/json", "Origin": URL}

    def call(export, **arguments):
        request = urllib.request.Request(
            f"{URL}/_calls/{export}",
            json.dumps(arguments).encode(),
            {**headers, "Idempotency-Key": str(uuid.uuid4())},
        )
        try:
            reply = urllib.request.urlopen(request, timeout=60)
        except urllib.error.HTTPError as refusal:
            raise SystemExit(f"{export} was refused: {refusal.read()}")
        if cookie := reply.headers["Set-Cookie"]:
            headers["Cookie"] = cookie.split(";")[0]
        return json.loads(reply.read() or "null")

    return call


def publish(ada, replaces, base, summary, lines, minimum=None):
    draft = ada("drafts/start", name=f"Base {base}")
    was = ada("drafts/one", id=draft)["version"]["contents"]
    now = {**was, "rates": {**was["rates"], "base": base, "minimum": minimum}}
    ada("drafts/save", id=draft, change={"was": was, "now": now})
    version = {"id": draft, "contents": now}
    review = {"version": version, "replaces": replaces, "summary": summary, "lines": lines}
    ada("publishing/publish", seen=review)
