#!/usr/bin/env python3
"""Saves 5,000 policies through the built server, restarts it, and publishes drafts over them."""
import re, time
from concurrent.futures import ThreadPoolExecutor
from office import PASSWORD, client, eventually, publish, server

POLICIES = 5_000


def insure(ann, i, book=1):
    application = {
        "holder": {"name": f"Customer {i}", "address": f"{i} Elm Street"},
        "home": {"year_built": time.gmtime().tm_year - 1 - i % 90, "construction": "masonry"},
        "starts": time.strftime("%Y-%m-%d", time.gmtime()),
    }
    return ann("quotes/save", book=book, application=application)


ada, ann = client(), client()
with server():
    ada("account/sign_in", email="ada@example.com", password=PASSWORD)
    ada("people/invite", name="Ann", email="ann@example.com", role="agent")
    code = eventually(lambda: re.findall(r"/reset#([\w.-]+)", open("server.log").read())[0])
    ann("reset/set_password", code=code, password=PASSWORD)
    ann("account/sign_in", email="ann@example.com", password=PASSWORD)
    publish(ada, replaces=0, base=1000, summary={}, lines=[])
    with ThreadPoolExecutor(8) as agents:
        assert len(set(agents.map(lambda i: insure(ann, i), range(POLICIES)))) == POLICIES

with server():
    policies = ada("policies/list")
    assert len(policies) == POLICIES

    # The server refuses to publish unless its own figures are these. The flat rates' cap is 10%.
    each = {"rising": 1, "capped": 1, "before": 1000, "after": 1100, "held_back": 400}
    summary = {name: n * POLICIES for name, n in each.items()}
    lines = [(policy["number"], policy["renews_on"], 1000, 1100) for policy in policies]
    publish(ada, replaces=1, base=1500, summary=summary, lines=lines)

    # The cap holds them to the same premiums under the highest minimum, but a quote pays it.
    summary["held_back"] = (100_000 - 1100) * POLICIES
    publish(ada, replaces=2, base=1, summary=summary, lines=lines, minimum=100_000)
    number = insure(ann, POLICIES, book=3)
    assert ann("policies/one", number=number)["latest"]["price"]["premium"] == 100_000
