#!/usr/bin/env python3
"""Checks which marks the built server ignores in an address, against Python's names for them."""
import csv, datetime, io, re, sys, unicodedata
from office import PASSWORD, client, publish, server

STARTS = datetime.date.today()


def marks_named(pattern):
    marks = (chr(code) for code in range(sys.maxunicode + 1))
    return [
        mark
        for mark in marks
        if unicodedata.category(mark)[0] == "P" and re.search(pattern, unicodedata.name(mark))
    ]


def ignored(marks):
    """Gives each mark a customer with two rows, of which only the second has the mark."""
    out = io.StringIO()
    rows = csv.writer(out)
    rows.writerow("policyholder address construction year_built starts premium".split())
    for i, mark in enumerate(marks):
        for address in ["12 Elm St Dover", f"12 Elm St{mark} Dover"]:
            rows.writerow([f"Holder {i}", address, "Masonry", STARTS.year, STARTS, 1000])
    lines = ada("imports/preview", text=out.getvalue())["lines"][1::2]
    assert len(lines) == len(marks) > 0
    return [mark for mark, line in zip(marks, lines) if "ready" not in line["verdict"]]


ada = client()
with server():
    ada("account/sign_in", email="ada@example.com", password=PASSWORD)
    publish(ada, replaces=0, base=1000, summary={}, lines=[])

    stops = marks_named(r"\b(COMMA|FULL STOP|DANDA)\b")
    missed = set(stops) - set(ignored(stops))
    assert not missed, f"{len(missed)} of {len(stops)} commas and periods count: {sorted(missed)}"

    others = ignored(marks_named("QUESTION|EXCLAMATION|COLON|APOSTROPHE|QUOTATION|HYPHEN|DASH"))
    assert not others, f"these are ignored too: {others}"
