#!/usr/bin/env python3
"""Imports the largest sheets through the built server, and kills it while it saves one."""
import csv, datetime, io, threading, time
from contextlib import suppress
from office import PASSWORD, client, publish, server

POLICIES = 10_000
MAX_BYTES = 5_000_000
STARTS = datetime.date.today() - datetime.timedelta(days=350)


def sheet(holder, note="A note"):
    """Has a byte-order mark, CR LF, and its columns reversed and in capitals."""
    out = io.StringIO()
    rows = csv.writer(out)
    rows.writerow("NOTES PREMIUM STARTS YEAR_BUILT CONSTRUCTION ADDRESS POLICYHOLDER".split())
    for i in range(POLICIES):
        name, address = holder(i)
        rows.writerow([note, "$1,000.00", STARTS, STARTS.year - 16, "Masonry", address, name])
    text = "\ufeff" + out.getvalue()
    assert len(text.encode()) <= MAX_BYTES
    return text


def timed(export, **arguments):
    began = time.monotonic()
    reply = ada(export, **arguments)
    seconds = time.monotonic() - began
    print(f"{export}: {seconds:.2f} s")
    assert seconds < 10, f"{export} took {seconds:.1f} s"
    return reply


def count(verdict, preview):
    return sum(verdict in line["verdict"] for line in preview["lines"])


def import_all(text):
    preview = timed("imports/preview", text=text)
    assert count("ready", preview) == POLICIES
    return timed("imports/confirm", seen=preview)


def confirm_until_killed(preview):
    with suppress(OSError):
        ada("imports/confirm", seen=preview)


ada = client()
plain = sheet(lambda i: (f"Holder {i}", f"{i} Elm St, Dover"))
with server():
    ada("account/sign_in", email="ada@example.com", password=PASSWORD)
    publish(ada, replaces=0, base=1200, summary={}, lines=[])
    preview = ada("imports/preview", text=plain)

# Each kill comes later than the last, until one is too late to stop the import.
saved, delay = [], 0.02
while not saved:
    with server() as process:
        threading.Timer(delay, process.kill).start()
        confirm_until_killed(preview)
        process.wait()
    with server():
        saved = ada("policies/list")
    assert len(saved) in (0, POLICIES), f"{len(saved)} were saved after {delay:.2f} s"
    delay *= 1.5

assert [policy["name"] for policy in saved] == [f"Holder {i}" for i in range(POLICIES)]
assert sum(policy["price"]["premium"] for policy in saved) == 10_000_000

with server():
    assert count("already_imported", timed("imports/preview", text=plain)) == POLICIES
    assert import_all(sheet(lambda i: (f"Neighbor {i}", "1 Elm St, Dover"), "x" * 420)) == 11_001

    # Accents are the slowest to match, and JSON makes the most of control characters.
    assert import_all(sheet(lambda i: (f"{i}".ljust(30, "É"), f"{i}".ljust(60, "É")))) == 21_001
    assert import_all(sheet(lambda i: (f"{i}".ljust(100, "\1"), "\1" * 200), "\1" * 150)) == 31_001
