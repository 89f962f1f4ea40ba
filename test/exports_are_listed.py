#!/usr/bin/env python3
"""Fails if src/privacy_proof.stet leaves out an export that an agent can call."""
import re
from pathlib import Path

SOURCE = Path(__file__).resolve().parent.parent / "src"

# These use ports, so access.tests tests them instead.
ONLY_TESTED = {"account.sign_in", "account.change_password", "reset.send_link", "reset.set_password"}


def code_of(file):
    return re.sub(r"//.*", "", file.read_text())


for_agents = {
    f"{file.stem}.{name}"
    for file in SOURCE.rglob("*.stet")
    for name, parameters in re.findall(r"export (?:query|mutation) (\w+)\(([^)]*)", code_of(file))
    if not re.search(r": Staff\b", parameters)
}

proved = set(re.findall(r"=>\s+(\w+\.\w+)\(", code_of(SOURCE / "privacy_proof.stet")))
wrong = (for_agents - proved) ^ ONLY_TESTED
assert not wrong, f"privacy_proof.stet or ONLY_TESTED is out of date for {sorted(wrong)}"
