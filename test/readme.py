#!/usr/bin/env python3
"""Runs the handover in README.md on the built server. Each reply has to be the one that it shows."""
import json
import os
import pathlib
import re
import subprocess

README = pathlib.Path(__file__).resolve().parent.parent / "README.md"
ENV = {**os.environ, "ADMIN_TOKEN": "the-admin-token-for-this-script"}


def replies_in(text):
    """Reads JSON values that follow one another. A 204 has none, and a token is never the same."""
    replies, rest = [], re.sub(r'"token": ?"[^"]+"', '"token": "…"', text).strip()
    while rest:
        reply, end = json.JSONDecoder().raw_decode(rest)
        replies.append(reply)
        rest = rest[end:].strip()
    return replies


def run(*command):
    return subprocess.run(command, env=ENV, check=True, capture_output=True).stdout.decode()


commands = "".join(re.findall(r"^```sh\n(.*?)^```", README.read_text("utf-8"), re.M | re.S))
shown = replies_in("".join(re.findall(r"#>(.*)", commands)))
assert shown[-1] == {"at_risk": [], "locked_out": [], "still_open": [], "steps": []}

server = subprocess.Popen([os.environ["PROGRAM"]], env=ENV)
try:
    run("curl", "-sf", "--retry", "60", "--retry-delay", "1", "--retry-all-errors", ENV["URL"] + "/healthz")
    printed = run("sh", "-ec", commands)
    assert replies_in(printed) == shown, printed
finally:
    server.terminate()
    server.wait()
