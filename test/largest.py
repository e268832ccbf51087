#!/usr/bin/env python3
"""Runs the built server with the agency and its clients at their quotas, with the longest names.

Set CLIENTS=100 to fill a whole page of the overview, which takes about two minutes to set up.
"""
import json
import os
import subprocess
import time
import urllib.error
import urllib.request

TOKEN = "the-admin-token-for-this-script"
CLIENTS = int(os.environ.get("CLIENTS", 3))
ASSETS, METHODS = 2_000, 10_000


def call(method, path, body=None, status=200):
    request = urllib.request.Request(
        os.environ["URL"] + path,
        method=method,
        data=None if body is None else json.dumps(body).encode(),
        headers={"authorization": f"Bearer {TOKEN}", "content-type": "application/json"},
    )
    started = time.monotonic()
    try:
        reply = urllib.request.urlopen(request, timeout=60)
    except urllib.error.HTTPError as refusal:
        reply = refusal
    text = reply.read()
    print(f"{method} {path}: {len(text)} bytes in {time.monotonic() - started:.2f} s")
    assert reply.status == status, (reply.status, text[:200])
    return json.loads(text) if text.startswith(b"{") else None


def wait_until_ready():
    for _ in range(300):
        try:
            return urllib.request.urlopen(os.environ["URL"] + "/healthz", timeout=5)
        except OSError:
            time.sleep(0.1)
    raise AssertionError("the server didn't start")


def run_sql(statements):
    psql = ["psql", "-qX", os.environ["DATABASE_URL"]]
    subprocess.run([*psql, "-c", statements + "; analyze asset, method"], check=True)


def fill(owner, leaver):
    """Gives an owner one chain of accounts, and a phone that the leaver holds. 0 is the agency."""
    client, base = owner or "null", owner * ASSETS
    root = 1 if owner else ASSETS
    run_sql(f"""
        insert into asset (id, client_id, name, kind, holder_id, is_personal)
        select {base} + n, {client}, rpad(n::text, 200, 'x'),
          case when n = {ASSETS} then 'phone' else 'account' end,
          case when n = {ASSETS} then {leaver} end, n = {ASSETS} and {owner} = 0
        from generate_series(1, {ASSETS}) n;
        insert into method (client_id, account_id, first_id)
        values ({client}, {base + ASSETS - 1}, {root});
        insert into method (client_id, account_id, first_id, second_id)
        select {client}, {base} + n, {base} + n + 1, case when gap > 1 then {base} + n + gap end
        from generate_series(1, {ASSETS}) n, generate_series(1, 6) gap
        where n + gap < {ASSETS} order by gap, n limit {METHODS - 1}""")


def check_longest_list():
    """Each of one client's methods needs two lost phones, so the list has to remove them all."""
    client = call("POST", "/clients", {"name": "Unlucky"}, 201)["id"]
    base, half = client * ASSETS, ASSETS // 2
    run_sql(f"""
        insert into asset (id, client_id, name, kind, is_lost)
        select {base} + n, {client}, rpad(n::text, 200, chr(128273)),
          case when n > {half} then 'phone' else 'account' end, n > {half}
        from generate_series(1, {ASSETS}) n;
        insert into method (client_id, account_id, first_id, second_id)
        select {client}, {base} + n, {base + half} + phone, {base + ASSETS}
        from generate_series(1, {half}) n, generate_series(1, {METHODS // half}) phone""")
    assert len(call("GET", f"/clients/{client}/devices")["items"]) == half
    assert len(call("GET", f"/clients/{client}/handover")["steps"]) == 1 + half + METHODS


def check_longest_chains():
    """The agency's chain hangs from a leaver's phone, and each client's from the end of that."""
    leaver = call("POST", "/staff", {"name": "Ann", "role": "assistant"}, 201)["id"]
    fill(0, leaver)
    for _ in range(CLIENTS):
        fill(call("POST", "/clients", {"name": "x" * 200}, 201)["id"], leaver)

    assert call("POST", "/clients/1/accounts", {"name": "More"}, 409)["code"] == "quota"
    assert call("POST", "/accounts/1/methods", {"needs": [ASSETS]}, 409)["code"] == "quota"
    assert call("DELETE", f"/methods/{METHODS + 1}", status=409)["code"] == "last_way_in"
    call("DELETE", f"/methods/{2 * METHODS}", status=204)
    standings = [account["standing"] for account in call("GET", "/clients/1/accounts")["items"]]
    assert standings == ["safe"] * (ASSETS - 1)
    assert {client["counts"]["steps"] for client in call("GET", "/handovers")["clients"]} == {0}

    for status, standing, actions in [
        ("leaving", "at_risk", ["hand_over", "add_method", "remove_method"]),
        ("left", "locked_out", ["get_phone", "reclaim", "remove_method"]),
    ]:
        call("PUT", f"/staff/{leaver}/status", {"status": status}, 204)
        handover = call("GET", "/clients/1/handover")
        assert len(handover[standing]) == ASSETS - 1
        assert [step["action"] for step in handover["steps"]] == actions
        assert handover["still_open"] == []
        assert len(call("GET", "/agency/handover")["steps"]) == 3
        assert len(call("GET", "/handovers")["clients"]) == min(CLIENTS, 100)


def check_most_still_open():
    """An office phone makes the agency's chain safe, so a client's list no longer cuts it off."""
    office = 1_000 * ASSETS
    run_sql(f"""
        insert into asset (id, name, kind, holder_id) values ({office}, 'Office', 'phone', 1);
        insert into method (account_id, first_id) values ({ASSETS - 1}, {office})""")
    handover = call("GET", "/clients/1/handover")
    assert handover["steps"] == [] and len(handover["still_open"]) == ASSETS - 1
    assert call("GET", "/agency/handover")["still_open"] == []


server = subprocess.Popen([os.environ["PROGRAM"]], env={**os.environ, "ADMIN_TOKEN": TOKEN})
try:
    wait_until_ready()
    check_longest_chains()
    check_longest_list()
    check_most_still_open()
finally:
    server.terminate()
    server.wait()
