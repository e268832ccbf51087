#!/usr/bin/env python3
"""Runs the built server with the agency and its clients at their quotas, with the longest names.

Set CLIENTS=100 to fill a whole page of the overview, which takes about two minutes to set up.
ROUNDS says how many times the largest overviews are sent together.
"""
import json
import os
import random
import subprocess
import time
import urllib.error
import urllib.request
from concurrent.futures import ThreadPoolExecutor

TOKEN = "the-admin-token-for-this-script"
CLIENTS = int(os.environ.get("CLIENTS", 3))
ROUNDS = int(os.environ.get("ROUNDS", 1))
ASSETS, METHODS = 2_000, 10_000


def call(method, path, body=None, status=200, seconds=60):
    request = urllib.request.Request(
        os.environ["URL"] + path,
        method=method,
        data=None if body is None else json.dumps(body).encode(),
        headers={"authorization": f"Bearer {TOKEN}", "content-type": "application/json"},
    )
    started = time.monotonic()
    try:
        reply = urllib.request.urlopen(request, timeout=60)
    except urllib.error.HTTPError as refusal:
        reply = refusal
    text = reply.read()
    taken = time.monotonic() - started
    print(f"{method} {path[:60]}: {len(text)} bytes in {taken:.2f} s")
    assert reply.status == status, (reply.status, text[:200])
    assert taken < seconds
    return json.loads(text) if text.startswith(b"{") else None


def read_together(path):
    """Twelve at once each have to get the answer that one gets alone, which this returns.

    A lone request may run past its CPU limit, so use this for the largest input of each read.
    """
    alone = call("GET", path)
    with ThreadPoolExecutor(12) as pool:
        assert all(pool.map(lambda _: call("GET", path) == alone, range(12)))
    return alone


def wait_until_ready():
    for _ in range(300):
        try:
            return urllib.request.urlopen(os.environ["URL"] + "/healthz", timeout=5)
        except OSError:
            time.sleep(0.1)
    raise AssertionError("the server didn't start")


def run_sql(statements):
    psql = ["psql", "-qX1", "-v", "ON_ERROR_STOP=1", "-f", "-", os.environ["DATABASE_URL"]]
    subprocess.run(psql, input=f"{statements}; analyze asset, method", text=True, check=True)


def fill(owner, leaver):
    """Gives an owner one chain of accounts, and a phone that the leaver holds. 0 is the agency."""
    client, base = owner or "null", owner * ASSETS
    root = 1 if owner else ASSETS
    run_sql(f"""
        insert into asset (id, client_id, name, kind, holder_id, is_personal)
        select {base} + n, {client}, rpad(n::text, 200, 'x'),
          case when n = {ASSETS} then 'phone' else 'account' end,
          case when n = {ASSETS} then {leaver} end, n = {ASSETS} and {owner} = 0
        from generate_series(1, {ASSETS}) n;
        insert into method (client_id, account_id, first_id)
        values ({client}, {base + ASSETS - 1}, {root});
        insert into method (client_id, account_id, first_id, second_id)
        select {client}, {base} + n, {base} + n + 1, case when gap > 1 then {base} + n + gap end
        from generate_series(1, {ASSETS}) n, generate_series(1, 6) gap
        where n + gap < {ASSETS} order by gap, n limit {METHODS - 1}""")


def ranking(weak_points):
    return [(point["id"], point["count"]) for point in weak_points]


def check_longest_list():
    """Each of one client's methods needs two lost phones, so the list has to remove them all."""
    client = call("POST", "/clients", {"name": "Unlucky"}, 201)["id"]
    base, half = client * ASSETS, ASSETS // 2
    run_sql(f"""
        insert into asset (id, client_id, name, kind, is_lost)
        select {base} + n, {client}, rpad(n::text, 200, chr(128273)),
          case when n > {half} then 'phone' else 'account' end, n > {half}
        from generate_series(1, {ASSETS}) n;
        insert into method (client_id, account_id, first_id, second_id)
        select {client}, {base} + n, {base + half} + phone, {base + ASSETS}
        from generate_series(1, {half}) n, generate_series(1, {METHODS // half}) phone""")
    assert len(read_together(f"/clients/{client}/devices")["items"]) == half
    assert len(read_together(f"/clients/{client}/handover")["steps"]) == 1 + half + METHODS


def check_longest_chains():
    """The agency's chain hangs from a leaver's phone, and each client's from the end of that."""
    leaver = call("POST", "/staff", {"name": "Ann", "role": "assistant"}, 201)["id"]
    fill(0, leaver)
    for _ in range(CLIENTS):
        fill(call("POST", "/clients", {"name": "x" * 200}, 201)["id"], leaver)

    assert call("POST", "/clients/1/accounts", {"name": "More"}, 409)["code"] == "quota"
    assert call("POST", "/accounts/1/methods", {"needs": [ASSETS]}, 409)["code"] == "quota"
    assert call("DELETE", f"/methods/{METHODS + 1}", status=409)["code"] == "last_way_in"
    call("DELETE", f"/methods/{2 * METHODS}", status=204)
    standings = [account["standing"] for account in read_together("/clients/1/accounts")["items"]]
    assert standings == ["safe"] * (ASSETS - 1)
    assert {client["counts"]["steps"] for client in call("GET", "/handovers")["clients"]} == {0}
    weak = call("GET", "/clients/1/weak-points", seconds=5)
    assert ranking(weak["people"]) == [(leaver, ASSETS - 1)]
    assert ranking(weak["devices"]) == [(ASSETS, ASSETS - 1)]

    for status, standing, actions in [
        ("leaving", "at_risk", ["hand_over", "add_method", "remove_method"]),
        ("left", "locked_out", ["get_phone", "reclaim", "remove_method"]),
    ]:
        rehearsed = read_together(f"/clients/1/handover?{status}={leaver}")
        overview = read_together(f"/handovers?{status}={leaver}")
        assert rehearsed.pop("supposing") == overview.pop("supposing")
        call("PUT", f"/staff/{leaver}/status", {"status": status}, 204)
        handover = call("GET", "/clients/1/handover")
        assert handover == rehearsed
        assert len(handover[standing]) == ASSETS - 1
        assert [step["action"] for step in handover["steps"]] == actions
        assert handover["still_open"] == []
        assert len(read_together("/agency/handover")["steps"]) == 3
        assert call("GET", "/handovers") == overview
        assert len(overview["clients"]) == min(CLIENTS, 100)


def check_most_still_open():
    """An office phone makes the agency's chain safe, so a client's list no longer cuts it off."""
    office = 1_000 * ASSETS
    run_sql(f"""
        insert into asset (id, name, kind, holder_id) values ({office}, 'Office', 'phone', 1);
        insert into method (account_id, first_id) values ({ASSETS - 1}, {office})""")
    handover = call("GET", "/clients/1/handover")
    assert handover["steps"] == [] and len(handover["still_open"]) == ASSETS - 1
    assert call("GET", "/agency/handover")["still_open"] == []


def start_again(phones):
    """Fills the agency and client 1 with assets, and no methods. Each has that many phones.

    A phone has a holder of its own, whose id is 10,000 more. Every name takes nearly 800 bytes.
    """
    run_sql(f"""
        delete from method;
        delete from asset;
        insert into staff (id, name, role)
        select 10000 + n, rpad(n::text, 200, chr(128273)), 'assistant'
        from generate_series(1, {2 * ASSETS}) n on conflict do nothing;
        insert into asset (id, client_id, name, kind, holder_id)
        select owner * {ASSETS} + n, nullif(owner, 0), rpad(n::text, 200, chr(128273)),
          case when n <= {phones} then 'phone' else 'account' end,
          case when n <= {phones} then 10000 + owner * {ASSETS} + n end
        from generate_series(0, 1) owner, generate_series(1, {ASSETS}) n""")


def check_most_losses_to_try():
    """Nearly all assets are phones, and each account has a thousand ways in by two of them."""
    accounts = 10
    phones = ASSETS - accounts
    start_again(phones)
    run_sql(f"""
        insert into method (client_id, account_id, first_id, second_id)
        select nullif(owner, 0), base + {phones} + account, n, base + n + {phones // 2 - 5}
        from generate_series(0, 1) owner, lateral (select owner * {ASSETS} as base) b,
          generate_series(1, {accounts}) account, generate_series(1, {METHODS // accounts}) n""")
    none = {"people": [], "devices": []}
    assert call("GET", "/clients/1/weak-points", seconds=5) == none
    assert read_together("/clients/1/weak-points") == none


def check_most_weak_points():
    """One chain runs through both owners' accounts, and each needs one more phone than the last."""
    half = ASSETS // 2
    start_again(half)
    run_sql(f"""
        insert into method (client_id, account_id, first_id, second_id)
        values (null, {half + 1}, 1, null), (1, {ASSETS + half + 1}, {ASSETS}, {ASSETS + 1});
        insert into method (client_id, account_id, first_id, second_id)
        select nullif(owner, 0), base + {half} + n, base + n, base + {half} + n - 1
        from generate_series(0, 1) owner, lateral (select owner * {ASSETS} as base) b,
          generate_series(2, {half}) n;
        insert into method (client_id, account_id, first_id, second_id)
        select nullif(owner, 0), base + {half} + n, base + gap, base + {half} + n % {half} + 1
        from generate_series(0, 1) owner, lateral (select owner * {ASSETS} as base) b,
          generate_series(1, {half}) n, generate_series(1, 10) gap
        where n < {half} order by gap, n, owner limit {2 * (METHODS - half)}""")
    expected = [(n, half) for n in range(1, half + 1)]
    expected += [(ASSETS + n, half + 1 - n) for n in range(1, half + 1)]
    weak = call("GET", "/clients/1/weak-points", seconds=5)
    assert ranking(weak["devices"]) == expected
    assert ranking(weak["people"]) == [(10_000 + phone, count) for phone, count in expected]
    assert all(len(point["accounts"]) == min(point["count"], 20) for point in weak["devices"])
    assert len(call("GET", "/agency/weak-points", seconds=5)["devices"]) == half

    # These are the client's last hundred phones, so each count is that much lower.
    phones = range(ASSETS + half - 99, ASSETS + half + 1)
    lost, people = ",".join(map(str, phones)), ",".join(str(10_000 + phone) for phone in phones)
    query = f"leaving={people}&left={people}&lost={lost}"
    rest = [(phone, count - 100) for phone, count in expected if count > 100]
    assert ranking(call("GET", f"/clients/1/weak-points?{query}", seconds=5)["devices"]) == rest
    assert len(call("GET", f"/clients/1/handover?{query}")["locked_out"]) == 100
    assert call("GET", f"/handovers?{query}")["clients"][0]["counts"]["locked_out"] == 100


def move(account, owner, status=204):
    body = {"owner": {"client": owner} if owner else "agency"}
    return call("PUT", f"/accounts/{account}/owner", body, status, seconds=20)


def check_largest_moves():
    """One account has all 10,000 of the agency's methods, and all of client 1's need it."""
    phones, mailbox = ASSETS // 2, ASSETS
    start_again(phones)
    run_sql(f"""
        update asset set name = 'Mailbox' where id = {mailbox};
        insert into method (account_id, first_id, second_id)
        select {mailbox}, n, {phones // 2} + gap
        from generate_series(1, {phones // 2}) n, generate_series(1, {2 * METHODS // phones}) gap""")
    before = read_together("/agency/accounts")["items"]
    assert len(before[-1]["methods"]) == METHODS
    assert move(mailbox, 1, 409)["code"] == "quota"
    for owner in [2, 3]:
        move(mailbox, owner)
        assert call("GET", f"/clients/{owner}/accounts")["items"] == before[-1:]
    move(mailbox, 0)
    assert call("GET", "/agency/accounts")["items"] == before

    # It can only go to that client once it has no methods of its own, and they have room for it.
    run_sql(f"""
        delete from method;
        delete from asset where id = {2 * ASSETS};
        insert into method (client_id, account_id, first_id, second_id)
        select 1, {ASSETS + phones} + account, n, {mailbox}
        from generate_series(1, {METHODS // phones}) account, generate_series(1, {phones}) n""")
    assert move(mailbox, 2, 409)["code"] == "in_use"
    move(mailbox, 1)
    move(mailbox, 0)


def check_most_names():
    """Each name is compared with all of the owner's others, and these all grow in capitals."""
    start_again(0)
    run_sql(f"""
        update asset set name = rpad(id::text, 200, 'ΐ');
        delete from asset where id = {ASSETS};
        select setval('asset_id_seq', {2 * ASSETS})""")
    long = "ΐ" * 198
    account = call("POST", "/agency/accounts", {"name": long + "ß"}, 201)["id"]
    call("PATCH", "/accounts/1", {"name": long + "SS"}, 409)
    call("PATCH", f"/accounts/{account}", {"name": long + "SS"}, 204)
    call("PATCH", f"/accounts/{2 * ASSETS}", {"name": long + "ß"}, 204)
    call("DELETE", "/accounts/1", status=204)
    assert move(2 * ASSETS, 0, 409)["code"] == "name_taken"
    phone = {"name": long + "ß", "kind": "phone", "holder": {"staff": 1}}
    call("POST", "/agency/devices", phone, 409)


def check_overviews_together():
    """Each of a full page of clients has the agency's tangle of methods to follow."""
    phones = ASSETS // 2
    start_again(phones)
    rng, methods = random.Random(1), set()
    while len(methods) < METHODS:
        account = rng.randint(phones + 1, ASSETS)
        needs = sorted(rng.sample(range(1, ASSETS + 1), rng.randint(1, 2)))
        if account not in needs:
            methods.add((account, *needs, "null")[:3])
    rows = ",".join("({},{},{})".format(*method) for method in sorted(methods, key=str))
    run_sql(f"""
        delete from asset where client_id is not null;
        insert into client (name) select 'Empty' from generate_series(1, 100);
        insert into method (account_id, first_id, second_id) values {rows}""")
    for _ in range(ROUNDS):
        assert len(read_together("/handovers")["clients"]) == 100
    lost = ",".join(map(str, range(1, 101)))
    assert len(read_together(f"/handovers?lost={lost}")["clients"]) == 100
    read_together("/agency/weak-points")


server = subprocess.Popen([os.environ["PROGRAM"]], env={**os.environ, "ADMIN_TOKEN": TOKEN})
try:
    wait_until_ready()
    check_longest_chains()
    check_longest_list()
    check_most_still_open()
    check_most_losses_to_try()
    check_most_weak_points()
    check_largest_moves()
    check_most_names()
    check_overviews_together()
finally:
    server.terminate()
    server.wait()
