#!/usr/bin/env python3
"""Checks that the built server still answers once many years of records have piled up.

It takes a few minutes, and needs psql. Run `stet build`, and name an empty database in DATABASE_URL.
"""
import http.client, json, os, subprocess, time
from concurrent.futures import ThreadPoolExecutor

RETIRED, FITTINGS_EACH, READERS = 130_000, 10, 8
TOKEN = "a token that only this test uses"
PORT = int(os.environ.get("PORT", 8080))
PLAN = "/race-plan?car=red&laps=60&lap_metres=5000"


def call(method, path, body=None, status=200):
    link = http.client.HTTPConnection("127.0.0.1", PORT)
    headers = {"authorization": f"Bearer {TOKEN}", "content-type": "application/json"}
    link.request(method, path, body and json.dumps(body), headers)
    reply = link.getresponse()
    text = reply.read()
    assert reply.status == status, (path, reply.status, text)
    return json.loads(text)


def get(path):
    return call("GET", path)


def get_at_once(path):
    began = time.time()
    with ThreadPoolExecutor(READERS) as pool:
        first, *rest = pool.map(get, [path] * READERS)
    print(f"{time.time() - began:.2f} s  {READERS} x GET {path[:100]}")
    assert all(reply == first for reply in rest)
    return first


def load(statements):
    subprocess.run(["psql", "-qX", os.environ["DATABASE_URL"], "-c", statements], check=True)


def at(minute):
    return f"timestamptz '2000-01-01 00:00Z' + ({minute}) * interval '1 minute'"


def check_plan():
    swaps = get_at_once(PLAN)["swaps"]
    assert [(swap["remove"]["serial"], swap["fit"]) for swap in swaps] == [("old1", "new")]
    named = [f"old{number}" for number in range(1, 2001)]
    plan = get_at_once(PLAN + "".join(f"&prefer={serial}" for serial in named))
    assert plan["swaps"] == swaps and plan["not_used"] == named


def check_retired_parts():
    """Every bolt but the new one has been scrapped, and one of them is still on the car."""
    load(f"""
        insert into car (name) values ('red');
        insert into run (car_id, started_at, ended_at, laps, lap_metres, curb_strikes)
        select id, {at(0)}, {at(1)}, 1, 5000, 0 from car;
        insert into part (serial, kind, life_metres)
        select 'old' || n, 'bolt', 0 from generate_series(1, {RETIRED}) n;
        insert into fitting (part_id, car_id, fitted_at, removed_at)
        select part.id, car.id, {at('n - 1')}, {at('n')} from part, car, generate_series(1, {FITTINGS_EACH}) n;
        insert into fitting (part_id, car_id, fitted_at)
        select part.id, car.id, {at(FITTINGS_EACH)} from part, car where serial = 'old1';
        insert into part (serial, kind, life_metres) values ('new', 'bolt', 300000);
        analyze part, fitting""")
    check_plan()


def check_obsolete_parts():
    """The same bolts have life left, but are of kinds that the car doesn't use."""
    load("""
        update part set kind = 'bolt-mk' || id % 50, life_metres = 1000000 where serial not in ('old1', 'new');
        analyze part""")
    check_plan()


def check_reports():
    assert [part["serial"] for part in get_at_once("/cars/red")["parts"]] == ["old1"]
    assert get_at_once("/parts/old2")["part"]["metres"] == 5000
    assert len(get_at_once("/parts/old2/fittings")["items"]) == FITTINGS_EACH
    assert len(get_at_once("/parts?limit=500")["items"]) == 500


def check_inspections():
    """Every bolt was inspected at each fitting, and the one on the car very many times."""
    load(f"""
        insert into inspection (part_id, result, inspected_at, with_contents)
        select part_id, 'pass', fitted_at, true from fitting
        union all
        select id, 'pass', {at('n')}, true from part, generate_series(1, {RETIRED}) n where serial = 'old1';
        analyze inspection""")
    check_plan()
    assert get_at_once("/parts/old1")["part"]["metres_since_inspection"] == 0
    assert len(get_at_once("/parts/old1/inspections?limit=500")["items"]) == 500
    assert len(get_at_once("/parts/old2/inspections")["items"]) == FITTINGS_EACH


def check_failures():
    """Several people at once fail the bolt that has all those passes, giving no time."""
    began = time.time()
    with ThreadPoolExecutor(READERS) as pool:
        list(pool.map(lambda _: call("POST", "/inspections", {"part": "old1", "result": "fail"}, 201), range(READERS)))
    print(f"{time.time() - began:.2f} s  {READERS} x POST /inspections")
    assert get("/parts/old1")["part"]["quarantined"]


def wait_for_server():
    for _ in range(600):
        try:
            return get("/cars")
        except OSError:
            time.sleep(0.1)


server = subprocess.Popen(os.environ.get("PROGRAM", "tmp/main"), env={**os.environ, "ADMIN_TOKEN": TOKEN})
try:
    wait_for_server()
    assert not get("/cars")["items"] and not get("/parts")["items"], "the database isn't empty"
    check_retired_parts()
    check_obsolete_parts()
    check_reports()
    check_inspections()
    check_failures()
finally:
    server.terminate()
    server.wait()
