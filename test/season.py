#!/usr/bin/env python3
"""Takes the built server through a season, and checks it against a tally of its own.

Two cars share 2,000 parts and log 4,000 laps, or more if SCALE is set. Two copies of the server
share the database, and the laps are logged by several clients at once, after the parts have moved.
The season's inspections are recorded last.
"""
import http.client, json, math, os, random, subprocess, threading, time
from collections import Counter
from concurrent.futures import ThreadPoolExecutor
from datetime import datetime, timedelta, timezone

SCALE = int(os.environ.get("SCALE", 1))
SESSIONS, LAPS, LAP_METRES, LAP_STRIKES, DEPTH, CLASHES = 40 * SCALE, 50, 5000, 2, 300, 50
CARS, CORNERS, HUBS, BEARINGS = ["red", "blue"], 14 * SCALE, 10, 12
NAMED = 1800
TOKEN = "a token that only this test uses"
PORTS = [int(os.environ["PORT"]), int(os.environ["PORT"]) + 1]
random.seed(1)
local = threading.local()


def send(method, path, body=None, token=TOKEN):
    if not hasattr(local, "link"):
        local.link = http.client.HTTPConnection("127.0.0.1", PORTS[threading.get_native_id() % 2])
    headers = {"authorization": f"Bearer {token}", "content-type": "application/json"}
    local.link.request(method, path, body and json.dumps(body), headers)
    reply = local.link.getresponse()
    return reply.status, json.loads(reply.read() or "null")


def call(method, path, body=None, status=200):
    got, reply = send(method, path, body)
    assert got == status, (method, path, body, got, reply)
    return reply


def timed_get(path):
    began = time.time()
    reply = call("GET", path)
    print(f"{time.time() - began:.2f} s  GET {path[:100]}")
    return reply


def post_all(requests):
    with ThreadPoolExecutor(4) as pool:
        list(pool.map(lambda request: call("POST", *request, status=201), requests))


def at(minute):
    return (datetime(2020, 1, 1, tzinfo=timezone.utc) + timedelta(minutes=minute)).isoformat()


class Team:
    """What really happened, kept as it happens."""

    def __init__(self):
        self.parts, self.metres, self.open, self.fittings, self.runs = {}, {}, {}, [], []
        self.inside = {car: [] for car in CARS}
        self.inspections, self.laps_since, self.cracked = [], Counter(), set()
        self.has_sent_inspections = False

    def add(self, serial, kind, life, into=None):
        self.parts[serial] = {"serial": serial, "kind": kind, "life_metres": life}
        self.metres[serial], self.inside[serial] = 0, []
        if into:
            self.fit(serial, into, 0)

    def fit(self, serial, into, minute):
        holder = {"car" if into in CARS else "part": into}
        self.fittings.append({"part": serial, "into": holder, "fitted_at": at(minute)})
        self.open[serial] = (into, self.fittings[-1])
        self.inside[into].append(serial)

    def remove(self, serial, minute):
        holder, fitting = self.open.pop(serial)
        fitting["removed_at"] = at(minute)
        self.inside[holder].remove(serial)
        return holder

    def all_in(self, holder):
        return [each for inner in self.inside[holder] for each in [inner] + self.all_in(inner)]

    def shape(self, serial):
        return self.parts[serial]["kind"], sorted(map(self.shape, self.inside[serial]))

    def left(self, serial):
        return self.parts[serial]["life_metres"] - self.metres[serial]

    def inspect(self, serial, result, minute, with_contents=False):
        self.inspections.append({"part": serial, "result": result, "inspected_at": at(minute), "with_contents": with_contents})
        if result == "fail":
            return self.cracked.add(serial)
        self.cracked.discard(serial)
        for each in [serial] + (self.all_in(serial) if with_contents else []):
            self.laps_since[each] = 0

    def reasons(self, serial, race):
        part, laps = self.parts[serial], self.laps_since[serial]
        applies = {
            "life": self.left(serial) < race,
            "quarantine": self.has_sent_inspections and serial in self.cracked,
            "metres": laps * LAP_METRES + race > part.get("inspect_every_metres", math.inf),
            "strikes": laps * LAP_STRIKES >= part.get("inspect_after_strikes", math.inf),
        }
        return [reason for reason in applies if applies[reason]]


def play_season():
    team, inspector = Team(), random.Random(2)
    for c in range(CORNERS):
        team.add(f"C{c}", "corner", 10**9)
        for h in range(HUBS):
            team.add(f"H{c}-{h}", f"hub{h}", 10**9, f"C{c}")
            for b in range(BEARINGS):
                life = random.randrange(4_000_000, 30_000_000)
                team.add(f"B{c}-{h}-{b}", f"bearing{b}", life, f"H{c}-{h}")
    for b in range(40):
        team.add(f"loose-bearing{b}", f"bearing{b % BEARINGS}", 10**7)
    for h in range(HUBS):
        team.add(f"loose-hub{h}", f"hub{h}", 10**9)
        for b in range(BEARINGS):
            team.add(f"loose-hub{h}-{b}", f"bearing{b}", 10**7, f"loose-hub{h}")

    for session in range(SESSIONS):
        start = 100 * (session + 1)
        for car in CARS:
            for corner in list(team.inside[car]):
                team.remove(corner, start)
        for _ in range(10):
            place = f"{random.randrange(HUBS)}-{random.randrange(BEARINGS)}"
            a, b = (f"B{c}-{place}" for c in random.sample(range(CORNERS), 2))
            if at(start) not in (team.open[a][1]["fitted_at"], team.open[b][1]["fitted_at"]):
                hub_a, hub_b = team.remove(a, start), team.remove(b, start)
                team.fit(a, hub_b, start)
                team.fit(b, hub_a, start)
        for i, c in enumerate(random.sample(range(CORNERS), 8)):
            team.fit(f"C{c}", CARS[i % 2], start)
        for car in CARS:
            for minute in range(start, start + LAPS):
                lap = {"started_at": at(minute), "ended_at": at(minute + 1), "laps": 1, "curb_strikes": LAP_STRIKES}
                team.runs.append((f"/cars/{car}/runs", {**lap, "lap_metres": LAP_METRES}))
            for serial in team.all_in(car):
                team.metres[serial] += LAPS * LAP_METRES
                team.laps_since[serial] += LAPS
            team.inspect(team.inside[car][0], "pass", start + LAPS, with_contents=True)
            for serial in inspector.sample(team.all_in(car), 30):
                team.inspect(serial, "pass", start + LAPS, with_contents=inspector.random() < 0.5)
            team.inspect(inspector.choice(team.all_in(car)), "fail", start + LAPS)
    return team


def check_plan(team, laps):
    race = laps * LAP_METRES
    path = f"/race-plan?car=red&car=blue&laps={laps}&lap_metres={LAP_METRES}"
    plan = timed_get(path)
    expiring = {each for car in CARS for each in team.all_in(car) if team.reasons(each, race)}
    assert {part["serial"] for part in plan["expiring"]} == expiring
    assert all(part["reasons"] == team.reasons(part["serial"], race) for part in plan["expiring"])
    assert len({swap["fit"] for swap in plan["swaps"]}) == len(plan["swaps"])
    for swap in plan["swaps"]:
        worn, spare = ([top] + team.all_in(top) for top in (swap["remove"]["serial"], swap["fit"]))
        assert swap["fit"] not in team.open and not any(team.reasons(each, race) for each in spare)
        assert sorted(team.parts[p]["kind"] for p in worn) == sorted(team.parts[p]["kind"] for p in spare)
        expiring -= set(worn)
    assert {part["serial"] for part in plan["unresolved"]} == expiring
    assert plan["is_fewest"]
    print({key: len(value) if isinstance(value, list) else value for key, value in plan.items()})
    check_named_spares(team, path, plan)


def check_named_spares(team, path, unnamed):
    """Names about as many parts as a request has room for, whether or not they're usable spares."""
    named = random.Random(3).sample(list(team.parts), NAMED)
    plan = timed_get(path + "".join(f"&prefer={serial}" for serial in named))
    assert all(plan[key] == unnamed[key] for key in ["expiring", "unresolved", "is_fewest"])
    assert [swap["remove"] for swap in plan["swaps"]] == [swap["remove"] for swap in unnamed["swaps"]]

    race = plan["race_metres"]
    loose = [top for top in named if top not in team.open]
    free = [top for top in loose if not any(team.reasons(each, race) for each in [top] + team.all_in(top))]
    free += [swap["fit"] for swap in unnamed["swaps"] if swap["fit"] not in free]
    for swap in plan["swaps"]:
        assert swap["fit"] == next(top for top in free if team.shape(top) == team.shape(swap["remove"]["serial"]))
        assert swap["spare_metres_left"] == min(map(team.left, [swap["fit"]] + team.all_in(swap["fit"])))
        free.remove(swap["fit"])
    used = {swap["fit"] for swap in plan["swaps"]}
    assert plan["not_used"] == [serial for serial in named if serial not in used] and unnamed["not_used"] == []


def check_season():
    team = play_season()
    records = [("/fittings", fitting) for fitting in team.fittings] + team.runs
    random.shuffle(records)
    began = time.time()
    post_all([("/cars", {"name": car}) for car in CARS] + [("/parts", p) for p in team.parts.values()])
    post_all(records)
    print(f"{time.time() - began:.2f} s  {len(team.parts)} parts, {len(team.fittings)} fittings, {len(team.runs)} runs")

    for car in CARS:
        listed = timed_get(f"/cars/{car}")["parts"]
        assert {p["serial"]: p["metres"] for p in listed} == {p: team.metres[p] for p in team.all_in(car)}
        assert listed[0]["metres_left"] == min(map(team.left, team.all_in(car)))
    assert timed_get("/parts/B0-0-0")["part"]["metres"] == team.metres["B0-0-0"]
    for laps in [60, 600, 1900]:
        check_plan(team, laps)
    check_inspections(team)


def check_inspections(team):
    random.shuffle(team.inspections)
    post_all([("/inspections", inspection) for inspection in team.inspections])
    team.has_sent_inspections = True
    for serial in random.sample(list(team.parts), len(team.parts) // 4):
        limits = {"inspect_every_metres": random.randrange(500_000, 9_000_000), "inspect_after_strikes": random.randrange(100, 2000)}
        team.parts[serial] = call("PATCH", f"/parts/{serial}", limits)

    for car in CARS:
        for part in timed_get(f"/cars/{car}")["parts"]:
            laps = team.laps_since[part["serial"]]
            assert part["metres_since_inspection"] == laps * LAP_METRES
            assert part["strikes_since_inspection"] == laps * LAP_STRIKES
            assert part["quarantined"] == (part["serial"] in team.cracked)
    for laps in [60, 600, 1900]:
        check_plan(team, laps)


def check_deep_chain():
    call("POST", "/cars", {"name": "deep"}, 201)
    for level in range(DEPTH):
        call("POST", "/parts", {"serial": f"D{level}", "kind": "doll", "life_metres": 10**9}, 201)
        into = {"part": f"D{level - 1}"} if level else {"car": "deep"}
        call("POST", "/fittings", {"part": f"D{level}", "into": into, "fitted_at": at(0)}, 201)
    longest = {"laps": 100_000, "lap_metres": 10**7, "curb_strikes": 10**6}
    call("POST", "/cars/deep/runs", {"started_at": at(1), "ended_at": at(2), **longest}, 201)
    assert timed_get(f"/parts/D{DEPTH - 1}")["part"]["metres"] == 10**12
    assert len(timed_get("/race-plan?car=deep&laps=100000&lap_metres=10000000")["unresolved"]) == DEPTH

    # More inspections than a page holds cover the innermost part, and all within a millisecond.
    whole = {"result": "pass", "with_contents": True}
    post_all([
        ("/inspections", {"part": f"D{level}", "inspected_at": f"2020-01-01T00:02:00.00000{micro}Z", **whole})
        for level in range(DEPTH) for micro in [2, 1]
    ])
    assert timed_get(f"/parts/D{DEPTH - 1}")["part"]["metres_since_inspection"] == 0
    first = timed_get(f"/parts/D{DEPTH - 1}/inspections")
    last = call("GET", f"/parts/D{DEPTH - 1}/inspections?after={first['next']}")
    keys = [(item["inspected_at"], item["id"]) for item in first["items"] + last["items"]]
    assert keys == sorted(set(keys)) and len(keys) == 2 * DEPTH and not last.get("next")


def check_clashes():
    """Eight people at once send each kind of write that only one of them can make."""
    with ThreadPoolExecutor(8) as pool:
        for turn in range(CLASHES):
            name, outer = f"X{turn}", f"Y{turn}"
            call("POST", "/parts", {"serial": outer, "kind": "hub", "life_metres": 1}, 201)
            ring, lap = [name, outer], {"ended_at": at(9), "laps": 1, "lap_metres": 1}
            for path, body, codes in [
                ("/cars", lambda i: {"name": name}, ["name_taken"] * 7),
                ("/parts", lambda i: {"serial": name, "kind": "hub", "life_metres": i}, ["serial_taken"] * 7),
                (f"/cars/{name}/runs", lambda i: {"started_at": at(i), **lap}, ["already_logged"] * 7),
                ("/fittings", lambda i: {"part": name, "into": {"car": name}, "fitted_at": at(i)}, ["already_fitted"] * 7),
                ("/removals", lambda i: {"part": name, "removed_at": at(10 + i)}, ["not_fitted"] * 7),
                (
                    "/fittings",
                    lambda i: {"part": ring[i % 2], "into": {"part": ring[1 - i % 2]}, "fitted_at": at(20 + i)},
                    ["already_fitted"] * 3 + ["inside_itself"] * 4,
                ),
            ]:
                replies = list(pool.map(lambda i: send("POST", path, body(i)), range(8)))
                refusals = sorted((status, reply.get("code", "")) for status, reply in replies if status >= 300)
                assert refusals == [(409, code) for code in codes], (path, replies)


def check_cracks():
    """Eight mechanics at once each fail a part that a laptop with a fast clock has just passed."""

    def crack(serial):
        ahead = (datetime.now(timezone.utc) + timedelta(seconds=50)).isoformat()
        call("POST", "/inspections", {"part": serial, "result": "pass", "inspected_at": ahead}, 201)
        call("POST", "/inspections", {"part": serial, "result": "fail"}, 201)
        assert call("GET", f"/parts/{serial}")["part"]["quarantined"]

    serials = [f"W{number}" for number in range(8 * CLASHES)]
    post_all([("/parts", {"serial": serial, "kind": "wheel", "life_metres": 1}) for serial in serials])
    with ThreadPoolExecutor(8) as pool:
        list(pool.map(crack, serials))


def give_token(account):
    return call("POST", f"/accounts/{account}/token", status=201)["token"]


def check_dismissals():
    """A token that's ended on one copy of the server is ended on both."""
    chiefs = [call("POST", "/accounts", {"name": name, "role": "chief"}, 201)["id"] for name in ["eve", "fay"]]
    body = json.dumps({"name": "late"}).encode()
    for port in PORTS:
        late = http.client.HTTPConnection("127.0.0.1", port)
        headers = {"content-type": "application/json", "content-length": len(body)}
        late.request("POST", "/cars", headers={**headers, "authorization": f"Bearer {give_token(chiefs[0])}"})
        time.sleep(0.2)
        call("DELETE", f"/accounts/{chiefs[0]}/token", status=204)
        late.send(body)
        assert late.getresponse().status == 401
    call("GET", "/cars/late", status=404)

    # Two chiefs try to shut each other out at once.
    with ThreadPoolExecutor(2) as pool:
        for method, done in [("POST", 201), ("DELETE", 204)] * CLASHES:
            tokens = [give_token(account) for account in chiefs]
            replies = pool.map(lambda i: send(method, f"/accounts/{chiefs[1 - i]}/token", token=tokens[i]), range(2))
            statuses = [status for status, _ in replies]
            assert sorted(statuses) == [done, 401], (method, statuses)
            assert [send("GET", "/cars", token=token)[0] for token in tokens] == [200 if s == done else 401 for s in statuses]


def check_long_list():
    """More accounts than a page holds, each with the longest name."""
    before = len(call("GET", "/accounts")["items"])
    post_all([("/accounts", {"name": "🏁" * 100, "role": "mechanic"})] * 500)
    first = timed_get("/accounts")
    last = call("GET", f"/accounts?after={first['next']}")
    ids = [account["id"] for account in first["items"] + last["items"]]
    assert ids == sorted(set(ids)) and len(ids) == before + 500 and not last.get("next")


def wait_for(port):
    for _ in range(600):
        try:
            link = http.client.HTTPConnection("127.0.0.1", port)
            link.request("GET", "/healthz")
            if link.getresponse().status == 200:
                return
        except OSError:
            pass
        time.sleep(0.1)
    raise TimeoutError(open("server.log").read())


log = open("server.log", "a")
servers = [
    subprocess.Popen(os.environ["PROGRAM"], env={**os.environ, "PORT": str(port), "ADMIN_TOKEN": TOKEN}, stderr=log)
    for port in PORTS
]
try:
    for port in PORTS:
        wait_for(port)
    check_season()
    check_deep_chain()
    check_clashes()
    check_cracks()
    check_dismissals()
    check_long_list()
finally:
    for server in servers:
        server.terminate()
    for server in servers:
        server.wait()

# A write that deadlocks is tried again, so its reply doesn't show the second that everyone lost.
assert "deadlock" not in open("server.log").read()
