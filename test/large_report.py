#!/usr/bin/env python3
"""Runs the built server on 200 legs and 50,000 shipments, and checks that it finds the planted thief.

An argument gives another number of shipments, and a second one the stops on each route.
"""
import json, os, random, subprocess, sys, threading, time, urllib.request
from concurrent.futures import ThreadPoolExecutor

SHIPMENTS = int(sys.argv[1]) if len(sys.argv) > 1 else 50_000
STOPS = int(sys.argv[2]) if len(sys.argv) > 2 else 5
LEGS, ROUTES, THIEF, TOKEN = 200, 1000, 77, "a token that's only for this test"


def call(method, path, body=None):
    request = urllib.request.Request(
        os.environ["URL"] + path,
        method=method,
        data=None if body is None else json.dumps(body).encode(),
        headers={"Authorization": f"Bearer {TOKEN}", "Content-Type": "application/json"},
    )
    with urllib.request.urlopen(request, timeout=300) as reply:
        return json.load(reply)


def all_ids(query):
    ids, after = [], ""
    while after is not None:
        page = call("GET", f"/shipments?{query}&after={after}")
        ids += [each["id"] for each in page["items"]]
        after = page.get("next")
    return ids


def wait_for_server():
    for _ in range(300):
        try:
            return call("GET", "/legs")
        except OSError:
            time.sleep(0.1)
    sys.exit("the server didn't start")


def load_history():
    """Copies the shipments straight into the database, and returns the units that they lost.

    Half have a plan, and the thief doesn't scan those that they rob. Those ids are returned too.
    A few of the others vanish on the way.
    """
    rng = random.Random(1)
    routes = [rng.sample(range(1, LEGS + 1), STOPS) for _ in range(ROUTES)]
    shipments, stops, lost, skipped = [], [], 0, []
    for id in range(1, SHIPMENTS + 1):
        left, route, is_planned = 100, routes[id % ROUTES], id // ROUTES % 2 == 0
        for leg in route:
            if left == 0:
                break
            loses = rng.random() < (0.5 if leg == THIEF else 0.1)
            if loses:
                left -= left // 10 if leg == THIEF else 1
            if loses and leg == THIEF and is_planned:
                skipped.append(id)
            else:
                stops.append(f"{id}\t{leg}\t2020-01-01\t1\n")
            if not is_planned and rng.random() < 0.001:
                left = 0
        lost += 100 - left
        plan = "{" + ",".join(map(str, route)) + "}" if is_planned else "\\N"
        shipments.append(f"old {id}\t100\t{plan}\t1\t{left}\t1\t2020-01-02\n")

    # The rule that counts never rise is slow over so many rows at once, and these all keep it.
    triggers = "alter table shipment {0} trigger user; alter table stop {0} trigger user;\n"
    script = (
        triggers.format("disable")
        + "copy shipment (reference, sent, plan, packed_by, arrived, received_by, arrived_at) from stdin;\n"
        + "".join(shipments)
        + "\\.\ncopy stop (shipment_id, leg_id, taken_at, recorded_by) from stdin;\n"
        + "".join(stops)
        + "\\.\nanalyze shipment, stop;\n"
        + triggers.format("enable")
    )
    psql = ["psql", "-q", "-v", "ON_ERROR_STOP=1", os.environ["DATABASE_URL"]]
    subprocess.run(psql, input=script, text=True, check=True)
    return lost, skipped


def ship_one(number):
    id = call("POST", "/shipments", {"reference": f"new {number}", "sent": 100})["id"]
    call("POST", f"/shipments/{id}/stops", {"leg_id": 1})
    call("POST", f"/shipments/{id}/stops", {"leg_id": 2, "counted": 100})
    return call("PUT", f"/shipments/{id}/arrival", {"units": 100})["shortage"]


def check():
    wait_for_server()
    for leg in range(1, LEGS + 1):
        call("POST", "/legs", {"name": f"leg {leg}", "kind": "depot"})
    lost, skipped = load_history()

    # Many people record at once.
    with ThreadPoolExecutor(12) as pool:
        assert list(pool.map(ship_one, range(200))) == [0] * 200

    # The longest and fullest shipment that's allowed, with a count at every stop.
    id = call("POST", "/shipments", {"reference": "x" * 100, "sent": 1_000_000})["id"]
    for stop in range(50):
        call("POST", f"/shipments/{id}/stops", {"leg_id": stop + 1, "counted": 1_000_000 - 1000 * stop})
    parts = call("PUT", f"/shipments/{id}/arrival", {"units": 950_000})["parts"]
    assert [part["lost"] for part in parts] == [0] + [1000] * 50, parts

    # Among all of these, one has a disputed count, at every stop.
    disputed = call("POST", "/shipments", {"reference": "disputed", "sent": 1_000_000})["id"]
    for stop in range(50):
        call("POST", f"/shipments/{disputed}/stops", {"leg_id": stop + 1, "counted": 49 - stop})
    arrived = call("PUT", f"/shipments/{disputed}/arrival", {"units": 1_000_000})
    assert [stop["disputed"] for stop in arrived["stops"]] == [True] * 50 and len(arrived["parts"]) == 1
    began = time.monotonic()
    assert [each["id"] for each in call("GET", "/shipments?disputed=true")["items"]] == [disputed]
    print(f"finding the disputed shipment took {time.monotonic() - began:.2f} s")

    # The longest plan, and as many scans, which could take their places in the most ways.
    booked = call("POST", "/shipments", {"reference": "booked", "sent": 100, "plan": [1, 2] * 25})["id"]
    for leg in [1] * 25 + [2] * 25:
        call("POST", f"/shipments/{booked}/stops", {"leg_id": leg})
    assert call("PUT", f"/shipments/{booked}/arrival", {"units": 100})["missed_leg_ids"] == [1] * 24

    # It's then the only one that's off plan, so the search for it reads every plan.
    assert call("PUT", f"/shipments/{booked}/plan", {"plan": list(range(2, 52))})["off_plan"]
    began = time.monotonic()
    assert all_ids("off_plan=true") == [booked]
    print(f"finding the shipment that's off plan took {time.monotonic() - began:.2f} s")
    began = time.monotonic()
    assert all_ids(f"missed_by={THIEF}") == skipped
    print(f"listing the {len(skipped)} that the thief missed took {time.monotonic() - began:.2f} s")

    # Other callers are still served while the report is worked out.
    reports, slowest, began = [], 0, time.monotonic()
    path = "/report?depot_allowance=0.02&carrier_allowance=0"
    reader = threading.Thread(target=lambda: reports.append(call("GET", path)))
    reader.start()
    while reader.is_alive():
        asked = time.monotonic()
        call("GET", f"/shipments/{id}")
        slowest = max(slowest, time.monotonic() - asked)
        time.sleep(0.05)
    print(f"the report took {time.monotonic() - began:.1f} s, and other calls up to {slowest:.2f} s")

    [report] = reports
    first, second = report["ranking"][:2]
    assert report["shipments_arrived"] == SHIPMENTS + 203 and report["units_lost"] == lost + 50_000
    assert report["shipments_disputed"] == 1 and report["shipments_off_plan"] == 1
    assert first["scans_missed"] == len(skipped) and second["scans_missed"] == 0
    assert [leg["id"] for leg in first["legs"]] == [THIEF], first
    assert 0.045 < first["loss_rate"] < 0.055 and first["low"] > second["high"], (first, second)
    assert report["over_allowance"] == first["legs"], report["over_allowance"]


server = subprocess.Popen([os.environ["PROGRAM"]], env={**os.environ, "ADMIN_TOKEN": TOKEN})
try:
    check()
finally:
    server.terminate()
    server.wait()
