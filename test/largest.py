#!/usr/bin/env python3
# Takes the built server through the largest consultation that its limits allow, and then kills it to
# see that the timers are really on the disk. PROGRAM is the server, and PORT is a free port.
import http.client
import json
import os
import subprocess
import time

KINDS = ["permanent_dye", "demi_permanent_dye", "semi_permanent_dye", "bleach", "henna",
         "metallic_dye", "perm", "relaxer", "keratin"]
LENGTH, ENTRIES, TRIALS, RULES, LIMIT = 2000, 500, 4000, 50, 720
headers = {"Content-Type": "application/json"}
slowest = {}


def start():
    """Starts the server, and waits until it says that it's ready."""
    server = subprocess.Popen([os.environ["PROGRAM"]], stdout=subprocess.PIPE)
    assert server.stdout.readline(), "the server didn't start"
    return server


def call(method, path, body=None, status=200):
    began = time.monotonic()
    connection = http.client.HTTPConnection("127.0.0.1", int(os.environ["PORT"]), timeout=60)
    connection.request(method, path, None if body is None else json.dumps(body), headers)
    response = connection.getresponse()
    text = response.read()
    connection.close()
    route = f"{method} {path.split('/')[-1]}"
    slowest[route] = max(slowest.get(route, 0), time.monotonic() - began)
    assert response.status == status, (path, response.status, text[:500])
    return json.loads(text) if text else None


def span(from_mm, to_mm):
    return {"from_mm": from_mm, "to_mm": to_mm}


def product(wait_days):
    timings = [{"over": KINDS[i % 9], "minutes": 30, "limit_minutes": LIMIT - i % 9} for i in range(RULES)]
    restrictions = [{"over": KINDS[i % 9], "wait_days": wait_days} for i in range(RULES)]
    instructions = {"minutes": 30, "limit_minutes": LIMIT, "timings": timings, "restrictions": restrictions}
    return {"name": "é" * 200, "kind": "henna", "instructions": instructions}


def check_schedule(view, limits):
    """Every millimeter is applied once, and is rinsed within its limit."""
    *passes, rinse = view["next"]["steps"]
    applied = [(mm, step["start_minute"]) for step in passes for part in step["sections"]
               for mm in range(part["from_mm"], part["to_mm"])]
    assert sorted(mm for mm, _ in applied) == list(range(LENGTH))
    assert all(rinse["end_minute"] - minute <= limits[mm] for mm, minute in applied)


server = start()
try:
    token = call("POST", "/join", {"name": "ann", "password": "a long password"})["token"]
    headers["Authorization"] = f"Bearer {token}"
    product_id = call("POST", "/products", product(1), 201)["id"]
    client = "/clients/" + call("POST", "/clients", {"name": "Mia"}, 201)["id"]
    visit = client + "/consultation"
    call("POST", visit, {"product_id": product_id, "length_mm": LENGTH, "growth": {"slowest": 30, "fastest": 30},
                         "pace": {"apply_minutes": 1, "rinse_minutes": 1}}, 201)

    # At a millimeter a day, these narrow bands make nearly every millimeter a section of its own.
    # They leave room for one more entry, which is the product's.
    for i in range(ENTRIES - 1):
        call("POST", visit + "/answers", {"type": "treatment", "kind": KINDS[i % 9], "days_ago": 3 + 4 * i,
                                          "give_or_take_days": 1, "to_mm": 3})

    limits = [12 + mm % 700 for mm in range(LENGTH)]
    for i in range(TRIALS):
        mm = i % LENGTH
        trial = {"outcome": "passed", "span": span(mm, mm + 1), "minutes": 1 + mm % 700, "limit_minutes": limits[mm]}
        if mm < 4 or mm >= LENGTH - 4:  # The bands don't overlap here, so the sections are wider.
            trial["span"] = span(mm - mm % 4, mm - mm % 4 + 4)
        call("POST", visit + "/trials", trial)
    assert call("POST", visit + "/trials", trial, 409)["error"] == "too_many_trials"

    view = call("POST", visit + "/answers", {"type": "nothing_else"})
    assert len(view["sections"]) > LENGTH - 10
    assert view["next"]["type"] == "apply", view["next"]["type"]
    check_schedule(view, limits)
    assert call("GET", visit) == view

    ends = [timer["ends_at"] for timer in call("POST", visit + "/start")["next"]["timers"]]
    server.kill()
    server.wait()
    server = start()
    assert [timer["ends_at"] for timer in call("GET", visit)["next"]["timers"]] == ends
    assert len(call("GET", client)["history"]) == ENTRIES

    # Every entry is now a reason to postpone, and the history has no room for another.
    strict_id = call("POST", "/products", product(36500), 201)["id"]
    call("DELETE", visit, status=204)
    call("POST", visit, {"product_id": strict_id, "length_mm": LENGTH, "growth": {"slowest": 1, "fastest": 60},
                         "pace": {"apply_minutes": 120, "rinse_minutes": 120}}, 201)
    assert len(call("POST", visit + "/answers", {"type": "nothing_else"})["next"]["reasons"]) == ENTRIES
    assert call("POST", visit + "/answers", {"type": "forgotten", "days_ago": 36500}, 409)["error"] == "history_full"

    server.terminate()
    assert server.wait(timeout=30) == 0
finally:
    server.kill()
    server.wait()

for route, seconds in slowest.items():
    print(f"{route}: at most {seconds * 1000:.0f} ms")
