#!/usr/bin/env python3
# Takes the built server through the largest consultation that its limits allow, and then kills it to
# see that the timers are really on the disk. PROGRAM is the server, and PORT is a free port.
import http.client
import json
import os
import re
import subprocess
import sys
import time

KINDS = ["permanent_dye", "demi_permanent_dye", "semi_permanent_dye", "bleach", "henna",
         "metallic_dye", "perm", "relaxer", "keratin"]
LENGTH, ENTRIES, TRIALS, RULES, LIMIT = 2000, 500, 4000, 50, 720
WITH_EARLIER = "--with-earlier-trials" in sys.argv  # That takes over a minute, so it's run from slow/.
FAILURES, EARLIER = 1000, 5000 if WITH_EARLIER else 0
LATE_FAILURES = FAILURES if WITH_EARLIER else 10
headers = {"Content-Type": "application/json"}
slowest = {}


def start():
    """Starts the server, and waits until it says that it's ready."""
    server = subprocess.Popen([os.environ["PROGRAM"]], stdout=subprocess.PIPE)
    assert server.stdout.readline(), "the server didn't start"
    return server


def call(method, path, body=None, status=200):
    began = time.monotonic()
    connection = http.client.HTTPConnection("127.0.0.1", int(os.environ["PORT"]), timeout=60)
    connection.request(method, path, None if body is None else json.dumps(body), headers)
    response = connection.getresponse()
    text = response.read()
    connection.close()
    route = f"{method} {re.sub('[0-9a-f]{32}[-0-9]*', ':id', path)}"
    slowest[route] = max(slowest.get(route, 0), time.monotonic() - began)
    assert response.status == status, (path, response.status, text[:500])
    return json.loads(text) if text else None


def span(from_mm, to_mm):
    return {"from_mm": from_mm, "to_mm": to_mm}


def product(wait_days):
    timings = [{"over": KINDS[i % 9], "minutes": 30, "limit_minutes": LIMIT - i % 9} for i in range(RULES)]
    restrictions = [{"over": KINDS[i % 9], "wait_days": wait_days} for i in range(RULES)]
    instructions = {"minutes": 30, "limit_minutes": LIMIT, "timings": timings, "restrictions": restrictions}
    return {"name": "é" * 200, "kind": "henna", "instructions": instructions}


def check_schedule(view, limits, target):
    """Every millimeter of the target is applied once, and is rinsed within its limit."""
    *passes, rinse = view["next"]["steps"]
    applied = [(mm, step["start_minute"]) for step in passes for part in step["sections"]
               for mm in range(part["from_mm"], part["to_mm"])]
    assert sorted(mm for mm, _ in applied) == list(range(target["from_mm"], target["to_mm"]))
    assert all(rinse["end_minute"] - minute <= limits[mm] for mm, minute in applied)


def put_off_rinse(visit, view, limits, ends):
    """Puts the rinse off a minute at a time, as far as the limits go. Returns when the timers then end."""
    *passes, rinse = view["next"]["steps"]
    latest = min(step["start_minute"] + limits[mm] for step in passes for part in step["sections"]
                 for mm in range(part["from_mm"], part["to_mm"]))
    assert latest > rinse["end_minute"]
    for _ in range(latest - rinse["end_minute"]):
        later = [timer["ends_at"] for timer in call("POST", visit + "/extend", {"minutes": 1})["next"]["timers"]]
        assert later[:-1] == ends[:-1] and later[-1] > ends[-1]
        ends = later
    assert call("POST", visit + "/extend", {"minutes": 1}, 409)["error"] == "over_limit"
    return ends


def report_late(client, product_id, ends):
    """Gives the timers every warning that they can have at once. None of it moves them."""
    visit, henna = client + "/consultation", {"type": "treatment", "kind": "henna", "days_ago": 0}
    assert call("GET", visit)["next"]["warnings"] == []
    assert call("POST", visit + "/answers", henna, 409)["error"] == "history_full"
    call("DELETE", f"{client}/history/{call('GET', client)['history'][0]['id']}", status=204)
    call("POST", visit + "/answers", henna)
    for i in range(LATE_FAILURES):
        call("POST", visit + "/trials", {"outcome": "failed", "span": span(2 * i, 2 * i + 2)})

    stricter = product(36500)
    stricter["instructions"]["limit_minutes"] = 30
    call("PUT", "/products/" + product_id, stricter)
    shown = call("GET", visit)["next"]
    assert [warning["reason"] for warning in shown["warnings"]] == ["trial_failed", "restricted", "over_limit"]
    assert [timer["ends_at"] for timer in shown["timers"]] == ends
    assert call("POST", visit + "/extend", {"minutes": 1}, 409)["error"] == "trial_failed"


def leave_earlier_trials(visit, new_visit):
    """Fills a consultation with as many limits and failures as the next one can begin with."""
    call("POST", visit, new_visit, 201)
    for i in range(TRIALS):
        call("POST", visit + "/trials", {"outcome": "passed", "span": span(i % LENGTH, i % LENGTH + 1),
                                         "minutes": 1, "limit_minutes": LIMIT - 1})
    for i in range(FAILURES):
        call("POST", visit + "/trials", {"outcome": "failed", "span": span(2 * i, 2 * i + 2)})
    refusal = call("POST", visit + "/trials", {"outcome": "failed", "span": span(0, LENGTH)}, 409)
    assert refusal["error"] == "too_many_trials"


def touch_up_between_bands(new_visit):
    """Every restriction applies to every entry, and each band leaves one allowed millimeter beside it."""
    wary = product(None)
    wary["instructions"]["restrictions"] = [{"over": "henna", "clearance_mm": i % 2} for i in range(RULES)]
    client = "/clients/" + call("POST", "/clients", {"name": "Noor"}, 201)["id"]
    visit = client + "/consultation"
    call("POST", visit, {**new_visit, "product_id": call("POST", "/products", wary, 201)["id"],
                         "target": span(1, LENGTH)}, 201)
    for i in range(ENTRIES - 1):
        call("POST", visit + "/answers", {"type": "treatment", "kind": "henna", "days_ago": 2 + 4 * i, "to_mm": 1})

    view = call("POST", visit + "/answers", {"type": "nothing_else"})
    assert len(view["next"]["reasons"]) == ENTRIES - 1
    assert view["allowed"] == [span(mm, mm + 1) for mm in range(0, LENGTH - 4, 4)] + [span(LENGTH - 4, LENGTH)]
    call("PUT", visit + "/target", span(1000, 1001))
    call("POST", visit + "/start")
    call("POST", visit + "/extend", {"minutes": 30})
    assert call("GET", client)["history"][-1]["event"]["applied"] == span(1000, 1001)


server = start()
try:
    token = call("POST", "/join", {"name": "ann", "password": "a long password"})["token"]
    headers["Authorization"] = f"Bearer {token}"
    product_id = call("POST", "/products", product(1), 201)["id"]
    client = "/clients/" + call("POST", "/clients", {"name": "Mia"}, 201)["id"]
    visit = client + "/consultation"
    new_visit = {"product_id": product_id, "length_mm": LENGTH, "growth": {"slowest": 30, "fastest": 30},
                 "pace": {"apply_minutes": 1, "rinse_minutes": 1}}
    if WITH_EARLIER:
        leave_earlier_trials(visit, new_visit)
    call("POST", visit, new_visit, 201)
    assert len(call("GET", client)["earlier_trials"]) == EARLIER

    # At a millimeter a day, these narrow bands make nearly every millimeter a section of its own.
    # They leave room for one more entry, which is the product's.
    for i in range(ENTRIES - 1):
        call("POST", visit + "/answers", {"type": "treatment", "kind": KINDS[i % 9], "days_ago": 3 + 4 * i,
                                          "give_or_take_days": 1, "to_mm": 3})

    limits = [12 + mm % 700 for mm in range(LENGTH)]
    for i in range(TRIALS):
        mm = i % LENGTH
        trial = {"outcome": "passed", "span": span(mm, mm + 1), "minutes": 1 + mm % 700, "limit_minutes": limits[mm]}
        if mm < 4 or mm >= LENGTH - 4:  # The bands don't overlap here, so the sections are wider.
            trial["span"] = span(mm - mm % 4, mm - mm % 4 + 4)
        call("POST", visit + "/trials", trial)
    assert call("POST", visit + "/trials", trial, 409)["error"] == "too_many_trials"

    view = call("POST", visit + "/answers", {"type": "nothing_else"})
    assert len(view["sections"]) > LENGTH - 10
    assert view["next"]["type"] == "apply", view["next"]["type"]
    check_schedule(view, limits, span(0, LENGTH))
    assert call("GET", visit) == view
    check_schedule(call("PUT", visit + "/target", span(1, LENGTH - 1)), limits, span(1, LENGTH - 1))
    assert call("PUT", visit + "/target", span(0, LENGTH)) == view

    ends = [timer["ends_at"] for timer in call("POST", visit + "/start")["next"]["timers"]]
    ends = put_off_rinse(visit, view, limits, ends)
    server.kill()
    server.wait()
    server = start()
    assert [timer["ends_at"] for timer in call("GET", visit)["next"]["timers"]] == ends
    assert len(call("GET", client)["history"]) == ENTRIES
    report_late(client, product_id, ends)

    # Every entry is now a reason to postpone, and the history has no room for another.
    strict_id = call("POST", "/products", product(36500), 201)["id"]
    call("DELETE", visit, status=204)

    # Deleting is never refused, and drops nothing. Past the quota, some have to be removed.
    earlier = call("GET", client)["earlier_trials"]
    assert len(earlier) == EARLIER + TRIALS + LATE_FAILURES
    if WITH_EARLIER:
        assert call("POST", visit, new_visit, 409)["error"] == "too_many_earlier_trials"
        for trial in earlier[:TRIALS + LATE_FAILURES]:
            call("DELETE", f"{client}/earlier_trials/{trial['id']}", status=204)
    call("POST", visit, {"product_id": strict_id, "length_mm": LENGTH, "growth": {"slowest": 1, "fastest": 60},
                         "pace": {"apply_minutes": 120, "rinse_minutes": 120}}, 201)
    assert len(call("POST", visit + "/answers", {"type": "nothing_else"})["next"]["reasons"]) == ENTRIES
    assert call("POST", visit + "/answers", {"type": "forgotten", "days_ago": 36500}, 409)["error"] == "history_full"

    touch_up_between_bands(new_visit)

    server.terminate()
    assert server.wait(timeout=30) == 0
finally:
    server.kill()
    server.wait()

for route, seconds in slowest.items():
    print(f"{route}: at most {seconds * 1000:.0f} ms")
