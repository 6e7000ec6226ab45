#!/usr/bin/env python3
# Builds the first release from git, and upgrades its data and its stored replies to this build.
# Run `stet build` first. PORT may name a free port.
import http.client
import json
import os
import pathlib
import subprocess
import tempfile

FIRST_BUILD = "aa590f3"
TOP = pathlib.Path(__file__).resolve().parent.parent
PORT = os.environ.get("PORT", "8392")
CHESTNUT = {"name": "Chestnut", "kind": "permanent_dye", "instructions": {
    "minutes": 30, "limit_minutes": 45, "restrictions": [{"over": "henna"}],
    "timings": [{"over": "permanent_dye", "minutes": 20, "limit_minutes": 35}]}}
HENNA = {"type": "treatment", "kind": "henna", "days_ago": 100}
NOTHING_ELSE = {"type": "nothing_else"}
headers = {"Content-Type": "application/json"}


def call(method, path, body=None, status=200, key=None):
    connection = http.client.HTTPConnection("127.0.0.1", int(PORT), timeout=60)
    connection.request(method, path, None if body is None else json.dumps(body),
                       {**headers, "idempotency-key": key} if key else headers)
    response = connection.getresponse()
    text = response.read()
    connection.close()
    assert response.status == status, (path, response.status, text[:500])
    return json.loads(text) if text else None


def run(program, folder, scene):
    """Plays the scene while the program serves the data in the folder."""
    server = subprocess.Popen([program], cwd=folder, env={**os.environ, "PORT": PORT},
                              stdout=subprocess.PIPE, stderr=subprocess.DEVNULL)
    try:
        assert server.stdout.readline(), "the server didn't start"
        return scene()
    finally:
        server.terminate()
        server.wait()


def before_upgrade():
    """Shows one client an order, and starts another's timers. Returns both, and those timers."""
    headers["Authorization"] = "Bearer " + call("POST", "/join", {"name": "ann", "password": "a long password"})["token"]
    new_visit = {"product_id": call("POST", "/products", CHESTNUT, 201)["id"], "length_mm": 300,
                 "growth": {"slowest": 10, "fastest": 15}, "pace": {"apply_minutes": 5, "rinse_minutes": 2}}
    clients = {name: "/clients/" + call("POST", "/clients", {"name": name}, 201)["id"] for name in ["Mia", "Noor"]}
    for name, client in clients.items():
        call("POST", client + "/consultation", new_visit, 201)
        assert call("POST", client + "/consultation/answers", NOTHING_ELSE, key=name)["next"]["type"] == "apply"
    return *clients.values(), call("POST", clients["Noor"] + "/consultation/start", key="start")["next"]["timers"]


def after_upgrade(mia, noor, first_timers):
    call("POST", mia + "/consultation/answers", HENNA)
    reasons = call("POST", mia + "/consultation/answers", NOTHING_ELSE, key="Mia")["next"]["reasons"]
    assert [(it["reason"], it["span"]) for it in reasons] == [("restricted", {"from_mm": 33, "to_mm": 300})]

    visit = noor + "/consultation"
    later = call("POST", visit + "/extend", {"minutes": 8})["next"]["timers"][-1]
    repeat = call("POST", visit + "/start", key="start")["next"]
    assert repeat["timers"][-1]["ends_at"] == later["ends_at"] > first_timers[-1]["ends_at"]
    assert 42 * 60 < repeat["timers"][-1]["seconds_until_start"] < 43 * 60
    assert repeat["warnings"] == [] and len(call("GET", noor)["history"]) == 1

    # Those timers don't say which entry is their product's, and it's no longer the last.
    assert [it["reason"] for it in call("POST", visit + "/answers", HENNA)["next"]["warnings"]] == ["restricted"]
    call("DELETE", f"{noor}/history/{call('GET', noor)['history'][1]['id']}", status=204)
    assert call("POST", visit + "/extend", {"minutes": 1}, 409)["error"] == "limits_unknown"


with tempfile.TemporaryDirectory() as source, tempfile.TemporaryDirectory() as folder:
    subprocess.run(["tar", "-x", "-C", source], check=True,
                   input=subprocess.check_output(["git", "archive", FIRST_BUILD], cwd=TOP))
    subprocess.run(["stet", "build"], cwd=source, check=True)
    left = run(f"{source}/tmp/main", folder, before_upgrade)
    run(os.environ.get("PROGRAM", TOP / "tmp/main"), folder, lambda: after_upgrade(*left))
