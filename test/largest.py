#!/usr/bin/env python3
"""Puts the largest rope, rigging and hauls through each route of the built server, and kills it."""
import concurrent.futures
import datetime
import json
import os
import subprocess
import time
import urllib.error
import urllib.request

FOREMAN, WINCH = "the-token-of-the-foreman", "the-token-of-the-winch"
BEGAN = datetime.datetime.now(datetime.timezone.utc) - datetime.timedelta(days=1)


def start():
    tokens = {"FOREMAN_TOKENS": f"hemi:{FOREMAN}", "WINCH_TOKENS": f"yarder:{WINCH}"}
    server = subprocess.Popen([os.environ["PROGRAM"]], env=os.environ | tokens, stdout=subprocess.PIPE)
    assert server.stdout.readline(), "the server didn't start"
    return server


def call(path, body=None, status=None, token=FOREMAN):
    data = None if body is None else json.dumps(body).encode()
    headers = {"authorization": f"Bearer {token}", "content-type": "application/json"}
    request = urllib.request.Request(os.environ["URL"] + path, data, headers)
    began = time.monotonic()
    try:
        reply = urllib.request.urlopen(request, timeout=60)
    except urllib.error.HTTPError as refusal:
        reply = refusal
    text = reply.read()
    print(f"{time.monotonic() - began:6.3f} s {len(text):9} bytes  {path}")
    assert reply.status == (status or (200 if body is None else 201)), (path, reply.status, text[:200])
    return json.loads(text)


def minute(n):
    return (BEGAN + datetime.timedelta(minutes=n)).isoformat()


def haul(number, reach=9990):
    """Sweeps most of its reach between readings, and turns at a new place each time."""
    turns = [(number * 5000 + i) * 7 % 49_000 / 10 for i in range(5000)]
    outs = [out for turn in turns for out in (turn, round(reach - turn, 1))]
    readings = [{"paid_out_m": out, "tension_kn": 64 + i % 997 / 8} for i, out in enumerate(outs)]
    return {"started_at": minute(number + 1), "readings": readings}


def fill():
    pulleys = [{"name": "p" * 100, "from_drum_m": i * 13 / 10, "diameter_mm": 300 + i} for i in range(16)]
    rows = [{"pulleys_up_to_mm": 400, "from_kn": 2 * i, "wear": 1_000_000 - 63 + i} for i in range(64)]
    table = {"rows": rows, "discard_at": 10**12}
    rope = {"id": "main", "length_m": 10_000, "pulleys": pulleys, "wear_table": table, "at": minute(0)}
    call("/ropes", rope)
    for number in range(50):
        call("/ropes/main/hauls", haul(number), token=WINCH)

    # The last 20 hauls are as many as can be counted again.
    assert call("/ropes/main/reversals", {"at": minute(30)}, 409)["error"] == "too_late"
    failed = {"from_m": 1, "to_m": 2, "verdict": "failed"}
    refusal = call("/ropes/main/inspections", failed | {"at": minute(30)}, 409)
    assert refusal["error"] == "too_late" and "failed inspection again without `at`" in refusal["message"]
    at = {"at": minute(31)}
    call("/ropes/main/reversals", at)
    call("/ropes/main/cuts", {"end": "drum", "length_m": 0.1} | at)
    call("/ropes/main/layouts", {"pulleys": pulleys[::-1]} | at)
    call("/ropes/main/wear-tables", table | {"rows": rows[::-1]} | at)
    call("/ropes/main/inspections", {"from_m": 0, "to_m": 9999.9, "verdict": "passed", "note": "n" * 4000} | at)
    call("/ropes/main/inspections", failed)
    assert "1 failed inspection" in call("/ropes/main/reversals", {"at": minute(1)}, 409)["message"]

    # This one comes before every other haul, entry and inspection.
    unseen = call("/ropes/main/next-inspections")["stretches"][0]["since_inspection"]
    call("/ropes/main/hauls", haul(-1), token=WINCH)
    assert call("/ropes/main/next-inspections")["stretches"][0]["since_inspection"] == unseen

    # There are too many of these to count again, but it's the clock that's wrong.
    ahead = datetime.datetime.now(datetime.timezone.utc) + datetime.timedelta(minutes=4)
    call("/ropes", rope | {"id": "spare"})
    for number in range(21):
        started = (ahead + datetime.timedelta(seconds=number)).isoformat()
        call("/ropes/spare/hauls", haul(number) | {"started_at": started}, token=WINCH)
    assert call("/ropes/spare/reversals", {}, 409)["error"] == "clock_behind"
    refusal = call("/ropes/spare/inspections", failed, 409)
    assert refusal["error"] == "too_late" and "check the clocks" in refusal["message"]

    # The search has the most to do when the hauls reach half of the rope, and none is worn out.
    gentle = table | {"rows": [row | {"wear": row["wear"] // 100} for row in rows]}
    call("/ropes", rope | {"id": "half", "wear_table": gentle})
    for number in range(50):
        call("/ropes/half/hauls", haul(number, reach=5000), token=WINCH)
    refit = {"trim_working_m": 0.1, "trim_drum_m": 0.1, "reversed": True}
    assert call("/ropes/half/refits", refit | {"at": minute(30)}, 409)["error"] == "too_late"
    assert call("/ropes/half/refits", refit | at)["remaining_m"] == 9999.8

    # The list looks at every piece of each rope on its page.
    for number in range(100):
        call("/ropes", rope | {"id": f"stock-{number:03}"})


def plan():
    assert "5.0 m" in call("/ropes/half/trim-plans?step_m=4.9", status=409)["message"]
    question = "/ropes/half/trim-plans?step_m=5&hauls=50"
    began = time.monotonic()
    plans = call(question)
    assert time.monotonic() - began < 2
    for kind in ("unreversed", "reversed"):
        for best in plans[kind].values():
            trims = "&".join(f"{name}={json.dumps(best[name])}" for name in ("trim_working_m", "trim_drum_m", "reversed"))
            changed = call(f"/ropes/half/what-if?{trims}&hauls=50")["changed"]
            assert (changed["hauls_left"], changed["remaining_m"]) == (best["hauls_left"], best["remaining_m"])

    # Several people get the same answer while the winch is posting.
    with concurrent.futures.ThreadPoolExecutor(4) as pool:
        asked = [pool.submit(call, question) for _ in range(4)]
        for number in range(5):
            call("/ropes/spare/hauls", haul(number), token=WINCH)
        assert all(each.result() == plans for each in asked)


def hold_still():
    """Posts the longest hauls of a swaying winch, in which every number has to be rounded."""
    readings = [{"paid_out_m": 9000.01 + i % 97 / 1001, "tension_kn": 150 + i / 7} for i in range(10_000)]
    for number in range(50):
        call("/ropes/stock-099/hauls", {"started_at": minute(number + 1), "readings": readings}, token=WINCH)
    assert call("/ropes/stock-099")["peak_wear"] == 0
    question = "/ropes/stock-099/trim-plans?step_m=5&hauls=50&want_hauls=2"
    assert call(question, status=409)["error"] == "nothing_to_go_by"


def glance():
    began = time.monotonic()
    page = call("/ropes")
    assert time.monotonic() - began < 2
    assert len(page["ropes"]) == 100 and len(call(f"/ropes?from={page['next']}")["ropes"]) == 3

    for listed, condition in zip(page["ropes"], ("good", "stop", "stop", "good")):
        own = call(f"/ropes/{listed['id']}")
        peak = max(each["wear"] for each in call(f"/ropes/{listed['id']}/wear")["stretches"])
        assert listed.items() <= own.items()
        assert (own["peak_wear"], own["used_percent"], own["condition"]) == (peak, peak // 10**10, condition)


def read():
    finest = "section_m=0.1&count=1000"
    assert call("/ropes")["ropes"][1]["remaining_m"] == 9999.9
    assert call("/ropes/main")["flagged"][0]["marks"] == {"from_m": 9998, "to_m": 9999}
    assert len(call("/ropes/main/log")["entries"]) == 7
    assert len(call(f"/ropes/main/worst?{finest}")["stretches"]) == 1000
    assert len(call(f"/ropes/main/next-inspections?{finest}")["stretches"]) == 1000
    what_if = call(f"/ropes/main/what-if?trim_working_m=2&reversed=true&hauls=50&{finest}")
    assert what_if["hauls_replayed"] == 50 and what_if["changed"]["hauls_out_of_reach"] == 0
    wear = call("/ropes/main/wear")
    assert len(wear["stretches"]) > 90_000
    return wear


server = start()
try:
    fill()
    plan()
    hold_still()
    glance()
    wear = read()
    server.kill()
    server.wait()
    server = start()
    call("/ropes/main/hauls", haul(49), 200, WINCH)
    assert read() == wear
    server.terminate()
    assert server.wait(30) == 0
finally:
    server.kill()
