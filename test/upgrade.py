#!/usr/bin/env python3
"""Starts the built server on data from the release that didn't keep each piece's true wear.

That release wrote old_data/, for the rope of `with_rope` in src/scenes/crew.tests, with
`discard_at` 1000. It was posted, in this order:
    10:00  a haul from 50 m to 30 m at 150 kN
    06:45  a passed inspection of 60 m to 80 m
    06:30  a haul from 80 m to 70 m at 50 kN
    07:00  a cut of 10 m from the working end
"""
import json
import os
import pathlib
import shutil
import subprocess
import urllib.request

FOREMAN, WINCH = "the-token-of-the-foreman", "the-token-of-the-winch"


def start():
    settings = {"FOREMAN_TOKENS": f"hemi:{FOREMAN}", "WINCH_TOKENS": f"yarder:{WINCH}", "DATA": "data"}
    server = subprocess.Popen([os.environ["PROGRAM"]], env=os.environ | settings, stdout=subprocess.PIPE)
    assert server.stdout.readline(), "the server didn't start"
    return server


def call(path, body=None):
    data = None if body is None else json.dumps(body).encode()
    headers = {"authorization": f"Bearer {FOREMAN}", "content-type": "application/json"}
    request = urllib.request.Request(f"{os.environ['URL']}/ropes/main/{path}", data, headers)
    return json.load(urllib.request.urlopen(request, timeout=60))


def expect(report, field, wanted):
    found = [(each["from_m"], each["to_m"], each[field]) for each in call(report)["stretches"] if each[field]]
    assert found == wanted, (report, found)


def at(time):
    return f"2027-01-05T{time}:00Z"


shutil.copytree(pathlib.Path(__file__).with_name("old_data"), "data")

server = start()
try:
    expect("wear", "wear", [(10, 40, 6), (50, 60, 1)])

    # This moves the 10:00 haul back onto 10 m to 20 m, which was already charged for it.
    call("layouts", {"pulleys": [{"name": "block", "from_drum_m": 20, "diameter_mm": 500}], "at": at("07:30")})
    expect("wear", "wear", [(10, 40, 6), (50, 60, 1)])

    server.kill()
    server.wait()
    server = start()

    # The saved inspection covers this haul, and the one at 06:30.
    readings = [{"paid_out_m": out, "tension_kn": 50} for out in (90, 80)]
    call("hauls", {"started_at": at("06:35"), "readings": readings})
    expect("wear", "wear", [(10, 40, 6), (50, 70, 1)])
    expect("next-inspections", "since_inspection", [(10, 20, 6), (20, 30, 6)])
finally:
    server.kill()
