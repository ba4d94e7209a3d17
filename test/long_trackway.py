#!/usr/bin/env python3
"""Has the built server survey 600 m of trackway, about the longest known, over four seasons."""
import http.cookiejar
import json
import os
import subprocess
import time
import urllib.request

URL = os.environ["URL"]
STEPS = 750
DAYS = ["2025-01-10", "2025-04-10", "2025-07-10", "2025-10-10"]
browser = urllib.request.build_opener(
    urllib.request.ProxyHandler({}),
    urllib.request.HTTPCookieProcessor(http.cookiejar.CookieJar()),
)


def call(export, **arguments):
    headers = {"content-type": "application/json", "origin": URL}
    request = urllib.request.Request(f"{URL}/_calls/{export}", json.dumps(arguments).encode(), headers)
    return json.loads(browser.open(request, timeout=30).read() or "null")


def wait_for_server():
    for _ in range(300):
        try:
            return browser.open(f"{URL}/healthz", timeout=5)
        except OSError:
            time.sleep(0.1)
    raise SystemExit("the server didn't start")


def foot_of(step):
    return "right" if step % 2 else "left"


def survey_it():
    call("account/sign_in", email="admin@example.com", password="a-password")
    details = {"name": "Long Wash", "animal": "", "print_length": 25, "directions": ""}
    trackway_id = call("trackways/add", details=details)
    buried = range(5, STEPS, 10)
    for day in DAYS:
        for step in range(STEPS):
            if step not in buried:
                sighting = {"distance": step * 80 / 100, "foot": foot_of(step), "seen_on": day, "note": ""}
                call("reports/add", trackway_id=trackway_id, sighting=sighting)

    started = time.monotonic()
    survey = call("surveys/of", trackway_id=trackway_id)
    print(f"surveyed {len(survey['reports'])} reports in {time.monotonic() - started:.2f} s")
    assert len(survey["reports"]) == len(DAYS) * (STEPS - len(buried))
    assert survey["trail"]["rhythm"]["usual_step"] == 80
    predicted = [(spot["at"], spot["foot"]) for spot in survey["spots"]]
    assert predicted == [(step * 80, foot_of(step)) for step in buried]
    assert b"Long Wash" in browser.open(f"{URL}/trackways/{trackway_id}", timeout=30).read()


settings = {"ADMIN_EMAIL": "admin@example.com", "ADMIN_PASSWORD": "a-password", "DATA": "data"}
server = subprocess.Popen([os.environ["PROGRAM"]], env=os.environ | settings, stderr=subprocess.DEVNULL)
try:
    wait_for_server()
    survey_it()
finally:
    server.terminate()
    server.wait()
