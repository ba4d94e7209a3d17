#!/usr/bin/env python3
"""Has the built server survey 600 m of trackway, about the longest known, over four seasons,
take 20 of the longest days from their lines to named prints, and shift a day of 10,000 reports."""
import time

from server import URL, browser, call, running_server

STEPS = 750
DAYS = ["2025-01-10", "2025-04-10", "2025-07-10", "2025-10-10"]


def foot_of(step):
    return "right" if step % 2 else "left"


def survey_it():
    call("account/sign_in", email="admin@example.com", password="a-password")
    details = {"name": "Long Wash", "animal": "", "print_length": 25, "directions": ""}
    trackway_id = call("trackways/add", details=details)
    buried = range(5, STEPS, 10)
    for day in DAYS:
        for step in range(STEPS):
            if step not in buried:
                sighting = {"distance": step * 80 / 100, "foot": foot_of(step), "seen_on": day, "note": ""}
                call("reports/add", trackway_id=trackway_id, sighting=sighting)

    started = time.monotonic()
    survey = call("surveys/of", trackway_id=trackway_id)
    print(f"surveyed {len(survey['reports'])} reports in {time.monotonic() - started:.2f} s")
    assert len(survey["reports"]) == len(DAYS) * (STEPS - len(buried))
    assert survey["trail"]["rhythm"]["usual_step"] == 80
    predicted = [(spot["at"], spot["foot"]) for spot in survey["spots"]]
    assert predicted == [(step * 80, foot_of(step)) for step in buried]
    assert b"Long Wash" in browser.open(f"{URL}/trackways/{trackway_id}", timeout=30).read()


def review_it():
    details = {"name": "Dune Edge", "animal": "", "print_length": 25, "directions": ""}
    trackway_id = call("trackways/add", details=details)
    for drift in range(20):
        day = f"{2006 + drift}-04-12"
        lines = [f"{(step * 80 + drift) / 100}\t{foot_of(step)}\t{'🦖' * 300}" for step in range(500)]
        assert call("reports/add_day", trackway_id=trackway_id, seen_on=day, text="\n".join(lines)) == 500

    for done in range(0, 500, 100):
        groups = call("reviews/of", trackway_id=trackway_id)["groups"]
        assert len(groups) == 500 - done
        page = [{"group": group, "name": f"P{done + i}"} for i, group in enumerate(groups[:100])]
        assert call("prints/confirm", trackway_id=trackway_id, seen=page) == 100

    prints = call("surveys/of", trackway_id=trackway_id)["trail"]["prints"]
    found = [(it["name"], it["place"]["at"], len(it["report_ids"])) for it in prints]
    assert found == [(f"P{step}", step * 80 + 10, 20) for step in range(500)]


def shift_it():
    details = {"name": "Salt Flat", "animal": "", "print_length": 5, "directions": ""}
    trackway_id = call("trackways/add", details=details)
    for done in range(0, 10_000, 500):
        lines = [f"{step / 10} {foot_of(step)} {'🦖' * 300}" for step in range(done, done + 500)]
        call("reports/add_day", trackway_id=trackway_id, seen_on=DAYS[0], text="\n".join(lines))

    before = call("surveys/of", trackway_id=trackway_id)["reports"]
    seen = {it["id"]: it["sighting"] for it in before}
    started = time.monotonic()
    shift = {"trackway_id": trackway_id, "seen_on": DAYS[0], "seen": seen, "amount": 0.2}
    assert call("shifts/save", ensure_ascii=False, **shift) == 10_000  # in UTF-8, as a page sends it
    print(f"shifted 10,000 reports in {time.monotonic() - started:.2f} s")
    for step, report in enumerate(before):
        report["sighting"]["distance"] = (step + 2) / 10
    assert call("surveys/of", trackway_id=trackway_id)["reports"] == before


with running_server():
    survey_it()
    review_it()
    shift_it()
