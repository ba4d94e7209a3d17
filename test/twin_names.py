#!/usr/bin/env python3
"""Starts the built server on data that has names which now count as one.

twin_names.zip is a data folder that the server of commit de89524 wrote. It has the trackways
"Long Wash" and "Long  Wash". On the first, Ann has reported L0.00 and R0.80, which are named
"LW 1" and "LW  1"."""
import pathlib
import urllib.error
import zipfile

from server import call, running_server


def sign_in(name):
    call("account/sign_in", email=f"{name}@example.com", password="a-password")


def is_taken(change):
    try:
        change()
    except urllib.error.HTTPError as error:
        return error.code == 400 and b"has that name" in error.read()
    return False


def trackway_names():
    return [it["name"] for it in call("overview/list")]


def edit(trackway_id, **changes):
    was = call("trackways/details_of", id=trackway_id)
    call("trackways/update", id=trackway_id, change={"was": was, "now": was | changes})


def prints():
    return call("surveys/of", trackway_id=first)["trail"]["prints"]


def print_names():
    return [(it["name"], len(it["report_ids"])) for it in prints()]


def rename(position, name):
    call("prints/set_name", trackway_id=first, seen=prints()[position], name=name)


zipfile.ZipFile(pathlib.Path(__file__).with_suffix(".zip")).extractall("data")
with running_server():
    sign_in("ann")
    assert trackway_names() == ["Long Wash", "Long  Wash"]
    first, second = [it["id"] for it in call("overview/list")]
    assert print_names() == [("LW 1", 1), ("LW  1", 1)]
    for trackway_id in [first, second]:
        assert call("reports/add_day", trackway_id=trackway_id, seen_on="2026-10-03", text="0.02 L\n0.82 R") == 2

    # A twin keeps its name through an edit, a join and a confirmation.
    sign_in("admin")
    edit(second, animal="Theropod")
    call("prints/join", trackway_id=first, seen={"one": prints()[1], "other": prints()[0]}, name="LW 1")
    [group] = call("reviews/of", trackway_id=first)["groups"]
    call("prints/confirm", trackway_id=first, seen=[{"group": group, "name": "LW  1"}])
    assert print_names() == [("LW 1", 2), ("LW  1", 2)]

    # It can't be given its twin's name, or a third spelling.
    for spacing in [" ", "   "]:
        assert is_taken(lambda: edit(second, name=f"Long{spacing}Wash"))
        assert is_taken(lambda: rename(1, f"LW{spacing}1"))

    edit(second, name="Short Wash")
    rename(1, "LW 2")
    assert trackway_names() == ["Long Wash", "Short Wash"]
    assert print_names() == [("LW 1", 2), ("LW 2", 2)]
