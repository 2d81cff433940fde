#!/usr/bin/env python3
"""Starts the built server on data that the release before "Keep returned lines used" saved, and
that this one can't make. In earlier_data.zip, Eve's name ends in U+200B, and her stretch has one
before its B, both in the open Volume I and in the plan Volume II. The chief edits A–C, whose
November was returned, and has proposed to split it with U+200B after the C."""
import pathlib
import tempfile
import zipfile

from client import Person, server

HIDDEN_B = {"first": "\u200bB", "last": "\u200bB"}


def check_name_and_report(eve, stretch):
    assert (stretch["editor"], stretch["span"]) == ("Eve\u200b", HIDDEN_B)
    figures = {"entries": 10, "lines": 100}
    eve.call("reports/hand_in", stretch_id=stretch["id"], month="2026-12", figures=figures, note="")
    assert eve.call("stretches/get", id=stretch["id"])["stretch"]["room"]["pending"] == figures

    for name in ["Eve\u200b", "Eve"]:
        eve.call("account/rename", name={"was": "Eve\u200b", "now": name})
        assert eve.call("account/my_name") == name
    assert "invisible" in eve.refusal("account/rename", name={"was": "Eve", "now": "Eve\u200b"})


def check_plan(chief, plan):
    """Its stretch can keep its letters, but not one end of them."""
    stretch = chief.call("plans/get", id=plan)["stretches"][1]
    terms = stretch["terms"]
    assert terms["span"] == HIDDEN_B
    wider = {"was": terms, "now": terms | {"span": HIDDEN_B | {"first": "D"}}}
    assert "invisible" in chief.refusal("plans/change_stretch", id=stretch["id"], edited=wider)

    fuller = {"was": terms, "now": terms | {"entries": 120}}
    chief.call("plans/change_stretch", id=stretch["id"], edited=fuller)
    chief.call("plans/open", seen=chief.call("plans/get", id=plan))


def check_proposal_and_return(chief, stretch):
    """The split would make new letters. The old return holds nothing, as README.md says."""
    chief.catch_up(stretch)
    proposal = chief.call("proposals/open_for", stretch_id=stretch)["id"]
    assert "invisible" in chief.refusal("proposals/agree", id=proposal)
    chief.call("proposals/decline", id=proposal)

    november = chief.call("reports/list", stretch_id=stretch)[-1]["report"]
    assert (november["status"], november["figures"]["lines"]) == ("returned", 140)
    chief.call("reports/withdraw", seen=november)


with tempfile.TemporaryDirectory() as data:
    with zipfile.ZipFile(pathlib.Path(__file__).with_suffix(".zip")) as saved:
        saved.extractall(data)
    with server(data, DATA_THERE="1"):
        chief, eve = Person("chief"), Person("eve")
        plan, volume = chief.call("volumes/list")
        chiefs, eves = volume["stretches"]
        check_name_and_report(eve, eves)
        check_plan(chief, plan["id"])
        check_proposal_and_return(chief, chiefs["id"])
