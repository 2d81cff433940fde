#!/usr/bin/env python3
"""Runs the built server on a volume of 52 stretches with five years of reports, answers 51 requests
to one stretch at once, corrects the volume, and then kills the server and reads everything back.
It goes on to hand back each gift from several tabs at once and to split off 500 parts, and reads
that back too."""
import string
import tempfile
import time
from concurrent.futures import ThreadPoolExecutor

from client import PASSWORD, Person, Refusal, server

SPANS = [letter + second for letter in string.ascii_uppercase for second in "ao"]
MONTHS = [f"{year}-{month:02}" for year in range(2015, 2020) for month in range(1, 13)]
FIRST_CHIEF = {"ADMIN_EMAIL": "chief@example.com", "ADMIN_PASSWORD": PASSWORD}


def call(export, /, **arguments):
    """The chief edits every stretch, so that nobody has to be invited by mail."""
    return chief.call(export, **arguments)


def open_volume():
    chief_id = call("people/list")[0]["id"]
    terms = {"title": "A to Z", "minimum": 5, "lines_per_page": 120, "first_month": MONTHS[0]}
    volume = call("plans/add", terms=terms | {"total": 20_000 * len(SPANS)})
    for letters in SPANS:
        span = {"first": letters, "last": letters}
        terms = {"span": span, "editor_id": chief_id, "entries": 1_500, "lines": 20_000}
        call("plans/add_stretch", volume_id=volume, terms=terms)
    call("plans/open", seen=call("plans/get", id=volume))
    return volume


def report_five_years(stretch):
    figures = {"entries": 20, "lines": 250}
    for month in MONTHS:
        call("reports/hand_in", stretch_id=stretch, month=month, figures=figures, note="")
    for listed in call("reports/list", stretch_id=stretch):
        call("reports/accept", seen=listed["report"])


def redo_five_years(stretch):
    for listed in call("reports/list", stretch_id=stretch):
        call("reports/send_back", seen=listed["report"], reason="Recount.")
    for listed in call("reports/list", stretch_id=stretch):
        call("reports/correct", seen=listed["report"], figures=listed["report"]["figures"], note="")
    for listed in call("reports/list", stretch_id=stretch):
        call("reports/accept", seen=listed["report"])


def catch_up_and_accept(stretch):
    chief.catch_up(stretch)
    for listed in call("reports/list", stretch_id=stretch)[:2]:
        call("reports/accept", seen=listed["report"])


def try_to_give(request):
    try:
        call("requests/give", id=request, lines=300, note="")
        return True
    except Refusal as refusal:
        assert "You have 200 lines to spare." in str(refusal)
        return False


def try_to_hand_back(gift):
    try:
        call("requests/hand_back", id=gift, lines=100)
        return True
    except Refusal as refusal:
        assert "This gift was settled" in str(refusal)
        return False


def propose_split(stretch, kept, passed, entries, lines):
    chief_id = call("people/list")[0]["id"]
    (kept, passed) = ({"first": first, "last": last} for first, last in (kept, passed))
    split = {"kept": kept, "passed": passed, "entries": entries, "lines": lines}
    return call("proposals/propose", stretch_id=stretch, successor_id=chief_id, split=split)


def split_off_parts(stretch, letters, count):
    """Each part takes the stretch's first words, with one entry and its minimum."""
    for n in range(count):
        kept, passed = (f"{letters}{n + 1:03}", letters), (f"{letters}{n:03}",) * 2
        call("proposals/agree", id=propose_split(stretch, kept, passed, entries=1, lines=5))


with tempfile.TemporaryDirectory() as data, ThreadPoolExecutor(16) as pool:
    with server(data, **FIRST_CHIEF):
        chief = Person("chief")
        volume = open_volume()
        giver, *askers = [it["id"] for it in call("volumes/get", id=volume)["stretches"]]
        list(pool.map(report_five_years, [giver, *askers]))
        catch_up_and_accept(giver)

        # 15,000 lines are used and 1,500 are reserved, which leaves enough for 11 gifts of 300.
        requests = [
            call("requests/ask", asker_id=asker, giver_id=giver, lines=300, reason="")
            for asker in askers
        ]
        assert sum(pool.map(try_to_give, requests)) == 11

        # The limit on requests doesn't stop an editor who tries every colleague every week.
        for colleague in askers * 5:
            request = call("requests/ask", asker_id=giver, giver_id=colleague, lines=1, reason="")
            call("requests/withdraw", id=request)

        redo_five_years(askers[0])
        heading = {"title": "A to Z", "first_month": MONTHS[0]}
        earliest = heading | {"first_month": "1900-01"}
        call("volumes/correct", id=volume, edited={"was": heading, "now": earliest})

    with server(data, **FIRST_CHIEF):
        chief = Person("chief")
        assert len(call("history/list", volume_id=volume)) == 11 + len(MONTHS) + 1
        rooms = [it["room"] for it in call("volumes/get", id=volume)["stretches"]]
        assert sorted(it["allowance"] for it in rooms) == [16_700] + [20_000] * 40 + [20_300] * 11
        assert all(it["accepted"] == {"entries": 1_200, "lines": 15_000} for it in rooms)

        began = time.monotonic()
        assert call("desk/waiting_count") == 40 + 51  # 40 requests, and 51 reports that are due
        print(f"The desk took {time.monotonic() - began:.3f} s.")

        gifts = [
            it
            for it in call("requests/list", stretch_id=giver)
            if it["giver"]["id"] == giver and "answer" in it
        ]
        for stretch in {it["asker"]["id"] for it in gifts} | set(askers[:2]):
            catch_up_and_accept(stretch)
        assert sum(pool.map(try_to_hand_back, [it["id"] for it in gifts for _ in range(8)])) == 11

        # Each of these has 300 entries left, and keeps 50.
        for stretch, letters in zip(askers[:2], SPANS[1:]):
            split_off_parts(stretch, letters, 250)

    with server(data, **FIRST_CHIEF):
        chief = Person("chief")
        rooms = [it["room"] for it in call("volumes/get", id=volume)["stretches"]]
        assert len(rooms) == len(SPANS) + 500
        assert sum(it["entries"] for it in rooms) == 1_500 * len(SPANS)
        assert sum(it["allowance"] for it in rooms) == 20_000 * len(SPANS)
        assert rooms[0]["allowance"] == 16_700 + 11 * 100
        history = call("history/of_stretch", id=giver)
        assert sum("handed back 100 lines" in it["text"] for it in history) == 11
        history = call("history/of_stretch", id=askers[0])
        assert sum("returned Ao's report" in it["text"] for it in history) == len(MONTHS)
        assert sum("be split" in it["text"] for it in history) == 250

        began = time.monotonic()
        assert len(call("desk/get")["proposed"]) == 500
        print(f"With 500 more stretches, it took {time.monotonic() - began:.3f} s.")
