#!/usr/bin/env python3
"""Runs the built server with the longest and widest rounds, and with the most notices."""
import time

from harness import HOUSEHOLDS, LONGEST_COMMENT, Client, Server, after


def longest_round():
    """One copy visits every household, and each adds the longest comment. Returns its report."""
    organizer = Client("sato")
    notice = organizer.post(HOUSEHOLDS, after(days=3650))
    for earlier, name in enumerate(HOUSEHOLDS):
        tablet = Client(name)
        assert len(tablet.ask("read", notice=notice)["comments"]) == earlier
        assert tablet.ask("confirm", notice=notice, comment=LONGEST_COMMENT)["reply"] == "ok"

    report = organizer.ask("report", notice=notice)
    assert (report["status"], report["copies"]) == ("complete", 1)
    assert report["confirmed"] == HOUSEHOLDS
    return report


def widest_rounds():
    """The most notices are open, each with a copy for every household, and all confirm at once."""
    organizer = Client("sato")
    notices = [organizer.post(HOUSEHOLDS, after(hours=1)) for _ in range(50)]
    tablets = [Client(name) for name in HOUSEHOLDS]
    assert tablets[0].ask("away", until=after(days=1))["reply"] == "ok"
    assert tablets[0].ask("inbox")["notices"] == []
    assert tablets[0].ask("back")["reply"] == "ok"

    watchers = [Client(name) for name in HOUSEHOLDS[:200]]
    for watcher in watchers:
        assert watcher.ask("watch")["reply"] == "ok"
        assert [watcher.receive()["notice"] for _ in notices] == notices

    for tablet in tablets:
        tablet.send("confirm", notice=notices[0], comment=LONGEST_COMMENT)
    assert all(tablet.receive()["reply"] == "ok" for tablet in tablets)
    assert all(watcher.receive() == {"event": "moved_on", "notice": notices[0]} for watcher in watchers)
    report = organizer.ask("report", notice=notices[0])
    assert (report["status"], report["copies"], len(report["comments"])) == ("complete", 500, 500)
    assert len(organizer.ask("households")["households"]) == 500


def most_notices():
    """The server keeps 2,000 notices, and takes another once one is removed."""
    organizer = Client("sato")
    for _ in range(2000 - len(organizer.ask("list")["notices"])):
        notice = organizer.post(HOUSEHOLDS[:1], after(days=1))
        assert organizer.ask("excuse", notice=notice, household=HOUSEHOLDS[0])["reply"] == "ok"

    assert len(organizer.ask("list")["notices"]) == 2000
    extra = {"title": "t", "body": "b", "deadline": after(days=1), "households": HOUSEHOLDS}
    refusal = organizer.ask("post", **extra)
    assert refusal["code"] == "full" and "2000" in refusal["message"], refusal
    assert "50" not in refusal["message"] and "incomplete" not in refusal["message"], refusal
    assert organizer.ask("remove", notice=notice)["reply"] == "ok"
    assert organizer.ask("post", **extra)["reply"] == "posted"


def cpu_ticks():
    """How much processor time the server has used, which a busy machine hardly changes."""
    with open(f"/proc/{server.process.pid}/stat") as stat:
        return sum(int(field) for field in stat.read().split(")")[-1].split()[11:13])


def absences_cost(size, count):
    """The time for that many absences, each of which changes the most notices that can be open."""
    organizer, tablet = Client("sato"), Client(HOUSEHOLDS[0])
    notices = [organizer.post(HOUSEHOLDS[:size], after(days=3650)) for _ in range(50)]
    before = cpu_ticks()
    for days in range(1, count + 1):
        assert tablet.ask("away", until=after(days=days))["reply"] == "ok"

    spent = cpu_ticks() - before
    assert tablet.ask("back")["reply"] == "ok"
    for notice in notices:
        assert organizer.ask("remove", notice=notice)["reply"] == "ok"
    return spent


def cost_is_in_proportion():
    """A change to rounds of 500 households costs about as much as ten to rounds of 50."""
    small, large = absences_cost(50, 400), absences_cost(500, 40)
    print(f"400 small absences took {small} ticks, and 40 large ones {large}")
    assert large < 1.6 * small


def timed(name, work):
    began = time.monotonic()
    result = work()
    print(f"{name}: {time.monotonic() - began:.1f} s")
    return result


with Server() as server:
    timed("absences", cost_is_in_proportion)
    report = timed("the longest round", longest_round)
    timed("the widest rounds", widest_rounds)
    timed("the most notices", most_notices)

    timed("a restart after a kill", server.kill_and_restart)
    assert Client("sato").ask("report", notice=report["notice"]) == report
