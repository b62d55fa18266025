#!/usr/bin/env python3
"""Runs the built server on a notice with the most choices and households, all answering at once."""
import json

from harness import HOUSEHOLDS, LONGEST_COMMENT, Client, Server, after


def longest_line():
    """The largest post fits on a line, even if every character of its text is an escape."""
    choices = [{"label": "~" * 99 + letter, "places": 500} for letter in "abcdefghijkl"]
    fields = {"title": "~" * 300, "body": "~" * 16_000, "households": HOUSEHOLDS, "choices": choices}
    line = json.dumps({"op": "post", "deadline": after(days=1), **fields}).replace("~", "\\u007e")
    organizer = Client("sato")
    organizer.socket.sendall(line.encode() + b"\n")
    assert organizer.ask("remove", notice=organizer.receive()["notice"])["reply"] == "ok"


def all_at_once(tablets, op, notice, choice):
    """Sends the same answer from each of these tablets, and returns those that were refused."""
    extra = {"comment": LONGEST_COMMENT} if op == "confirm" else {}
    for tablet in tablets.values():
        tablet.send(op, notice=notice, choice=choice, **extra)

    codes = {name: tablet.receive().get("code") for name, tablet in tablets.items()}
    assert set(codes.values()) <= {None, "choice_full"}
    return {name: tablets[name] for name, code in codes.items() if code}


def busiest_sheet():
    """Every household races for each of the most choices, and then for what's left. Returns the report."""
    organizer, watcher = Client("sato"), Client("sato")
    choices = [{"label": "日" * 33 + letter, "places": 42} for letter in "abcdefghijkl"]
    notice = organizer.post(HOUSEHOLDS, after(hours=1), choices=choices)
    tablets = {name: Client(name) for name in HOUSEHOLDS}
    waiting, expected = tablets, []
    for choice in range(1, 13):
        refused = all_at_once(waiting, "confirm", notice, choice)
        expected.append([name for name in waiting if name not in refused])
        waiting = refused

    report = organizer.ask("report", notice=notice)
    assert report["status"] == "complete" and [len(names) for names in expected] == [42] * 11 + [38]
    assert [choice["households"] for choice in report["choices"]] == expected

    assert watcher.ask("watch")["reply"] == "ok"
    assert len(all_at_once(tablets, "choose", notice, 12)) == 500 - 42
    report = organizer.ask("report", notice=notice)
    assert len(report["choices"][11]["households"]) == 42
    while watcher.receive()["choices"] != report["choices"]:
        pass
    return report


with Server() as server:
    longest_line()
    report = busiest_sheet()

    server.kill_and_restart()
    assert Client("sato").ask("report", notice=report["notice"]) == report
