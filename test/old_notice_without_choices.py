#!/usr/bin/env python3
"""Starts the built server on a notice that was saved before there were choices."""
from harness import HOUSEHOLDS, Client, Server, after, copy_old_data

copy_old_data("no_choices")
with Server() as server:
    tablet, organizer = Client(HOUSEHOLDS[0]), Client("sato")
    for shown in tablet.ask("read", notice=1), organizer.ask("report", notice=1):
        assert shown["title"] == "断水" and "choices" not in shown

    [entry] = tablet.ask("list")["notices"]
    assert (entry["title"], entry["my_mark"], entry["is_holding"]) == ("断水", "unread", True)

    assert tablet.ask("confirm", notice=1, choice=1)["code"] == "bad_choice"
    assert tablet.ask("confirm", notice=1)["reply"] == "ok"
    assert tablet.ask("choose", notice=1, choice=1)["code"] == "bad_choice"

    # The same data can go on to hold answers.
    notice = organizer.post(HOUSEHOLDS[:1], after(days=7), choices=[{"label": "出席"}, {"label": "欠席"}])
    assert tablet.ask("confirm", notice=notice, choice=2)["reply"] == "ok"

    server.kill_and_restart()
    assert Client(HOUSEHOLDS[0]).ask("read", notice=notice)["my_choice"] == 2
    assert Client("sato").ask("report", notice=1)["status"] == "complete"
