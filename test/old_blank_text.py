#!/usr/bin/env python3
"""Starts the built server on text that an earlier build saved, and that would now be blank."""
from harness import HOUSEHOLDS, Client, Server, copy_old_data


def check_text():
    notice = Client(HOUSEHOLDS[1]).ask("read", notice=1)
    assert (notice["title"], notice["body"]) == ("\u200b", "\u200b")
    assert [comment["text"] for comment in notice["comments"]] == ["\u200d"]
    [entry] = Client(HOUSEHOLDS[0]).ask("list")["notices"]
    assert (entry["title"], entry["my_mark"]) == ("\u200b", "confirmed")


copy_old_data("blank_text")
with Server() as server:
    check_text()
    assert Client(HOUSEHOLDS[1]).ask("confirm", notice=1)["reply"] == "ok"

    server.stop_and_restart()
    check_text()
    assert Client("sato").ask("report", notice=1)["status"] == "complete"
