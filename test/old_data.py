#!/usr/bin/env python3
"""Starts the built server on data that an earlier build saved, with text that would now be blank.

In old_data.tar.xz, the build of commit 1985ad5 has posted a notice for the first two households,
and the first has confirmed it with a comment.
"""
import tarfile
from pathlib import Path

from harness import HOUSEHOLDS, Client, Server

with tarfile.open(Path(__file__).with_name("old_data.tar.xz")) as archive:
    archive.extractall()


def check_text():
    notice = Client(HOUSEHOLDS[1]).ask("read", notice=1)
    assert (notice["title"], notice["body"]) == ("\u200b", "\u200b")
    assert [comment["text"] for comment in notice["comments"]] == ["\u200d"]
    [entry] = Client(HOUSEHOLDS[0]).ask("list")["notices"]
    assert (entry["title"], entry["my_mark"]) == ("\u200b", "confirmed")


with Server() as server:
    check_text()
    assert Client(HOUSEHOLDS[1]).ask("confirm", notice=1)["reply"] == "ok"

    server.stop_and_restart()
    check_text()
    assert Client("sato").ask("report", notice=1)["status"] == "complete"
