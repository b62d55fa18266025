#!/usr/bin/env python3
"""Has the built server skip a silent household by the real clock, and give it the notice back."""
from harness import HOUSEHOLDS, Client, Server, after

with Server("--first-guess", "100ms", "--shortest-turn", "200ms") as server:
    first, second, organizer = Client(HOUSEHOLDS[0]), Client(HOUSEHOLDS[1]), Client("sato")
    assert second.ask("watch")["reply"] == "ok"
    notice = organizer.post(HOUSEHOLDS[:2], after(hours=1))
    assert second.receive()["event"] == "offer"
    assert second.ask("confirm", notice=notice)["reply"] == "ok"
    assert [held["notice"] for held in first.ask("inbox")["notices"]] == [notice]
    assert organizer.ask("remove", notice=notice)["reply"] == "ok"

    server.stop_and_restart()
    assert Client("sato").ask("list")["notices"] == []
