#!/usr/bin/env python3
"""Runs the built server with the longest list that a household can have."""
from harness import HOUSEHOLDS, Client, Server, after

with Server() as server:
    organizer, tablet = Client("sato"), Client(HOUSEHOLDS[0])
    for _ in range(2000):
        notice = organizer.post(HOUSEHOLDS[:1], after(days=7))
        assert tablet.ask("confirm", notice=notice)["reply"] == "ok"

    listed = tablet.ask("list")
    assert [entry["notice"] for entry in listed["notices"]] == list(range(1, 2001))
    for entry in listed["notices"]:
        assert (entry["status"], entry["my_mark"], entry["is_holding"]) == ("complete", "confirmed", False)

    server.kill_and_restart()

    # Every tablet in the building lists at once, and only one has anything to see.
    tablets = [Client(name) for name in HOUSEHOLDS]
    for tablet in tablets:
        tablet.send("list")
    assert tablets[0].receive() == listed
    assert all(tablet.receive() == {"reply": "list", "notices": []} for tablet in tablets[1:])
