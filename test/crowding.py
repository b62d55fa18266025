#!/usr/bin/env python3
"""Has one household sign in again and again, on a built server that may open only 1,024 files."""
import resource

from harness import HOUSEHOLDS, Client, after, start_server

FAULTY, NEIGHBOR = HOUSEHOLDS[:2]


def watcher(name):
    client = Client(name)
    assert client.ask("watch")["reply"] == "ok"
    return client


def others_get_in():
    """After 2,000 connections that were never closed, a notice still goes round."""
    neighbor = watcher(NEIGHBOR)
    tablets = [watcher(FAULTY) for _ in range(2000)]

    notice = Client("sato").post([FAULTY, NEIGHBOR], after(days=7))
    assert tablets[-1].receive()["event"] == "offer"
    assert tablets[-1].ask("confirm", notice=notice)["reply"] == "ok"
    offer = neighbor.receive()
    assert (offer["event"], offer["notice"]) == ("offer", notice)


_, most_files = resource.getrlimit(resource.RLIMIT_NOFILE)
resource.setrlimit(resource.RLIMIT_NOFILE, (min(most_files, 4096), most_files))
server = start_server(open_files=1024)
try:
    others_get_in()
finally:
    server.kill()
    server.wait()
