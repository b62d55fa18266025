#!/usr/bin/env python3
"""Has one household sign in again and again, on a built server that may open only 1,024 files."""
import contextlib
import json
import os
import resource
import socket
import time

from harness import HOUSEHOLDS, LONGEST_COMMENT, PORT, Client, Server, after

FAULTY, NEIGHBOR = HOUSEHOLDS[:2]


def watcher(name):
    client = Client(name)
    assert client.ask("watch")["reply"] == "ok"
    return client


def others_get_in():
    """After 2,000 connections that were never closed, a notice still goes round."""
    neighbor = watcher(NEIGHBOR)
    tablets = [watcher(FAULTY) for _ in range(2000)]

    notice = Client("sato").post([FAULTY, NEIGHBOR], after(days=7))
    assert tablets[-1].receive()["event"] == "offer"
    assert tablets[-1].ask("confirm", notice=notice)["reply"] == "ok"
    offer = neighbor.receive()
    assert (offer["event"], offer["notice"]) == ("offer", notice)
    assert Client("sato").ask("remove", notice=notice)["reply"] == "ok"


def connections():
    """How many sockets the server has open, apart from the one that it listens on."""
    count = -1
    for file in os.scandir(f"/proc/{server.process.pid}/fd"):
        with contextlib.suppress(FileNotFoundError):  # It has just been closed.
            count += os.readlink(file).startswith("socket:")
    return count


def falls_to(count):
    """Whether the server has at most that many connections, within a few seconds."""
    end = time.monotonic() + 10
    while connections() > count and time.monotonic() < end:
        time.sleep(0.05)
    return connections() <= count


def stop_reading(tablet):
    tablet.socket.setsockopt(socket.SOL_SOCKET, socket.SO_RCVBUF, 1024)
    tablet.send("watch")


def leave_changes_waiting(tablet):
    for days in range(1, 10):
        tablet.send("away", until=after(days=days))


def leave_half_a_line(tablet):
    tablet.socket.sendall(b'{"op":')


def room_is_left(misbehave):
    """Whatever its connections are doing when they're replaced, a caller holds only a few."""
    assert falls_to(0)
    tablets = []
    for _ in range(1000):
        tablets.append(Client(FAULTY))
        misbehave(tablets[-1])
        assert connections() < 100, misbehave.__name__

    assert Client(NEIGHBOR).ask("inbox")["reply"] == "inbox"
    assert falls_to(8), misbehave.__name__


def slow_reader_is_told():
    """One that's replaced partway through the longest reply gets the rest of it, and then the error."""
    notice = Client("sato").post(HOUSEHOLDS, after(days=3650))
    for name in HOUSEHOLDS:
        assert Client(name).ask("confirm", notice=notice, comment=LONGEST_COMMENT)["reply"] == "ok"

    idle = [Client(FAULTY) for _ in range(8)]
    tablet = Client(FAULTY)
    for _ in range(30):
        tablet.send("inbox")
        tablet.send("read", notice=notice)
    time.sleep(0.5)

    newer = [Client(FAULTY) for _ in range(8)]
    *replies, last = [json.loads(line) for line in tablet.lines]
    assert len(replies[-1]["comments"]) == 500 and last["code"] == "replaced"
    assert all([json.loads(line)["code"] for line in client.lines] == ["replaced"] for client in idle)
    assert all(client.ask("inbox")["reply"] == "inbox" for client in newer)


def slow_reader_is_refused():
    """A line that's too long doesn't cost a slow client the replies that were sent before it."""
    tablet = Client(FAULTY)
    notice = tablet.ask("inbox")["notices"][0]["notice"]
    tablet.socket.setsockopt(socket.SOL_SOCKET, socket.SO_RCVBUF, 32_768)
    for _ in range(6):
        tablet.send("read", notice=notice)
    tablet.socket.sendall(b"x" * 140_000)
    time.sleep(0.5)

    *replies, last = [json.loads(line) for line in tablet.lines]
    assert len(replies) == 6 and last["code"] == "too_long"


def send_too_much():
    tablet = Client(FAULTY)
    tablet.socket.sendall(b"x" * 140_000)
    assert tablet.receive()["code"] == "too_long"
    return tablet.socket


def send_wrong_token():
    connection = socket.create_connection(("127.0.0.1", PORT), timeout=60)
    connection.sendall(b'{"op":"sign_in","token":"a-guess"}\n')
    assert b"not_signed_in" in connection.recv(1024)
    return connection


def refused_connections_leave(get_refused):
    """Connections that go on sending once they've been refused don't take the server's places."""
    assert falls_to(0)
    refused = []
    for _ in range(300):
        refused.append(get_refused())
        for connection in refused:
            with contextlib.suppress(ConnectionError):
                connection.send(b"x")
        assert connections() < 100, get_refused.__name__


_, most_files = resource.getrlimit(resource.RLIMIT_NOFILE)
resource.setrlimit(resource.RLIMIT_NOFILE, (min(most_files, 4096), most_files))
with Server(open_files=1024) as server:
    others_get_in()
    assert falls_to(0)
    slow_reader_is_told()

    for _ in range(20):
        Client("sato").post([FAULTY], after(days=7))
    slow_reader_is_refused()
    for misbehave in [stop_reading, leave_half_a_line, leave_changes_waiting]:
        room_is_left(misbehave)
    for get_refused in [send_too_much, send_wrong_token]:
        refused_connections_leave(get_refused)
