"""What the scripts share. The test runner sets PROGRAM and PORT, and starts each in an empty folder."""
import json
import os
import resource
import socket
import subprocess
from datetime import datetime, timedelta, timezone

PORT = int(os.environ["PORT"])
HOUSEHOLDS = [f"room-{number:03}" for number in range(500)]
BODY = "回" * 5333


def token_of(name):
    return f"the-secret-token-of-{name}"


def start_server(*flags, open_files=None):
    settings = {
        "HOUSEHOLDS": ",".join(f"{name}:{token_of(name)}" for name in HOUSEHOLDS),
        "BACKUP_SENT": "none",
        "ORGANIZERS": f"sato:{token_of('sato')}",
    }
    command = [os.environ["PROGRAM"], "--listen", f"127.0.0.1:{PORT}", *flags]
    limit = open_files and (lambda: resource.setrlimit(resource.RLIMIT_NOFILE, (open_files,) * 2))
    server = subprocess.Popen(command, env=os.environ | settings, stdout=subprocess.PIPE, preexec_fn=limit)
    assert server.stdout.readline().startswith(b"listening"), "the server didn't start"
    return server


def after(**span):
    return (datetime.now(timezone.utc) + timedelta(**span)).isoformat()


class Client:
    def __init__(self, name):
        self.socket = socket.create_connection(("127.0.0.1", PORT), timeout=60)
        self.lines = self.socket.makefile("rb")
        reply = self.ask("sign_in", token=token_of(name))
        assert reply["reply"] == "welcome", f"{name} wasn't let in: {reply}"

    def send(self, op, **fields):
        self.socket.sendall(json.dumps({"op": op, **fields}).encode() + b"\n")

    def receive(self):
        return json.loads(self.lines.readline())

    def ask(self, op, **fields):
        self.send(op, **fields)
        return self.receive()

    def post(self, households, deadline, **extra):
        reply = self.ask("post", title="断" * 100, body=BODY, deadline=deadline, households=households, **extra)
        return reply["notice"]
