"""What the scripts share. The test runner sets PROGRAM and PORT, and starts each in an empty folder."""
import json
import os
import resource
import shutil
import socket
import subprocess
from datetime import datetime, timedelta, timezone
from pathlib import Path

PORT = int(os.environ["PORT"])
HOUSEHOLDS = [f"room-{number:03}" for number in range(500)]
LONGEST_BODY = "回" * 5333
LONGEST_COMMENT = "覧" * 333


def token_of(name):
    return f"the-secret-token-of-{name}"


SETTINGS = {
    "HOUSEHOLDS": ",".join(f"{name}:{token_of(name)}" for name in HOUSEHOLDS),
    "ORGANIZERS": f"sato:{token_of('sato')}",
    "BACKUP_SENT": "none",
}


class Server:
    """The built program, which runs for the length of a `with` block."""

    def __init__(self, *flags, open_files=None):
        self.command = [os.environ["PROGRAM"], "--listen", f"127.0.0.1:{PORT}", *flags]
        self.limit = open_files and (lambda: resource.setrlimit(resource.RLIMIT_NOFILE, (open_files,) * 2))

    def __enter__(self):
        self._start()
        return self

    def __exit__(self, *_):
        self._kill()

    def kill_and_restart(self):
        self._kill()
        self._start()

    def stop_and_restart(self):
        self.process.terminate()
        assert self.process.wait(30) == 0, "the server didn't stop cleanly"
        self._start()

    def _start(self):
        self.process = subprocess.Popen(
            self.command, env=os.environ | SETTINGS, stdout=subprocess.PIPE, preexec_fn=self.limit
        )
        assert self.process.stdout.readline().startswith(b"listening"), "the server didn't start"

    def _kill(self):
        self.process.kill()
        self.process.wait()


def copy_old_data(name):
    """Makes one of the folders in old_data/ the server's data, just as the earlier build left it."""
    shutil.copytree(Path(__file__).parent / "old_data" / name, "data")
    Path("data/state.room").write_bytes(bytes(1_318_912))


def after(**span):
    return (datetime.now(timezone.utc) + timedelta(**span)).isoformat()


class Client:
    def __init__(self, name):
        self.socket = socket.create_connection(("127.0.0.1", PORT), timeout=60)
        self.lines = self.socket.makefile("rb")
        reply = self.ask("sign_in", token=token_of(name))
        assert reply["reply"] == "welcome", f"{name} wasn't let in: {reply}"

    def send(self, op, **fields):
        self.socket.sendall(json.dumps({"op": op, **fields}).encode() + b"\n")

    def receive(self):
        return json.loads(self.lines.readline())

    def ask(self, op, **fields):
        self.send(op, **fields)
        return self.receive()

    def post(self, households, deadline, **extra):
        text = {"title": "断" * 100, "body": LONGEST_BODY}
        return self.ask("post", **text, deadline=deadline, households=households, **extra)["notice"]
