"""Starts and calls the built server, for the scripts in test/ and slow/.

They run in an empty folder, with the program's path in PROGRAM and a free port in PORT.
"""
import http.client
import json
import os
import subprocess
import time
import urllib.parse
from contextlib import contextmanager
from pathlib import Path

PASSWORD = "a long password"


@contextmanager
def running():
    """Runs the server for a block, and then kills it without warning."""
    settings = {"COORDINATOR_NAME": "cora", "COORDINATOR_PASSWORD": PASSWORD, "DATA": "data"}
    with open("server.log", "a") as log:
        server = subprocess.Popen(
            [os.environ["PROGRAM"]], env=os.environ | settings, stdout=subprocess.PIPE, stderr=log
        )
    try:
        assert server.stdout.readline(), "the server didn't start"
        yield server
    finally:
        server.kill()
        server.wait()


def connect():
    return http.client.HTTPConnection("127.0.0.1", int(os.environ["PORT"]), timeout=600)


class Member:
    def __init__(self, path, name):
        self.headers = {}
        reply = self.call("POST", path, {"name": name, "password": PASSWORD})
        self.id = reply["id"]
        self.headers = {"Authorization": f"Bearer {reply['token']}"}

    def open(self, method, path, body=None, headers={}):
        if isinstance(body, dict):
            body, headers = json.dumps(body), headers | {"Content-Type": "application/json"}
        connection = connect()
        connection.request(method, path, body, self.headers | headers)
        return connection.getresponse()

    def call(self, method, path, body=None, headers={}):
        """Returns the JSON of a reply, which has to be a success."""
        with self.open(method, path, body, headers) as response:
            text = response.read()
        assert response.status < 300, (method, path[:80], response.status, text)
        return json.loads(text) if text else None

    def upload(self, path, audio, headers={}, **query):
        query = urllib.parse.urlencode(query, doseq=True)
        return self.call("POST", f"{path}?{query}", audio, headers)["id"]

    def register(self, name, *guardians):
        child = {"name": name, "guardians": [guardian.id for guardian in guardians]}
        return self.call("POST", "/children", child)["id"]

    def set_guardians(self, child, *guardians):
        body = {"guardians": [guardian.id for guardian in guardians]}
        self.call("PUT", f"/children/{child}/guardians", body)

    def correct(self, file, headers={}, **entries):
        return self.call("POST", f"/files/{file}/corrections", entries, headers)

    def erase(self, child):
        return self.call("POST", f"/children/{child}/erasure")


def stored_files(folder="data"):
    return [path for path in Path(folder).rglob("*") if path.is_file()]


def is_on_disk(audio, folder="data"):
    return any(audio in path.read_bytes() for path in stored_files(folder))


def eventually(test, seconds):
    deadline = time.monotonic() + seconds
    while True:
        try:
            if test():
                return
        except FileNotFoundError:
            pass  # The server deleted a file while the test was looking at it.
        assert time.monotonic() < deadline, "it didn't happen in time"
        time.sleep(0.2)


@contextmanager
def timed(what):
    start = time.monotonic()
    yield
    print(f"{what}: {time.monotonic() - start:.2f} s", flush=True)


def print_peak_memory(server):
    status = Path(f"/proc/{server.pid}/status").read_text()
    print(*(line for line in status.splitlines() if line.startswith("VmHWM")))
