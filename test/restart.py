#!/usr/bin/env python3
"""Checks what the built server's start deletes from a real data folder, and what it leaves."""
import os
import subprocess
from pathlib import Path

from harness import Member, connect, eventually, is_on_disk, running

MIB = 1 << 20
NOTICE = "deleted audio that no saved file has"


def start_upload(child, sent, size):
    upload = connect()
    headers = cora.headers | {"Content-Length": str(size)}
    upload.request("POST", f"/recordings?title=t&duration_ms=9&heard={child}", sent, headers)
    eventually(lambda: is_on_disk(sent[:8]), 30)
    return upload


def refused_start():
    """Starts a server on another port, which has to fail, and returns its log."""
    settings = {"DATA": "data", "PORT": str(int(os.environ["PORT"]) + 1)}
    server = subprocess.run(
        [os.environ["PROGRAM"]], env=os.environ | settings, capture_output=True, text=True, timeout=60
    )
    assert server.returncode != 0
    return server.stderr


def move_records(source, target):
    Path(target).mkdir(exist_ok=True)
    for path in list(Path(source).glob("state.*")):
        path.rename(Path(target) / path.name)


def notices():
    return Path("server.log").read_text().count(NOTICE)


# The very first upload is killed.
with running():
    cora = Member("/login", "cora")
    ann, bo = cora.register("Ann", cora), cora.register("Bo", cora)
    unfinished = start_upload(ann, b"Ann sang" * MIB, 16 * MIB)

with running():
    assert not is_on_disk(b"Ann sang") and notices() == 1

    # A second server leaves alone an upload that has no record yet.
    half = b"Bo reads" * MIB
    upload = start_upload(bo, half, 2 * len(half))
    assert "another process" in refused_start()
    upload.send(half)
    assert upload.getresponse().status == 201
    audio_path = f"/files/{cora.call('GET', '/files')['items'][0]['id']}/audio"

move_records("data", "older")
for _ in range(2):
    assert "its records are missing" in refused_start()
subprocess.run(["cp", "-R", "older/.", "data"], check=True)

# An operator may move the audio to another disk, and leave a link.
os.environ["MORE_DATA"] = os.path.abspath("other_disk")
os.rename("data/blobs", "other_disk")
os.symlink(os.environ["MORE_DATA"], "data/blobs")
with running():
    assert cora.open("GET", audio_path).read() == half + half and notices() == 1
    cora.upload("/recordings", b"Ann reads", title="t", duration_ms=9, heard=ann)
    assert is_on_disk(b"Ann reads", "other_disk")

move_records("data", "newer")
move_records("older", "data")
with running():
    assert not is_on_disk(b"Ann reads", "other_disk") and notices() == 2
    assert cora.open("GET", audio_path).read() == half + half
