#!/usr/bin/env python3
"""Checks that the built server cuts off a transfer that's under way once it's no longer allowed."""
from harness import Member, connect, eventually, running, stored_files

MIB = 1 << 20


def is_on_disk(audio):
    return any(audio in path.read_bytes() for path in stored_files())


def erase_during_an_upload(cora, pat):
    """The uploader sends half of the audio, and then goes quiet."""
    cy = cora.register("Cy", pat)
    upload = connect()
    headers = cora.headers | {"Content-Length": str(16 * MIB)}
    path = f"/recordings?title=t&duration_ms=9&heard={cy}"
    upload.request("POST", path, b"Cy reads" * MIB, headers)
    eventually(lambda: is_on_disk(b"Cy reads"), 30)

    pat.call("POST", f"/children/{cy}/erasure")
    eventually(lambda: not is_on_disk(b"Cy reads"), 10)
    assert upload.getresponse().status == 409


with running():
    cora, pat = Member("/login", "cora"), Member("/join", "pat")
    erase_during_an_upload(cora, pat)
