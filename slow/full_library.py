#!/usr/bin/env python3
"""Fills the built server to its limits on files and snapshots, and times each route there.

It takes some minutes. Run it in an empty folder, with PROGRAM and PORT set.
"""
import sys
from concurrent.futures import ThreadPoolExecutor
from contextlib import ExitStack
from pathlib import Path

sys.path.insert(0, str(Path(__file__).resolve().parent.parent / "test"))
from harness import Member, eventually, is_on_disk, print_peak_memory, running, stored_files, timed

FILES, SNAPSHOTS = 50_000, 200


def timed_call(member, method, path, body=None):
    with timed(f"{method} {path}"):
        return member.call(method, path, body)


with running() as server:
    cora, pat, pam = Member("/login", "cora"), Member("/join", "pat"), Member("/join", "pam")
    ann, bo = cora.register("Ann", pat), cora.register("Bo", pat)

    def record(number):
        audio = f"audio {number}"
        return cora.upload("/recordings", audio, title=number, duration_ms=9, heard=[ann, bo])

    # The snapshot that has the files is the last of all, so it's the slowest to find.
    empty = [cora.call("POST", "/snapshots")["id"] for _ in range(SNAPSHOTS - 2)]
    with timed(f"uploading {FILES} files"), ThreadPoolExecutor(16) as pool:
        files = list(pool.map(record, range(FILES)))
    path = f"/recordings?title=x&duration_ms=9&heard={ann}"
    assert cora.open("POST", path, b"audio").status == 409

    undo = timed_call(cora, "POST", f"/snapshots/{empty[0]}/restore")["undo_snapshot"]
    timed_call(cora, "GET", "/files")
    timed_call(pat, "GET", f"/children/{ann}/files")
    restored = timed_call(cora, "POST", f"/snapshots/{undo}/restore")
    assert restored["files"] == FILES and cora.open("POST", "/snapshots").status == 409

    with timed("replacing each empty snapshot with a full one"):
        for snapshot in empty:
            cora.call("DELETE", f"/snapshots/{snapshot}")
            cora.call("POST", "/snapshots")
    timed_call(cora, "GET", "/snapshots?limit=200")
    assert len(timed_call(cora, "GET", f"/snapshots/{undo}")["files"]) == FILES
    timed_call(cora, "DELETE", f"/files/{files[0]}")
    with timed("changing a child's guardians"):
        cora.set_guardians(bo, pam)
    assert timed_call(pat, "POST", f"/children/{ann}/erasure")["files_erased"] == FILES
    timed_call(cora, "DELETE", f"/snapshots/{undo}")
    with timed("deleting the audio"):
        eventually(lambda: len(stored_files()) < 100, 600)
    print_peak_memory(server)

with timed("starting again"), running():
    assert cora.call("GET", "/files")["items"] == []

with running():
    cy = cora.register("Cy", pat)
    with ThreadPoolExecutor(16) as pool:
        upload = lambda n: cora.upload("/recordings", b"audio", title=n, duration_ms=9, heard=cy)
        list(pool.map(upload, range(FILES)))

for number in range(FILES):
    Path(f"data/blobs/{number:032x}").write_bytes(b"unrecorded")

with ExitStack() as stack:
    with timed(f"starting with {FILES} files, and as many that have no record"):
        stack.enter_context(running())
    assert sum(path.read_bytes().startswith(b"audio") for path in stored_files()) == FILES
    assert not is_on_disk(b"unrecorded")

    # Only one snapshot has these files, so deleting it has to search all the others for each.
    oldest = cora.call("GET", "/snapshots")["items"][0]["id"]
    undo = timed_call(cora, "POST", f"/snapshots/{oldest}/restore")["undo_snapshot"]
    timed_call(cora, "DELETE", f"/snapshots/{undo}")
    eventually(lambda: len(stored_files()) < 100, 600)
