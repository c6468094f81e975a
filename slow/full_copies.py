#!/usr/bin/env python3
"""Fills the built server with clips of one recording, and times that recording's return.

It takes some minutes. Run it in an empty folder, with PROGRAM and PORT set.
"""
import json
import sys
from concurrent.futures import ThreadPoolExecutor
from pathlib import Path

sys.path.insert(0, str(Path(__file__).resolve().parent.parent / "test"))
from harness import Member, print_peak_memory, running, timed

FILES = 50_000

with running() as server:
    cora = Member("/login", "cora")
    children = [cora.register("Kid", cora) for _ in range(400)]
    notes = [f"{child}:{2 * n}-{2 * n + 1}" for n, child in enumerate(children)]
    path = "/recordings?title=t&duration_ms=1000" + "".join(f"&heard={note}" for note in notes)
    choir = cora.call("POST", path, b"choir")["id"]

    def cut(number):
        return cora.upload("/excerpts", f"clip {number}", title="t", passage=f"{choir}:0-800")

    with timed(f"uploading {FILES} files"), ThreadPoolExecutor(16) as pool:
        list(pool.map(cut, range(FILES - 2)))
    last = cora.upload("/excerpts", b"last", title="t", passage=f"{choir}:800-1000")
    cora.call("DELETE", f"/files/{choir}")
    cora.correct(last, add=children[:1])

    with timed("refusing the recording for the last of them"):
        refusal = cora.open("POST", path, b"choir")
    assert refusal.status == 409 and json.load(refusal)["file"] == last
    cora.call("DELETE", f"/files/{last}")
    with timed("taking it back"):
        cora.call("POST", path, b"choir")
    with timed("taking another copy"):
        cora.call("POST", path, b"choir")
    print_peak_memory(server)
