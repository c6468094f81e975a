#!/usr/bin/env python3
"""Fills the built server with clips of one recording, and times corrections that reach them all.

It takes some minutes. Run it in an empty folder, with PROGRAM and PORT set.
"""
import sys
from concurrent.futures import ThreadPoolExecutor
from pathlib import Path

sys.path.insert(0, str(Path(__file__).resolve().parent.parent / "test"))
from harness import Member, eventually, is_on_disk, print_peak_memory, running, stored_files, timed

FILES = 50_000


def time_correction(what, file, **entries):
    """Previews a correction, makes it and repeats it, and returns the reply to all three."""
    key = {"Idempotency-Key": what.replace(" ", "-")}
    with timed(f"previewing {what}"):
        reply = cora.call("POST", f"/files/{file}/corrections/preview", entries)
    with timed(what):
        assert cora.correct(file, key, **entries) == reply
    assert cora.correct(file, key, **entries) == reply
    return reply


with running() as server:
    cora, pat = Member("/login", "cora"), Member("/join", "pat")
    ann, bo, cy = (cora.register(name, pat) for name in ["Ann", "Bo", "Cy"])
    crowd = [cora.register("Kid", pat) for _ in range(80)]
    pat.erase(cy)
    solo = cora.upload("/recordings", b"solo", title="t", duration_ms=1000, heard=ann)

    def cut(number):
        audio = f"clip {number // 2}"  # So each has a copy.
        return cora.upload("/excerpts", audio, title="Ann and Cy", passage=f"{solo}:0-1000")

    with timed(f"uploading {FILES} files"), ThreadPoolExecutor(16) as pool:
        files = [solo] + sorted(pool.map(cut, range(FILES - 1)))
    cora.call("POST", "/snapshots")
    all_changed = {"changed": files, "erased": []}

    assert time_correction("adding a child", solo, add=[f"{bo}:0-1"]) == all_changed
    assert time_correction("adding 80 children", solo, add=crowd) == all_changed
    assert time_correction("removing them", files[-1], remove=crowd) == all_changed
    stretches = [f"{bo}:{2 * n}-{2 * n + 1}" for n in range(400)]
    assert time_correction("adding 400 stretches", solo, add=stretches) == all_changed
    print_peak_memory(server)

with running():
    assert len(cora.call("GET", f"/files/{files[-1]}")["heard"]) == 401
    assert time_correction("removing those", files[-1], remove=[bo]) == all_changed
    all_erased = {"changed": [], "erased": files}
    assert time_correction("adding an erased child", solo, add=[cy]) == all_erased
    assert pat.call("GET", f"/children/{cy}/erasure")["files_erased"] == FILES
    eventually(lambda: len(stored_files()) < 100, 600)
    assert not is_on_disk(b"Ann and Cy")

with running():
    def record(_):
        return cora.upload("/recordings", b"same", title="t", duration_ms=1000, heard=ann)

    with ThreadPoolExecutor(16) as pool:
        copies = sorted(pool.map(record, range(FILES)))
    reply = time_correction("adding 400 stretches to every copy", copies[0], add=stretches)
    assert reply == {"changed": copies, "erased": []}
