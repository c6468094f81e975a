#!/usr/bin/env python3
"""Takes away a guardian who has consented to every file of a full library, each with 400 notes.

It takes some minutes. Run it in an empty folder, with PROGRAM and PORT set.
"""
import sys
from concurrent.futures import ThreadPoolExecutor
from pathlib import Path

sys.path.insert(0, str(Path(__file__).resolve().parent.parent / "test"))
from harness import Member, running, timed

FILES = 50_000

with running():
    cora, pat, pam = Member("/login", "cora"), Member("/join", "pat"), Member("/join", "pam")
    ann, bo = cora.register("Ann", pat), cora.register("Bo", pat)
    heard = [f"{ann}:{n}-{n + 1}" for n in range(399)] + [bo]

    def record(number):
        audio = f"audio {number}"
        file = cora.upload("/recordings", audio, title="t", duration_ms=400, heard=heard)
        pat.call("PUT", f"/files/{file}/consent")
        return file

    with timed(f"uploading and consenting to {FILES} files"), ThreadPoolExecutor(16) as pool:
        *_, last = pool.map(record, range(FILES))

    with timed("keeping every consent"):
        cora.set_guardians(ann, pam)
    assert pat.call("GET", f"/files/{last}")["you_consent"]

    with timed("ending every consent"):
        cora.set_guardians(bo, pam)
    cora.set_guardians(bo, pat)
    assert not pat.call("GET", f"/files/{last}")["you_consent"]
