#!/usr/bin/env python3
"""Starts the built server on old data, which kept a recording's copies apart.

That data is upgrade.tar.gz. `upgrade.py fill` made it, with PROGRAM set to a build of c67c287.
"""
import json
import sys
import tarfile
from pathlib import Path

from harness import Member, running

ARCHIVE = Path(__file__).resolve().with_suffix(".tar.gz")


def fill():
    cora, pat, quinn = Member("/login", "cora"), Member("/join", "pat"), Member("/join", "quinn")
    ann, bo = cora.register("Ann", pat), cora.register("Bo", quinn)
    cy, di = cora.register("Cy", quinn), cora.register("Di", quinn)

    def record(title, audio, *heard):
        return cora.upload("/recordings", audio, title=title, duration_ms=20000, heard=heard)

    def cut(title, passage):
        return cora.upload("/excerpts", title, title=title, passage=passage)

    r, r2 = (record(title, "duet", f"{ann}:0-10000", f"{bo}:10000-20000") for title in ["R", "R2"])
    cut("E", f"{r}:12000-18000")
    cut("X", f"{r2}:11000-19000")

    # An erased keepsake has a passage of a second copy.
    record("S", "solo", cy)
    passages = [record("T", "T", di) + ":0-5000", record("S2", "solo", cy) + ":0-4000"]
    cora.upload("/compilations", "K", title="K", passage=passages)
    quinn.erase(di)

    # These copies disagree on when Cy is heard.
    w = record("W", "song", bo, f"{cy}:0-1000")
    record("W2", "song", bo, f"{cy}:0-2000")
    cut("Y", f"{w}:1000-3000")
    Path("details").write_text(details(cora))


def details(cora):
    files = cora.call("GET", "/files")["items"]
    return "\n".join(cora.open("GET", f"/files/{file['id']}").read().decode() for file in files)


def anonymous(entry):
    entry.uid, entry.gid, entry.uname, entry.gname = 0, 0, "", ""
    return entry


if sys.argv[1:] == ["fill"]:
    with running():
        fill()
    with tarfile.open(ARCHIVE, "w:gz") as archive:
        for name in ["data", "details"]:
            archive.add(name, filter=anonymous)
    sys.exit()

with tarfile.open(ARCHIVE) as archive:
    archive.extractall()

with running():
    cora, pat, quinn = (Member("/login", name) for name in ["cora", "pat", "quinn"])
    assert details(cora) == Path("details").read_text()
    files = {file["title"]: file["id"] for file in cora.call("GET", "/files")["items"]}
    ann, bo, cy, di = (child["id"] for child in cora.call("GET", "/children")["items"])
    log = Path("server.log").read_text()
    assert [title for title, id in files.items() if id in log] == ["W", "W2"]
    cora.call("DELETE", f"/files/{files['S2']}")


def rival_of_clip(title, span):
    reply = cora.open("POST", f"/excerpts?title=Z&passage={files[title]}:{span}", "Z")
    assert reply.status == 409
    return json.load(reply)["file"]


def remake():
    return cora.call("GET", f"/children/{di}/erasure")["items"][1]["remake"]


with running():
    all_four = [files[title] for title in ["R", "R2", "E", "X"]]
    assert cora.correct(files["E"], add=[f"{ann}:1000-2000"]) == {"changed": all_four, "erased": []}
    heard = cora.call("GET", f"/files/{files['X']}")["heard"]
    assert {"child": ann, "from_ms": 2000, "to_ms": 3000} in heard
    assert quinn.open("GET", f"/files/{files['X']}/audio").status == 403
    report = pat.erase(ann)
    assert [file["id"] for file in report["items"]] == all_four

    # A recording is still known by its bytes once the old data's copies have all gone.
    assert remake() == {"passages": [{"file": files["S"], "from_ms": 0, "to_ms": 4000}], "lost": []}
    cora.call("DELETE", f"/files/{files['S']}")
    again = cora.upload("/recordings", "solo", title="S3", duration_ms=20000, heard=cy)
    assert remake() == {"passages": [{"file": again, "from_ms": 0, "to_ms": 4000}], "lost": []}

    # Nothing more is cut from a moment that the kept files disagree on, even once a copy has gone.
    assert rival_of_clip("W", "0-1001") == files["W2"]
    cora.upload("/excerpts", "agreed", title="agreed", passage=f"{files['W']}:0-1000")
    cora.call("DELETE", f"/files/{files['W']}")
    assert rival_of_clip("W2", "1999-3000") == files["Y"]
    mended = cora.correct(files["W2"], add=[f"{cy}:0-2000"])
    assert mended == {"changed": [files["Y"]], "erased": []}
    cora.upload("/excerpts", "Z", title="Z", passage=f"{files['W2']}:1999-3000")
