#!/usr/bin/env python3
"""Sends the built server its largest requests, and looks at what an erasure leaves on its disk."""
import http.client
import json
import time

from harness import Member, eventually, running, stored_files, timed

MIB = 1 << 20
DAY = 86_400_000
LONGEST_TITLE = "\N{DOG}" * 200


def erase_the_largest_file(cora, pat):
    """The erasure also cuts off a download that's under way."""
    ann = cora.register("Ann Arbuckle", pat)
    audio = (b"Ann reads aloud." * (MIB // 16) for _ in range(1024))
    size = {"Content-Length": str(1024 * MIB)}
    with timed("uploading 1 GiB"):
        file = cora.upload("/recordings", audio, size, title="Ann's day", duration_ms=DAY, heard=ann)

    too_large = {"Content-Length": str(1024 * MIB + 1)}
    path = f"/recordings?title=x&duration_ms=1&heard={ann}"
    assert cora.open("POST", path, None, too_large).status == 413

    download = pat.open("GET", f"/files/{file}/audio")
    assert download.read(16) == b"Ann reads aloud."
    snapshot = cora.call("POST", "/snapshots")["id"]
    assert pat.erase(ann)["files_erased"] == 1
    eventually(lambda: sum(path.stat().st_size for path in stored_files()) < 100 * MIB, 30)
    for secret in [b"Ann reads aloud.", b"Ann's day", b"Ann Arbuckle"]:
        eventually(lambda: not any(secret in path.read_bytes() for path in stored_files()), 30)

    time.sleep(3)
    received = 0
    try:
        while chunk := download.read(MIB):
            received += len(chunk)
    except (ConnectionError, http.client.IncompleteRead):
        pass
    assert received < 100 * MIB, "the download went on"
    return snapshot


def erase_the_most_intricate_files(cora, pat):
    """Many compilations, each with as many passages and parts as there can be."""
    bo, cy = cora.register("Bo", pat), cora.register("Cy", pat)
    start = DAY - 400
    turns = [f"{cy if n % 5 else bo}:{start + n}-{start + n + 1}" for n in range(400)]
    duet = cora.upload("/recordings", b"duet", title=LONGEST_TITLE, duration_ms=DAY, heard=turns)

    def compile_from(passages, audio=b"mix"):
        return cora.upload("/compilations", audio, title=LONGEST_TITLE, passage=passages)

    beats = [f"{duet}:{start + n}-{start + n + 1}" for n in range(400)]
    chopped = compile_from(beats)
    only_cy = compile_from([beat for n, beat in enumerate(beats) if n % 5], b"mix of Cy")
    with timed("uploading 400 compilations of 2,000 parts"):
        for _ in range(400):
            busy = compile_from([f"{chopped}:{n % 80 * 5}-{n % 80 * 5 + 5}" for n in range(400)])

    with timed("refusing one of 800,000 parts"):
        path = "/compilations?title=x" + f"&passage={busy}:0-2000" * 400
        assert cora.open("POST", path, b"mix").status == 422

    # What's kept of these is over the 64 MiB that the store usually allows one change.
    with timed("erasing them"):
        assert pat.erase(bo)["files_erased"] == 402
    report = f"/children/{bo}/erasure?limit=200"
    with timed("reading the largest page of the report"):
        remake = cora.call("GET", report)["items"][-1]["remake"]
    with timed("reading it as the guardian"):
        assert pat.call("GET", report)["items"][-1]["remake"] == {"passages": remake["passages"]}
    assert remake["lost"] == [] and {passage["file"] for passage in remake["passages"]} == {only_cy}
    assert sum(passage["to_ms"] - passage["from_ms"] for passage in remake["passages"]) == 1600


def correct_the_most_intricate_files(cora, pat):
    """Many copies of a compilation with as many parts as there can be, and the most entries."""
    di, ed, flo = (cora.register(name, pat) for name in ["Di", "Ed", "Flo"])
    beats = [f"{2 * n}-{2 * n + 1}" for n in range(400)]
    solo = cora.upload("/recordings", b"solo", title="t", duration_ms=DAY, heard=di)
    passages = [f"{solo}:{beat}" for beat in beats]
    chopped = cora.upload("/compilations", b"chopped", title="t", passage=passages)
    for _ in range(200):
        busy = cora.upload("/compilations", b"busy", title="t", passage=[f"{chopped}:0-400"] * 5)

    crowd = [cora.register("Kid", pat) for _ in range(400)]
    with timed("refusing 400 more children"):
        assert cora.open("POST", f"/files/{solo}/corrections", {"add": crowd}).status == 422
    with timed("correcting them with 400 entries"):
        add, remove = ([f"{child}:{beat}" for beat in beats[::2]] for child in (ed, di))
        assert len(cora.correct(solo, add=add, remove=remove)["changed"]) == 202
    assert len(cora.call("GET", f"/files/{busy}")["heard"]) == 2000

    pat.erase(flo)
    with timed("erasing them by a correction of one copy"):
        reply = cora.correct(busy, add=[flo], remove=[di, ed])
    assert reply["changed"] == [] and len(reply["erased"]) == 202


def bring_back_the_most_intricate_recording(cora, pat):
    """A deleted recording with the most notes, and many compilations of it with the most parts."""
    gil, hal = cora.register("Gil", pat), cora.register("Hal", pat)
    beats = [f"{2 * n}-{2 * n + 1}" for n in range(400)]
    notes = [f"{gil}:{beat}" for beat in beats]

    def record(heard):
        query = "".join(f"&heard={note}" for note in heard)
        reply = cora.open("POST", f"/recordings?title=t&duration_ms={DAY}{query}", b"returning")
        return reply.status, json.load(reply)

    solo = record(notes)[1]["id"]
    passages = [f"{solo}:{beat}" for beat in beats]
    chopped = cora.upload("/compilations", b"beats", title="t", passage=passages)
    for _ in range(200):
        cora.upload("/compilations", b"more beats", title="t", passage=[f"{chopped}:0-400"] * 5)
    rest = cora.upload("/excerpts", b"rest", title="t", passage=f"{solo}:800-{DAY}")
    cora.call("DELETE", f"/files/{solo}")
    cora.correct(rest, add=[f"{hal}:0-1"])

    with timed("refusing it for the last of them"):
        status, refusal = record(notes)
    assert (status, refusal["file"]) == (409, rest)
    cora.call("DELETE", f"/files/{rest}")
    with timed("taking it back"):
        assert record(reversed(notes))[0] == 201


def wait_for_the_most_guardians(cora):
    """A compilation of 2,000 children, each with 20 guardians, who all have the longest names."""
    guardians = [Member("/join", f"{n:064}") for n in range(20)]
    children = [cora.register(LONGEST_TITLE, *guardians) for _ in range(2000)]
    choirs = [
        cora.upload("/recordings", f"choir {n}", title="t", duration_ms=9, heard=children[n::5])
        for n in range(5)
    ]
    passages = [f"{choir}:0-9" for choir in choirs]
    path = "/files/" + cora.upload("/compilations", b"choirs", title="t", passage=passages)

    awaited = [{"id": guardian.id, "name": f"{n:064}"} for n, guardian in enumerate(guardians)]
    expected = [{"child": id, "name": LONGEST_TITLE, "guardians": awaited} for id in children]
    with timed("listing 40,000 guardians"):
        assert cora.call("GET", path)["waiting_for"] == expected
    with timed("listing them in a refusal"):
        refusal = guardians[0].open("GET", f"{path}/audio")
        assert refusal.status == 403 and json.load(refusal)["waiting_for"] == expected


with running():
    cora, pat = Member("/login", "cora"), Member("/join", "pat")
    snapshot = erase_the_largest_file(cora, pat)
    erase_the_most_intricate_files(cora, pat)
    correct_the_most_intricate_files(cora, pat)
    bring_back_the_most_intricate_recording(cora, pat)
    wait_for_the_most_guardians(cora)

with running() as server:
    restored = cora.call("POST", f"/snapshots/{snapshot}/restore")
    assert (restored["files"], restored["left_out_as_erased"]) == (0, 1)
    server.terminate()
    assert server.wait(30) == 0
