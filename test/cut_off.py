#!/usr/bin/env python3
"""Checks that the built server cuts off a transfer that's under way once it's no longer allowed."""
import http.client
import time

from harness import Member, connect, eventually, is_on_disk, running

MIB = 1 << 20
AUDIO_BYTES = 48 * MIB  # That's far more than the sockets' buffers hold.


def send_half(path):
    """The uploader sends half of the audio, and then goes quiet."""
    upload = connect()
    headers = cora.headers | {"Content-Length": str(16 * MIB)}
    upload.request("POST", path, b"Cy reads" * MIB, headers)
    eventually(lambda: is_on_disk(b"Cy reads"), 30)
    return upload


def stop_by_erasure(upload, child):
    pat.erase(child)
    eventually(lambda: not is_on_disk(b"Cy reads"), 10)
    assert upload.getresponse().status == 409


def erase_during_an_upload():
    cy = cora.register("Cy", pat)
    stop_by_erasure(send_half(f"/recordings?title=t&duration_ms=9&heard={cy}"), cy)


def correct_and_erase_during_an_upload():
    bo, cy = cora.register("Bo", quinn), cora.register("Cy", pat)
    source = cora.upload("/recordings", b"Bo reads", title="t", duration_ms=9, heard=bo)
    upload = send_half(f"/excerpts?title=t&passage={source}:0-9")
    cora.correct(source, add=[cy])
    stop_by_erasure(upload, cy)


class Download:
    """A download of a recording of Pat's child and Quinn's, whose listener has paused."""

    def __init__(self, listener):
        self.ann, self.bo = cora.register("Ann", pat), cora.register("Bo", quinn)
        audio = self.ann.encode().ljust(AUDIO_BYTES)
        heard = [self.ann, self.bo]
        self.id = cora.upload("/recordings", audio, title="t", duration_ms=9, heard=heard)
        self.file = f"/files/{self.id}"
        for guardian in pat, quinn:
            guardian.call("PUT", f"{self.file}/consent")
        self.response = listener.open("GET", f"{self.file}/audio")
        assert self.response.status == 200

    def finishes(self):
        try:
            return len(self.response.read()) == AUDIO_BYTES
        except (ConnectionError, http.client.IncompleteRead):
            return False


def set_role(member, role):
    cora.call("PUT", f"/members/{member.id}/role", {"role": role})


def end_permission_during_downloads():
    val = Member("/join", "val")
    set_role(val, "volunteer")
    endings = {
        "a withdrawal": (pat, lambda it: quinn.call("DELETE", f"{it.file}/consent")),
        "a new guardian": (pat, lambda it: cora.set_guardians(it.bo, quinn, cora)),
        "the end of the guardianship": (pat, lambda it: cora.set_guardians(it.ann, quinn)),
        "a deletion": (pat, lambda it: cora.call("DELETE", it.file)),
        "a missed child": (pat, lambda it: cora.correct(it.id, add=[cora.register("Di", val)])),
        "a wrong child": (pat, lambda it: cora.correct(it.id, remove=[it.ann])),
        "an erasure": (pat, lambda it: quinn.erase(it.bo)),
        "a volunteer's dismissal": (val, lambda it: set_role(val, "family")),
    }
    downloads = {name: Download(listener) for name, (listener, _) in endings.items()}
    untouched, keepers = Download(pat), Download(cora)
    for name, (_, end) in endings.items():
        end(downloads[name])
    quinn.call("DELETE", f"{keepers.file}/consent")  # A coordinator needs none.

    time.sleep(4)
    for name, download in downloads.items():
        assert not download.finishes(), f"a download went on after {name}"
    assert untouched.finishes() and keepers.finishes()


with running():
    cora, pat, quinn = Member("/login", "cora"), Member("/join", "pat"), Member("/join", "quinn")
    erase_during_an_upload()
    correct_and_erase_during_an_upload()
    end_permission_during_downloads()
