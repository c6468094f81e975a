# Reviews

## 2027-01-07, of 46d573f

All of this was tried on the built server, and found one bug:
- 8,400 random steps against a separate model, comparing who is heard when, who may listen,
  `waiting_for`, previews, reports and remakes, through restores and kills. No two of its files had
  the same bytes, so copies were tried by hand.
- Odd queries, titles, names, media types and cursors, a stranger, and reused idempotency keys.
- Uploads that stall or are cut short, uploads racing an erasure and a kill, and two coordinators
  dismissing each other.
- Stored audio that's cut short, missing, replaced or reached through a link.
- Nearly 50,000 files of 400 notes each, with another caller writing. Erasing them took 13 s.

Below, Ann's guardian is pat and Bo's is quinn.

### Bug: a correction made on a clip misses the recording's second copy, and so does the erasure

Input:
1. Upload R, a recording of 20000 ms, with Ann at 0-10000 and Bo at 10000-20000.
2. Upload the same bytes with the same notes again, as R2, as a retry without a key would.
3. Upload E, an excerpt of R:12000-18000, and X, an excerpt of R2:11000-19000, each with its own bytes.
4. On E, add Ann:1000-2000, which is 13000-14000 of the recording.
5. pat has Ann erased, and quinn asks for X's audio.

**Right answer:** step 4 either reaches R2 and X, so that step 5 erases X, or is refused and names
R2. Rule 10 in NOTES.md gives each moment the same children in every kept file that plays it, and
README.md says that the service knows shared moments from passages and identical bytes. X plays all
of E, and R and R2 are both kept. A preview of the same correction on R does list R, R2, E and X.

**What it did:** step 4 got 200, with `changed` R and E. R then had Ann at 13000-14000, and R2
didn't. X stayed shareable, and quinn heard it without pat's consent. The erasure took R, R2 and E,
and **quinn still got 200 for X's audio, with Ann in it,** also after a restart. No reply warned of it.
If Ann is erased before step 4, the correction erases only E, and X stays too.

NOTES.md does say that only the named file's copies are corrected with it. But what the owner decided
there is that a correction may be refused, and this one is accepted.

### For the owner to decide

Each of these was seen, and follows the rules as they're written.

1. **Deleting a copy hides its clips from corrections.** Upload a recording of Bo twice, as R and R2,
   cut X from R2:0-5000, and delete R2, which no snapshot has. Adding Ann:0-5000 to R changes only R,
   and quinn still hears X after Ann's erasure. The agreed way to unblock a correction is to delete a
   copy, which left such a clip too. Should a correction still reach a deleted copy's clips?
2. **A second upload can bring back times that were corrected.** On the bug's R, add
   Ann:13000-14000. R's bytes with the old notes still get 201, since the children are the same, even
   if that upload was under way during the correction. A clip of the copy's 12000-18000 then outlasts
   Ann's erasure. Should copies have to agree on times too?
3. **A consent comes to cover a child whom it wasn't given for.** pat consents to a file of Ann and Bo,
   as Ann's guardian. Make pat Bo's only guardian, and it's shared at once, as the ticket's case 4
   asks. The consent lasts even if pat then stops being Ann's guardian. See the second open question
   in NOTES.md.
4. **A family can be refused with nobody to wait for.** Once pat has consented to that file and quinn
   hasn't, pat gets 403 `consent_needed` with an empty `waiting_for`. See the first open question.

Two gaps that the owner has already decided are as NOTES.md says. Audio that was deleted for good
before an erasure gets in again as another child's, and a guardian whose only child is erased gets
an empty remake.

## 2027-01-07, of 04f84b3

This looked where the review above didn't. The code is the same, so that review's bug is still open.
All of this was tried on the built server, and found one more bug:
- Remakes whose source was uploaded twice, or deleted and uploaded again, as staff and as a family.
- A report of 300 compilations with nearly 2,000 parts each, read page by page, and a family's cursors.
- Records that are cut short, zeroed, altered or missing, after a kill and after a clean stop.
- The first release's data, upgraded, erased and restored, with a search of the disk, and then going
  back to that release.
- Repeated and encoded query keys, misspelled and doubled fields in a correction, look-alike names,
  `HEAD`, `Range`, and multipart, gzipped and chunked uploads. 1 GiB in small packets, over 3.5 minutes.
- A retry while the first upload stalls, a repeat of an erased upload, and a download that stalls
  through an erasure.

### Bug: a remake calls a passage `lost` while the collection has its very bytes

Input:
1. Upload R, a recording of Bo of 10000 ms.
2. Upload the same bytes with the same notes again, as R2, as a retry without a key would.
3. Upload T, a recording of Ann of 5000 ms, and K, a compilation of T:0-5000 and R2:0-4000.
4. A coordinator deletes the duplicate, R2.
5. pat has Ann erased, and a coordinator reads the report.

**Right answer:** K's `remake` has the passage R:0-4000, and nothing in `lost`. SPEC.md has an erasure
list the harmless passages from which a compilation can be remade. README.md says that they're listed
even if they survive only in some other file, that `lost` is for what the collection no longer holds,
and that the service knows shared moments from identical bytes.

**What it did:** `passages` was empty and `lost` had R2:0-4000, also after a restart. R2 gets 404, and
nothing in the report points to R, whose audio is those very bytes. So staff are told that Bo's part of
the keepsake is gone when it isn't. The same happens if the only copy is deleted and then uploaded
again. If Bo is pat's child too, pat gets an empty remake, with no `lost` to warn of it. Deleting R
in step 4 instead gives the right answer.

### For the owner to decide

Each of these was seen.

1. **Records that are cut short after a crash cost the audio too.** Upload 11 recordings, kill the
   server, and cut the `DATA/state.*` file in use to half of what was written, as a broken copy might.
   The server starts, and **deletes all 11 audio files for good,** with two lines in the log. After a
   clean stop, the same cut is refused and nothing is deleted. README.md says that a start on damaged
   records deletes nothing, but also that older records can't be told from a power cut. Should a start
   that finds several whole recordings with no record stop and ask? If not, README.md promises too much.
2. **A mistaken preview is a real correction.** `POST /files/:id/corrections?preview=true` ignores the
   query, and with an erased child in `add` it erased the file for good. README.md does give the
   preview its own path. Should a correction refuse a query key that it doesn't take, as an upload does?
3. **A stranger can join under a name that looks like a guardian's.** `Pat` is refused once pat has
   joined, but `pat` with a Cyrillic "a" gets in. `GET /members` shows only the id, name and role, so a
   coordinator could name the wrong one, who could then hear or erase the child. Should look-alike
   names be refused, or should coordinators be told to get the id from the family?
