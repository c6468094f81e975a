# Notes

## Open questions about the spec
- **Should a shorter copy stop a correction that's past its end?** It still does. Say that R is
  noted as 20000 ms, R2 as 20010 ms, and a child is added to just R2's last 10 ms, or to a clip of
  them. That gets 409 `other_children` naming R, since an erasure would take R2 and leave its bytes
  in R, against rule 2. Adding the child to a moment of R too gets past it.
- **Should a deleted recording be refused if it comes back without a child who was erased from its
  clips?** It isn't, once no kept file plays those moments, as was decided below. But the service now
  keeps its hash, so it could tell.

## Rules that must always hold
1. Once I've asked for my child's erasure, no file in which my child is heard is kept, in the
   collection or in any snapshot, and its bytes leave the disk. No crash or power cut, before or
   after, leaves them there once the service has started again.
2. What was erased stays erased. No other file has its bytes, no restore brings it back, and nor does
   a later upload that notes the child, is cut from an erased file, or has the same bytes as one.
3. Another family's erasure never takes a file in which their child isn't heard, however many
   excerpts and compilations lie between it and the first recording.
4. A passage that's listed for remaking a compilation never has an erased child in it.
5. A recording of several children is shared only while every one of their guardians consents, and
   a family never hears a file that none of its children is in.
6. Only I can give my consent, and only a child's guardian can have the child erased.
7. A restore brings back every file of its snapshot that wasn't erased, and loses nothing.
8. No reply tells my family who the other children are, or anything of a file that none of my
   children is in. That leaves out what a volunteer writes in a title, and the shared audio itself.
9. A file in the collection or in a snapshot never loses its audio to a start, even if the power
   goes during it.
10. Each moment of a recording has the same children in every kept file that plays it, by whichever
    copy, and a correction changes no moment but those it names. No restore undoes one.
11. Once a correction shows that my erased child is in a file, that file is gone for good. A
    correction erases no other file.
12. A file is never shared on a consent that was given before one of its children was added to it.
13. Who is heard in a file changes only by a coordinator's correction. Its audio, title, length and
    passages never change.
14. A file never lists me as someone it's waiting for if I've already consented to it, or if it
    doesn't need my consent.
15. A file that lists anyone as waited for isn't shareable.
16. If a kept file notes my child at a moment of a recording, their erasure leaves no file that plays
    that moment, whichever copy it was cut from.
17. A remake never calls a passage lost while the collection has it, by any copy of its recording.
18. Files with the same bytes have the same children, and the same at each time as far as both last.
19. A request that's refused for its query changes nothing.

README.md gives the limits of rules 10 and 16 to 18, under Copies.

## Other rules
- A consent is to one file, and covers all of that guardian's children in it. It doesn't carry over
  to an excerpt or a compilation, which needs its own if several children are heard.
- A consent ends when its file leaves the collection, or its giver is no longer a guardian of any
  child in it. All of a file's consents end when a correction gives it a child that it didn't have.
  A restore never brings one back, and never changes children, guardians or roles.
- A download is cut off within about a second once its listener may no longer hear the file, as
  after an erasure, a correction, a consent's withdrawal or a volunteer's dismissal.
- An upload that's still arriving when one of its children is erased is stopped within about a
  second, with 409 `child_erased`, and what had arrived is deleted. That goes by the corrected
  notes, even if its sources have gone meanwhile.
- Of a file in which its child is heard, a family may learn the id, kind, title, date, length and
  size, how many children are in it, when its own are heard, whether everyone has consented, and
  that it has left the collection. It may also learn its passages from other such files, that a
  correction has ended its consent, and which of its own children's guardians haven't consented,
  with their account names. It isn't told who the other children are, or who else hasn't consented.
  Another family's child or file gets 404.
- An erasure also removes the child's name and the erased files' titles. It keeps the child's id and
  guardians, and each erased file's id, kind, date, passages, who was heard when and the hash of its
  audio. An upload with that hash gets 409 `audio_erased`.
- Erased audio is deleted from the disk just after the reply. If an erasure gets a 5xx, it may have
  been done, and asking again finishes it.
- An erasure's report is worked out afresh each time, so a later erasure, deletion or correction
  changes what it says can be remade.
- A correction's `CHILD` with no times means the whole of the named file. So in a copy that's said
  to be longer, it stops where the named file does.
- A file that gains several erased children joins each one's report. One that was already erased
  joins no more reports, and isn't in a correction's reply.
- A correction that erases files is finished like an erasure, by asking again after a 5xx. Without
  an idempotency key, that may get 404 because the file has gone.
- A correction joins up the stretches of each child whose times it changes in a file, and leaves the
  other children's as they were. Each stretch is a part, in a recording too.
- A correction's `other_children` names one of two copies that would come to differ. If it would
  have left one of them as it was, it's that one. Two that already differed on who is heard don't
  stop it for that, and nor do two that already differed on when, or already had erased bytes.
- An upload's `other_children` names a file with the same bytes if one disagrees, and otherwise the
  oldest that plays one of its moments with other children.
- `lost` names the first copy of a recording that the service knows of. Its times may run past the
  length that was noted for that copy.
- On a route that takes no query, `unknown_key` comes after a 401 or a coordinators' route's 403, and
  before a 404 or a bad body. A `?` with no key after it is no query. The routes that README.md doesn't
  name for this ignore a key that they don't take.
- A repeat of an upload under its idempotency key gets the first reply, even after an erasure, and
  stores nothing.
- A recording always notes at least one child. A passage has to name a file of the collection.
- A deleted file's audio goes for good once no snapshot has it. What was made from it stays.
  A recording's hash and its first copy's id are kept for good.
- Each start deletes all audio that no saved file has, whole or partial, before it answers any
  request, and logs how many files that was. A file that's only in a snapshot is a saved file. Any
  file directly in `DATA/blobs` counts as audio, unless its name begins with a hyphen. If more of
  them are left than there are saved files, as after a disk error, the start fails.
- After a disk error or a 500 in an upload, its audio may stay until the next start, even through an
  erasure. The log then asks for a restart, unless the request was stopped partway.
- A start that can't open the records deletes nothing. Records that are merely older than the audio
  do open, and the newer audio is deleted. So do records that were cut short after a crash.
- If the data folder has audio but no records, the service refuses to start and says why, until the
  records are put back or the audio is removed. Records without a single account count as none.
- A coordinator can't change their own role, so there's always one. Accounts aren't deleted.
- The limits: a file has up to 1 GiB, lasts up to a day, and names up to 400 notes or passages,
  which may trace to 2,000 parts. A title or a name has up to 200 characters, and a child has 1 to
  20 guardians. The service keeps up to 50,000 files and 200 snapshots. A restore takes a snapshot,
  so it needs room for one.

The owner has decided these:
- A recording is "shared" with everyone but the coordinators and the volunteer who uploaded it. So a
  child's own guardian, and other volunteers, hear a file of several children only once every
  guardian of every child in it has consented. A guardian therefore consents from the title and the
  date, without hearing it first.
- A recording of several children goes whole when one of them is erased. The service doesn't edit
  audio. Excerpts of it that hold only the other children stay.
- One guardian may erase a child who has two, alone. Staff can't do it for them.
- An erased child can't be recorded again under the same id, so that a late upload of an old session
  is refused. If the family returns, a coordinator registers the child anew.
- A "backup" is a snapshot that the service itself keeps. An erasure can't reach a copy of the data
  folder that an operator made, or a file that someone has already downloaded.
- A coordinator is trusted to name guardians alone. So one who names themselves as a child's only
  guardian can then consent or erase, and the real guardians aren't told.
- Erased audio is recognized only by its very bytes, and only if the service held it at the erasure.
  So a copy that was trimmed or encoded again gets in as another child's. So does a file that had
  been deleted for good before the erasure, or was erased before the service kept hashes.
- An erasure doesn't change the title of a file that stays, even if it names the erased child.
- A remake may list more passages than one upload takes. It's then compiled in parts, which are
  compiled in turn.
- Staff get all the harmless passages, and a guardian gets only those in their own children's files.
- Of the excerpts and compilations that have copies, only the named file's are corrected with it.
  So two pairs of copies can block a correction from both sides, even for an erased child. A
  coordinator deletes a copy first, and the snapshots that have it.
- A family's `waiting_for` has only its own children's entries, so it may be empty.
- A consent lasts while its giver is a guardian of any child in the file, and covers all their
  children in it.
- Records that are cut short after a crash can't be told from older ones.
- Names that look alike may join.
- A very large correction may meet the limits that README.md gives, and has to be split up or sent
  at a quiet time.
