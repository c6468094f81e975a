# Notes

There are no open questions about the spec.

## Rules that must always hold
1. Once I've asked for my child's erasure, no file in which my child is heard is kept, in the
   collection or in any snapshot, and its bytes leave the disk. No crash or power cut, before or
   after, leaves them there once the service has started again.
2. What was erased stays erased. No other file has its bytes, no restore brings it back, and nor does
   a later upload that notes the child, is cut from an erased file, or has the same bytes as one.
3. Another family's erasure never takes a file in which their child isn't heard, however many
   excerpts and compilations lie between it and the first recording.
4. A remake never lists a passage that has an erased child in it, and never calls a passage lost
   while the collection has it, by any copy of its recording.
5. A recording of several children is shared only while every one of their guardians consents, and
   never on a consent that was given before one of its children was added to it. A family never
   hears a file that none of its children is in.
6. Only I can give my consent, and only a child's guardian can have the child erased.
7. A restore brings back every file of its snapshot that wasn't erased, and loses nothing.
8. No reply tells my family who the other children are, or anything of a file that none of my
   children is in. That leaves out what a volunteer writes in a title, and the shared audio itself.
9. A file in the collection or in a snapshot never loses its audio to a start, even if the power
   goes during it.
10. The kept files agree on who is heard. Each moment of a recording has the same children in every
    file that plays it, by whichever copy. Files with the same bytes have the same children, and the
    same at each time as far as both last. So if a kept file notes my child at a moment, their
    erasure leaves no file that plays that moment.
11. Who is heard in a file changes only by a coordinator's correction, which changes no moment but
    those it names, and which no restore undoes. A file's audio, title, length and passages never
    change.
12. Once a correction shows that my erased child is in a file, that file is gone for good. A
    correction erases no other file.
13. A file never waits for me if I've already consented to it, or if it doesn't need my consent. A
    file that waits for anyone isn't shareable.
14. A request that's refused for its query changes nothing.

README.md gives the limits of rules 4 and 10, under "Limits on copies" and "Old data".

## Other rules

### Consent and privacy
- A consent is to one file, and covers all of that guardian's children in it. An excerpt or a
  compilation needs its own. It lasts until it's withdrawn, the file leaves the collection or gains
  a child, or its giver is no longer a guardian of any child in the file.
- A guardian consents from a file's title and date, since they can't hear it until everyone has.
- A download is cut off within about a second once its listener may no longer hear the file, as
  after an erasure, a correction, a consent's withdrawal or a volunteer's dismissal.
- Of a file in which its child is heard, a family may learn the id, kind, title, date, length and
  size, how many children are in it, when its own are heard, whether everyone has consented, and
  that it has left the collection. It may also learn its passages from other such files, that a
  correction has ended its consent, and which of its own children's guardians haven't consented,
  with their account names. It isn't told who the other children are, or who else hasn't consented.
  Another family's child or file gets 404.
- A coordinator is trusted to name guardians alone. So one who names themselves as a child's only
  guardian can then consent or erase, and the real guardians aren't told.
- A coordinator can't change their own role, so there's always one. Accounts aren't deleted.

### Uploads and other requests
- A recording always notes at least one child. A passage has to name a file of the collection.
- An upload that's still arriving when one of its children is erased is stopped within about a
  second, with 409 `child_erased`. That goes by the corrected notes, even if its sources have gone
  meanwhile.
- An upload's `other_children` names a file with the same bytes if one disagrees, and otherwise the
  oldest that plays one of its moments with other children.
- A repeat of an upload under its idempotency key gets the first reply, even after an erasure, and
  stores nothing.
- A deleted file's audio goes for good once no snapshot has it. What was made from it stays.
  A recording's hash and its first copy's id are kept for good.
- A restore never changes children, guardians or roles.
- On a route that takes no query, `unknown_key` comes after a 401 or a coordinators' route's 403, and
  before a 404 or a bad body. A `?` with no key after it is no query.

### Erasures
- One guardian may erase a child who has two, alone.
- A recording of several children goes whole when one of them is erased, since the service doesn't
  edit audio. The title of a file that stays isn't changed, even if it names the erased child.
- An erasure keeps the child's id and guardians, and each erased file's id, kind, date, passages, who
  was heard when and the hash of its audio. An upload with that hash gets 409 `audio_erased`.
- An erased child can't be recorded again under the same id, so that a late upload of an old session
  is refused. If the family returns, a coordinator registers the child anew.
- An erasure that gets a 5xx may have been done, and asking again finishes it. So it is with a
  correction that erases files, but without an idempotency key its repeat may get 404, because the
  file has gone.
- An erasure's report is worked out afresh each time, so a later erasure, deletion or correction
  changes what it says can be remade.
- A remake may list more passages than one upload takes. It's then compiled in parts, which are
  compiled in turn.
- `lost` names the first copy of a recording that the service knows of. Its times may run past the
  length that was noted for that copy.

### Corrections
- A correction's `CHILD` with no times means the whole of the named file. So in a copy that's said
  to be longer, it stops where the named file does.
- Of the excerpts and compilations that have copies, only the named file's are corrected with it.
- A file that gains several erased children joins each one's report. One that was already erased
  joins no more reports, and isn't in a correction's reply.
- A correction joins up the stretches of each child whose times it changes in a file, and leaves the
  other children's as they were. Each stretch is a part, in a recording too.
- A correction's `other_children` names one of two copies that would come to disagree. If it would
  have left one of them as it was, it's that one. Two that already disagreed on who is heard don't
  stop it for that, and nor do two that already disagreed on when, or already had erased bytes.

### Starting
- A start deletes unrecorded audio whether it's whole or partial, and logs how many files that was.
  Any file directly in `DATA/blobs` counts as audio, unless its name begins with a hyphen.
- Records without a single account count as missing.
- When a failed upload may have left audio on the disk, the log asks for a restart, unless the
  request was stopped partway.
