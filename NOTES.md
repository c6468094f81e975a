# Notes

## Open questions about the spec
- **Who is a recording "shared" with?** Taken to mean everyone but the coordinators and the
  volunteer who uploaded it. So a child's own guardian, and other volunteers, hear a file of several
  children only once every guardian of every child in it has consented. A guardian therefore
  consents from the title and the date, without hearing it first.
- **Does a recording of several children go whole when one of them is erased?** Yes. The service
  doesn't edit audio. Excerpts of it that hold only the other children stay.
- **May one guardian erase a child who has two?** Yes, alone. Staff can't do it for them.
- **Can a child be recorded again after an erasure?** Not under the same id, so that a late upload
  of an old session is refused. If the family returns, a coordinator registers the child anew.
- **What is a "backup"?** A snapshot that the service itself keeps. An erasure can't reach a copy of
  the data folder that an operator made, or a file that someone has already downloaded.

## Rules that must always hold
1. Once I've asked for my child's erasure, no file in which my child is heard is kept, in the
   collection or in any snapshot, and its bytes leave the disk.
2. What was erased stays erased. No restore or later upload brings it back.
3. Another family's erasure never takes a file in which their child isn't heard, however many
   excerpts and compilations lie between it and the first recording.
4. A passage that's listed for remaking a compilation never has an erased child in it.
5. A recording of several children is shared only while every one of their guardians consents, and
   a family never hears a file that none of its children is in.
6. Only I can give my consent, and only a child's guardian can have the child erased.
7. A restore brings back every file of its snapshot that wasn't erased, and loses nothing.
