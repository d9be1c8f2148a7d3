# Notes

## Open questions
None.

## Rules that must always hold
A category counts as its own ancestor and descendant, and its *family* is all its descendants.

1. After any calls, a test says yes exactly when following the remaining links would.
2. Two categories with a common descendant never share a field. This outranks short codes.
3. An addition or a move is refused if it would create a cycle, and a refusal changes nothing.
4. A code or a test that a caller has kept for a remaining category stays right until a report
   lists it. A pinned category's test never changes until it's unpinned or removed, and is passed
   by the current codes of just its family.
5. The nearest common ancestors are all the common ones that have no other common one below them.
6. Removing, pinning or unpinning a category never changes whether one of those that remain is a
   kind of another.
7. A removed category's number never comes to mean another category.
8. A tree or class library of thousands of categories takes a few words each, whether it's packed,
   grown or given ordinary edits, such as pushing interfaces down. That holds while it has stayed
   shallow since it was last packed, and pins' bits don't count toward it. It's for the caller to
   repack after flattening a deep one, pushing many interfaces down together, moving every category
   many times over, or moving large families thousands of times, even straight back.
9. An ended pin holds no width after a repack, and passes none on to a later pin. A category that's
   pinned during a load, or while the codes are wide, may keep them wider until it's unpinned.
10. Memory follows the numbers given out, the codes' width and the most links held at once, however
    often links are replaced.

## Other rules
- A link counts once, however often it's given. One to a category that's already an ancestor is
  kept.
- Any call refuses an unknown category ahead of other reasons, and names the first among its
  arguments.
- In a refused cycle, each category is a child of the next, and the last is a child of the first. If
  `add` is refused, its category appears under the number that it would have had. A refused move
  names the cycle through the first of its parents that would make one.
- When two categories have to stop sharing a field, the one with fewer descendants gives it up.
- A category that fits in no field gets a new one. That's two bits wider than the widest full field
  that it could have used and that hasn't led to a new one before, or else one bit wide.
- After an edit that shrinks a family, and until the next `repack`, a move or an addition whose
  largest family fits in no field first clears some, and reports the categories that it takes out.
  That's for a family of six or more, and a field whose clearing changes at most two codes, or one
  for every 16 members. It leaves pinned categories alone, and tries from the last field back,
  until 32 can't be cleared. Fields of more than 3 bits are only cleared if the narrower ones give
  no room, and only for a family that's at most a sixteenth of the hierarchy.
- Within the earliest word that can spare a bit, a pin prefers the one that its category has, and
  then nothing changes. Next comes a vacant bit, then the first ended pin's whose category could
  share a field, and last a new one. An unpinned category keeps its bit until it's needed.
- `of` and `repack` take up to 2^30 categories, counting removed ones, and 2^30 links. Additions,
  edits and pins reach at least as many, and panic when their 32-bit positions run out. Links that
  are gone don't count.
