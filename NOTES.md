# Notes

## Open questions
None.

## Rules that must always hold
1. After any additions and edits, a test says yes exactly when following the remaining links would.
2. Two categories with a common descendant never share a field. This outranks short codes.
3. An addition or a move is refused if it would create a cycle, and a refusal changes nothing.
4. A code or a test that I've kept for a remaining category stays right until a report lists it.
5. The nearest common ancestors are all the common ones that have no other common one below them.
6. A shallow tree or class library of thousands of categories takes a few words each, whether it's
   packed, grown or given ordinary edits, such as pushing interfaces down. Pins' bits don't count
   toward that. It holds while the hierarchy has stayed shallow since it was last packed. After
   flattening a deep one, moving every category many times over, or moving large families thousands
   of times, even straight back, it's for the caller to repack.
7. Removing a category never changes whether one of the others is a kind of another, and its number
   never comes to mean another category.
8. A pinned category's test never changes until I unpin or remove it, and is passed by the current
   codes of just that category and its descendants.
9. Pinning and unpinning never change whether one category is a kind of another.
10. An ended pin holds no width after a repack, and passes none on to a later pin. A category that's
    pinned during a load, or while the codes are wide, may keep them wider until it's unpinned.
11. Memory follows the numbers given out, the codes' width and the most links held at once, however
    often links are replaced.

## Other rules
- A category is a kind of itself, so it counts as its own ancestor and descendant.
- A repeated parent or child counts once, and so does a link that's added again.
- A link to a category that's already an ancestor is kept, and changes no code.
- An unknown category is refused ahead of any other reason. The first among the arguments is named.
- An edit that changes nobody's ancestors changes no code or test.
- Removing a link or a category changes no remaining test, and lengthens no code. A move may.
- A removed category's value in its field is given out again, without repacking.
- When two categories have to stop sharing a field, the one with fewer descendants gives it up.
- A category that fits in no field gets a new one. That's two bits wider than the widest full field
  that it could have used and that hasn't led to a new one before, or else one bit wide.
- After an edit that shrinks a family, and until the next `repack`, a move or an addition whose
  largest family fits in no field first clears some, and reports the categories that it takes out.
  That's for a family of six or more, and a field whose clearing changes at most two codes, or one
  for every 16 members. It leaves pinned categories alone, and tries from the last field back,
  until 32 can't be cleared.
- Fields of more than 3 bits are only cleared if the narrower ones give no room, and only for a
  family that's at most a sixteenth of the hierarchy.
- Pinning moves a category to a field of one bit, in the earliest word that can spare one, and so
  changes its test and its family's codes. If it has such a bit already, nothing changes.
- An unpinned category keeps its bit until it's needed. A pin that finds none vacant in as early a
  word takes the first ended pin's whose category could share a field, and reports that one too.
- No addition, edit or pin repacks the codes. Only `repack` does.
- Nearest common ancestors, children and the lists in `Changes` are in ascending order. Parents
  needn't be.
- In a refused cycle, each category is a child of the next, and the last is a child of the first. If
  `add` is refused, its category appears under the number that it would have had. A refused move
  names the cycle through the first of its parents that would make one.
- A new version may give different codes. A hierarchy only reports its own changes.
- `of` and `repack` take up to 2^30 categories, counting removed ones, and 2^30 links. Additions,
  edits and pins reach at least as many, and panic when their 32-bit positions run out. Links that
  are gone don't count.
