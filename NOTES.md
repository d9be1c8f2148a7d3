# Notes

## Open questions
- **What if edits make a deep hierarchy shallow?** A few words are promised for an edited shallow
  tree, but a removal may change no test, and no edit repacks. So a chain of 5,000 whose links are
  all removed still has its 79 words until `repack`. I take the promise to be about hierarchies that
  have stayed shallow since they were last packed.
- **Is 11 words still a few?** Edits never shorten the codes, and only `repack` drops a field. A
  million ordinary edits leave a class library of 5,000 at 4 words. But moving every category into
  another's place, 200 times over, leaves it at 11, and still slowly growing (bench/edits.stet).

## Rules that must always hold
1. After any additions and edits, a test says yes exactly when following the remaining links would.
2. Two categories with a common descendant never share a field. This outranks short codes.
3. An addition or a move is refused if it would create a cycle, and a refusal changes nothing.
4. A code or a test that I've kept for a remaining category stays right until a report lists it.
5. The nearest common ancestors are all the common ones that have no other common one below them.
6. A shallow tree or class library of thousands of categories takes a few words each, whether it's
   packed, grown or edited.
7. Removing a category never changes whether one of the others is a kind of another, and its number
   never comes to mean another category.

## Other rules
- A category is a kind of itself, so it counts as its own ancestor and descendant.
- A repeated parent or child counts once, and so does a link that's added again.
- A link to a category that's already an ancestor is kept, and changes no code.
- An unknown category is refused ahead of any other reason. The first among the arguments is named.
- An edit that changes nobody's ancestors changes no code or test.
- Removing a link or a category changes no remaining test, and lengthens no code. A move may.
- A removed category's value in its field is given out again, without repacking.
- When two categories have to stop sharing a field, the one with fewer descendants gives it up.
- A category that fits in no field gets a new one. That's two bits wider than the widest full field
  that it could have used and that hasn't led to a new one before, or else one bit wide.
- After an edit, and until the next `repack`, a move or an addition whose largest family fits in no
  field first takes that family's small members out of fields of up to 3 bits, and reports them.
- No addition or edit repacks the codes. Only `repack` does.
- Nearest common ancestors, children and the lists in `Changes` are in ascending order. Parents
  needn't be.
- In a refused cycle, each category is a child of the next, and the last is a child of the first. If
  `add` is refused, its category appears under the number that it would have had. A refused move
  names the cycle through the first of its parents that would make one.
- A new version may give different codes. A hierarchy only reports its own changes.
- `of` and `repack` take up to 2^30 categories, counting removed ones, and 2^30 links. Additions and
  edits reach at least as many, and panic when their 32-bit positions run out.
