# Notes

## Open questions
- **Codes can't always be a few words.** A category's ancestors all have a common descendant, so
  SPEC.md gives each of them a field of its own. A category with 5,000 ancestors then needs 5,000
  bits. Even with only 37 parents each, 2,775 categories can need 22 words (tests/sizes.tests). The
  rule about fields wins here: such a hierarchy is accepted, and gets wide codes.
- **Should an addition ever repack?** None does, so each changes few codes, and a new category with
  one parent changes none. The price is wider codes: 36 levels of 140 siblings, each level below one
  of the last, grow to 10 words where `repack` needs 1. Repacking when codes double in width would
  keep them short, but such an addition would report nearly every code as changed.
- **What is an addition?** A new category that only has parents can't make a cycle. So a new
  category may also be given existing children, and an existing one may be given another parent.
- **Is a category a kind of itself?** It is here, so it counts as its own ancestor and descendant.
- **May a new version give different codes?** SPEC.md doesn't say. I assume that it may where
  SPEC.md needs it to, as for short codes, and not otherwise. So a code or a test that was saved by
  one version shouldn't be used with another's. Giving the highest categories the first words would
  probably shorten a large ontology's codes and speed up its questions, but would change them all.

## Rules that must always hold
1. A test says yes exactly when following the parent links by hand would.
2. Two categories with a common descendant never share a field.
3. An addition is refused if it would create a cycle, and a refusal changes nothing.
4. A code or a test that I've kept stays right until an addition tells me that it has changed.
5. The nearest common ancestors are all the common ones that have no other common one below them.
6. A shallow tree or class library of thousands of categories packs into a few words each.

## Other rules
- A repeated parent or child counts once, and so does a link that's added again.
- A link to a category that's already an ancestor is kept, and changes no code.
- When two categories have to stop sharing a field, the one with fewer descendants moves.
- A category that fits in no field gets a new one. That's two bits wider than the widest full field
  that it could have used and that hasn't led to a new one before, or else one bit wide.
- An addition never repacks the codes. Only `repack` does.
- Nearest common ancestors, and the lists in `Changes`, are in ascending order.
- In a refused cycle, each category is a child of the next, and the last is a child of the first. If
  `add` is refused, its category appears under the number that it would have had.
- Categories and links can't be removed.
- `of` and `repack` take up to 2^30 categories and 2^30 links. Additions reach at least as many, and
  panic when their 32-bit positions run out.
