# Reviews

## 2027-01-07, at 10d9267
I found two bugs, both with pins. Neither gives a wrong answer to `is_a` or a test.
*Both have been fixed since, and the owner has accepted the gaps, which README.md gives.*

The zoo below is `Hierarchy.of([[], [0], [0], [1], [2], [1, 2], [5]])`.

### Bugs
1. **`repack` leaves codes wide after the pin that held them wide has ended.**
   - Input: in the zoo, add a chain of 200 categories below 3. Pin 4, remove the chain, and repack.
     The codes take 4 words, as NOTES.md warns. Now unpin 4, pin 6, and repack.
   - Right answer: 1 word. There are seven categories and one pin, which was made after a repack, as
     README.md advises. NOTES.md has the width last only "until it's unpinned", its rule 6 promises
     a few words, and the ticket says that repacking still shortens the codes around the pins. One
     more repack, between the unpinning and the pinning, does give 1 word.
   - What it did: `word_count()` stays 4, and the test of 6 is in word 3, however often I repack.
     With a chain of 5,000, the seven categories keep 79 words. A class library of 5,000 that once
     had such a chain kept 84 words, where 6 would do, after its 200 pins were replaced one at a
     time, with repacks along the way.
2. **Unpinning categories before removing them takes quadratic time.**
   - Input: in the zoo, repeat `c = add([3]).category`, `pin(c)`, `unpin(c)`, `remove(c)`, as a
     long-running compiler might for classes that it loads and unloads. There are never more than
     eight categories, one pin and one word.
   - Right answer: under a second for 2 million rounds. Without the `unpin`, which leaves the same
     categories and pins, they take 0.4 s. README.md has pins and edits take time only for
     descendants and siblings, and `c` has none.
   - What it did: 250,000 rounds took 2.7 s, 500,000 took 12 s, a million 52 s, and 2 million 199 s.

### Named gaps, for the owner to decide
- **Pinning during a load costs words that no repack gets back.** I added a random tree of 5,000
  depth first, and pinned every 25th category as it came. After a repack it took 9 words, or 11 in
  another order, against 5 if it's packed and then pinned. The class library took 9 against 6.
  README.md says to repack first, but a compiler that pins as it loads can't do that cheaply.
- **Emptying a very large family is slow in one order.** Removing a million siblings took 176 s
  oldest first, and 0.04 s newest first. README.md gives the time of just one such edit.
- **Joining two deep hierarchies is slow.** One `add_parent` between two chains of 10,000 took 11 s,
  where `repack` takes 17 ms.

### Tried, with nothing found
- 700 random runs of up to 1,200 calls, with pins and without: additions, links, moves, removals,
  repacks and unknown numbers, starting from codes of up to 33 words. I checked the answers, the
  reports, the kept tests and the nearest common ancestors against following the links.
- The runs without pins gave the same results as the version from before pins.
- Every question about a removed, negative or too large number panics, as README.md says.
- Replacing 1, 20 or 200 pins up to 2 million times stayed within 7 words. Loading and unloading
  modules 30,000 times stayed within 8.
- Growing trees and class libraries, including Python's 2,231 standard classes, in several orders.
  The tree takes 6 or 7 words if it's added depth first, where README.md's table has 3.

## 2027-01-08, at 1c7a243
I looked mostly at long runs of edits, with no pins, and found three more bugs. None gives a wrong
answer to `is_a` or a test. The code hasn't changed since the review above, so its bugs remain.
*All have been fixed since, and the owner has accepted the gap, which README.md gives.*

The star of n below is `Hierarchy.of([List<Int>()] + List.filled(n, [0]))`, a root with n leaves.

### Bugs
1. **Pushing interfaces down from a base class costs a bit each, in a hierarchy of three levels.**
   - Input: in the star of 2,500, for each `leaf`, call `m = add([], [0]).category`,
     `remove_parent(0, m)` and `add_parent(leaf, m)`. That puts a new interface on the base class,
     and then on just the class that needs it.
   - Right answer: a few words, by NOTES.md's rule 6 and README.md. Neither of their exceptions
     applies, since it's never deep and nothing is moved many times over. The same hierarchy takes
     1 word if it's repacked, or grown by `add([], [leaf])`.
   - What it did: 40 words for the 5,001 categories, where README.md's worst is 11. The star of 250
     took 5, and that of 1,000 took 16. The class library of 5,000 went from 3 words to 18 when
     1,000 new interfaces were each pushed down from class 1 to a leaf.
2. **Replacing a base class leaks memory, and ends in a panic.**
   - Input: in the star of 5,000, start with `root = 0`, and repeat `below = children(root)`,
     `remove(root)`, `root = add([], below).category`, as a compiler that reloads a class might.
     Repack every 1,000 rounds. There are never more than 5,001 categories and 5,000 links.
   - Right answer: about 20 MB for 100,000 rounds, and no panic. README.md says that memory follows
     `size()`, and replacing a leaf as often gives the same `size()` in 22 MB. NOTES.md says that
     additions and edits reach 2^30 categories, counting removed ones, and 2^30 links.
   - What it did: 10,000 rounds took 196 MB, and 100,000 took 1.9 GB. After some 858,000 rounds, at
     16 GB, `add` panicked with "the hierarchy is too large". `size()` was under a million.
3. **One edit, even one that changes nothing, makes later additions at the top 18 times slower.**
   - Input: in an empty hierarchy, call `top = add([]).category` and `move(top, [])`. Then grow a
     chain of 10,000 upward, by repeating `top = add([], [top]).category`.
   - Right answer: 6 s, which is what it takes without the `move`. That changes no link, code or
     test, and both runs end with 157 words.
   - What it did: 104 s. A chain of 5,000 took 11 s against 0.6 s. I saw this only in chains.

### Named gaps, for the owner to decide
- **Moves that are undone at once can leave more than 11 words.** In the class library of 5,000, I
  moved one of the oldest 100 categories under a random one, and straight back. It took 7 words
  after 1,000 such rounds, 10 after 10,000, 15 after 100,000 and 17 after a million, against 3 when
  repacked. README.md says to repack after reshaping a hierarchy, but these links end as they began.
  Do such moves count as ordinary edits?

### Tried, with nothing found
- The tree, the class library and eight balanced trees of 5,000, each built in 35 ways, including
  children first, on demand, and by links or moves alone. None took more than 7 words.
- 100,000 rounds each of short-lived unions, extracting and inlining a superclass, moving a family
  of 500, linking and unlinking, and swapping a category with its parent. All stayed within 8 words.
- Every pair in the hierarchies of bug 1 and of the undone moves, against following the links.
- A category with 5,000 parents, one below every leaf, a parent repeated a million times, a cycle
  of a million, an emptied hierarchy, and editing one that has been copied.
- The demo, and README.md's example in an importing program, by slow/importer.sh.
