# Reviews

## 2027-01-07, at 10d9267
I found two bugs, both with pins. Neither gives a wrong answer to `is_a` or a test.

The zoo below is `Hierarchy.of([[], [0], [0], [1], [2], [1, 2], [5]])`.

### Bugs
1. **`repack` leaves codes wide after the pin that held them wide has ended.**
   - Input: in the zoo, add a chain of 200 categories below 3. Pin 4, remove the chain, and repack.
     The codes take 4 words, as NOTES.md warns. Now unpin 4, pin 6, and repack.
   - Right answer: 1 word. There are seven categories and one pin, which was made after a repack, as
     README.md advises. NOTES.md has the width last only "until it's unpinned", its rule 6 promises
     a few words, and the ticket says that repacking still shortens the codes around the pins. One
     more repack, between the unpinning and the pinning, does give 1 word.
   - What it did: `word_count()` stays 4, and the test of 6 is in word 3, however often I repack.
     With a chain of 5,000, the seven categories keep 79 words. A class library of 5,000 that once
     had such a chain kept 84 words, where 6 would do, after its 200 pins were replaced one at a
     time, with repacks along the way.
2. **Unpinning categories before removing them takes quadratic time.**
   - Input: in the zoo, repeat `c = add([3]).category`, `pin(c)`, `unpin(c)`, `remove(c)`, as a
     long-running compiler might for classes that it loads and unloads. There are never more than
     eight categories, one pin and one word.
   - Right answer: under a second for 2 million rounds. Without the `unpin`, which leaves the same
     categories and pins, they take 0.4 s. README.md has pins and edits take time only for
     descendants and siblings, and `c` has none.
   - What it did: 250,000 rounds took 2.7 s, 500,000 took 12 s, a million 52 s, and 2 million 199 s.

### Named gaps, for the owner to decide
- **Pinning during a load costs words that no repack gets back.** I added a random tree of 5,000
  depth first, and pinned every 25th category as it came. After a repack it took 9 words, or 11 in
  another order, against 5 if it's packed and then pinned. The class library took 9 against 6.
  README.md says to repack first, but a compiler that pins as it loads can't do that cheaply.
- **Emptying a very large family is slow in one order.** Removing a million siblings took 176 s
  oldest first, and 0.04 s newest first. README.md gives the time of just one such edit.
- **Joining two deep hierarchies is slow.** One `add_parent` between two chains of 10,000 took 11 s,
  where `repack` takes 17 ms.

### Tried, with nothing found
- 700 random runs of up to 1,200 calls, with pins and without: additions, links, moves, removals,
  repacks and unknown numbers, starting from codes of up to 33 words. I checked the answers, the
  reports, the kept tests and the nearest common ancestors against following the links.
- The runs without pins gave the same results as the version from before pins.
- Every question about a removed, negative or too large number panics, as README.md says.
- Replacing 1, 20 or 200 pins up to 2 million times stayed within 7 words. Loading and unloading
  modules 30,000 times stayed within 8.
- Growing trees and class libraries, including Python's 2,231 standard classes, in several orders.
  The tree takes 6 or 7 words if it's added depth first, where README.md's table has 3.
