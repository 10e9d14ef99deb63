# Reviews

## 2027-01-07, at 3a73199
No bug was found.

### What was tried
- **Whole reports, against a separate solver** written for this review. About 266,000 random deals matched word for word. They had every rule and split, 1 to 64 suits, tricks and points, finished and unfinished records, and one to eight workers. Half had `--short`, and 88,000 were aimed at passing and the small game of trumps. Most had up to eight cards a hand, and 1,246 had ten to sixteen, dealt in runs. About 1,200 more were too slow for that solver, so the hardest deals weren't compared.
- **The search for tricks against the proved one for points,** with 1000 for each trick and 1 for the last. Every card's number agreed, on 3,057 deals of eight to eleven cards under `follow: suit` or `suit-or-trump`.
- **Odd files.** Badly written numbers, odd line ends, UTF-16, wide and invisible names, names like the report's words, a pack of a million cards, and 200,000 suits. Also a deal given twice, cut short at every byte or reached through a link, a report piped back in, and a full disk.
- **Options,** and the trainer with no deals, one deal and no generations.
- **Times,** on about 3,000 deals, across the rules and splits.

### For the owner to decide
The times are on four cores.

1. **One player against three is slower than README.md suggests.** NOTES.md aims for seconds on ten cards with penalties, and has README.md name the slow kinds. It names only mixed points with every card different, and gives 5 s as its slowest for the penalties below. With one against three, the median was about 1 s, but seven of 166 deals took over 10 s. This one took 37 s, and another with `trick-points: 10` as well took 77 s.

       hand N: 5S AH 10H QD 10D 8D 5D JC 10C 6C
       hand E: AS JS 10S 6S QH 9H 6D KC 8C 5C
       hand S: KS 7S KH JH 7H 5H AD KD JD 9D
       hand W: QS 9S 8S 8H 6H 7D AC QC 9C 7C
       trump: spades
       sides: N / E S W
       points -11: AS AH AD AC
       points -10: KS KH KD KC
       points -4: QS QH QD QC
       points -3: JS JH JD JC
       points -2: 10S 10H 10D 10C

   That split can be slow in tricks too, with trumps and `follow: suit`. Two finished ten-card deals of thirty suits were stopped at 150 s, in nearly 900 MB. So was a sixteen-card deal of four suits, in 350 MB. README.md has no times for either kind.
2. **A no-break space before a comment stays on the word before it.** So `play: AS`, then U+00A0, then `# why` is refused with "AS  isn't in the pack", and the cause can't be seen. A test shows that it's deliberate.
3. **A word that begins with `#` drops the rest of its line,** as README.md says. `points 5: a #1 b` gives `b` no points, with no warning.
4. **Names may look alike.** A card's name can be an invisible character, or hold a no-break space and read as two cards. A suit called `c` and U+200B is printed by `--short` though the pack has a card `c`.

## 2027-01-07, a second review, at 1ea1e71
No bug was found. This one looked where the first didn't.

### What was tried
- **Full-size deals, against the proved search.** With 1 point on each of one player's cards, every trick is worth 1, yet the search for points is used. Every card's number agreed on 701 finished deals of twelve and thirteen cards, under `follow: suit` with any duties and split. Another 31 were too slow to compare.
- **The same deal, written another way.** 745 deals kept every number with their suits reordered, their seats turned, their sides swapped and more workers. They had uneven suits, and 12 to 16 cards under `follow: suit`, 10 to 12 under `suit-or-trump` or 7 to 9 under `any-card`. Of those, 563 were also solved by a build with no passing, blank weights and a tiny table, and agreed. Another 50 were too slow.
- **Before and after the ticket for `--short`.** 300 deals gave the same reports, in the same total time.
- **The system around it.** Signals during a search, a terminal, a named pipe, slow and non-blocking pipes, closed input and output, odd file names, a small stack and odd values of `STET_CORES`. Also slow/full_table.sh.
- **The trainer,** for all six kinds, from the present weights and from zeros, and a build with one file that it printed.
- **Times of deals that aren't shuffled well,** or are composed, and of thirteen-card Hearts, solo and misère.

### For the owner to decide
The times are on four cores, and each deal has four suits and `follow: suit`. The first three aren't counted as bugs, since NOTES.md calls the speed an aim, but README.md names none of these slow kinds.

1. **An ordinary deal of Hearts can take over five minutes.** README.md's only times for thirteen cards in points are a median of 11 s and a slowest of "over 20 s". Two of eight random deals were stopped at 140 s. This is one of them, and its opening leads alone were stopped at 300 s, in 380 MB.

       hand N: 8S 4S JH 9H 8H 5H 4H 2H QD 9D 6D 10C 4C
       hand E: AS JS 7S 3S QH 6H 3H 7D 3D AC QC 6C 2C
       hand S: KS QS 10S 9S 6S 5S 2S KH KD 10D 8D KC 5C
       hand W: AH 10H 7H AD JD 5D 4D 2D JC 9C 8C 7C 3C
       lead: S
       sides: N / E S W
       points -1: AH KH QH JH 10H 9H 8H 7H 6H 5H 4H 3H 2H
       points -13: QS

2. **Ten cards with plain rewards and the usual partners can take a minute,** where README.md's slowest is 0.7 s. In this composed deal each hand has two suits, and the ranks alternate. Its opening leads took 35 s, and a finished record with trumps took 59 s. The same pattern with thirteen cards took 64 s in tricks. Twelve such ten-card deals with shuffled ranks took 8 s at most, on one core.

       hand N: AS QS 10S 8S 6S KC JC 9C 7C 5C
       hand E: KS JS 9S 7S 5S AH QH 10H 8H 6H
       hand S: KH JH 9H 7H 5H AD QD 10D 8D 6D
       hand W: KD JD 9D 7D 5D AC QC 10C 8C 6C
       points 11: AS AH AD AC
       points 10: KS KH KD KC
       points 4: QS QH QD QC
       points 3: JS JH JD JC
       points 2: 10S 10H 10D 10C

3. **A deal that's plain at a glance can be slow in points.** With those points and all thirteen trumps in N's hand, N takes all 120 whatever anyone does. Three such deals took 20 to 47 s. The slowest takes under 0.1 s in tricks.
4. **README.md's "every trick is the same reward" means that every dealt card has the same points.** Give that last deal only `points 1:` for N's cards, and every trick is worth 1, but it takes 26 s. With `trick-points: 1`, the same report takes under 0.1 s. Few users would score a game that way.
5. **A card may be called `or`,** which gives `Best was x or or.`
