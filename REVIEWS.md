# Reviews

## 2027-01-07, at 3a73199
No bug was found.

### What was tried
- **Whole reports, against a separate solver** written for this review. About 266,000 random deals matched word for word. They had every rule and split, 1 to 64 suits, tricks and points, finished and unfinished records, and one to eight workers. Half had `--short`, and 88,000 were aimed at passing and the small game of trumps. Most had up to eight cards a hand, and 1,246 had ten to sixteen, dealt in runs. About 1,200 more were too slow for that solver, so the hardest deals weren't compared.
- **The search for tricks against the proved one for points,** with 1000 for each trick and 1 for the last. Every card's number agreed, on 3,057 deals of eight to eleven cards under `follow: suit` or `suit-or-trump`.
- **Odd files.** Badly written numbers, odd line ends, UTF-16, wide and invisible names, names like the report's words, a pack of a million cards, and 200,000 suits. Also a deal given twice, cut short at every byte or reached through a link, a report piped back in, and a full disk.
- **Options,** and the trainer with no deals, one deal and no generations.
- **Times,** on about 3,000 deals, across the rules and splits.

### For the owner to decide
The times are on four cores.

1. **One player against three is slower than README.md suggests.** NOTES.md aims for seconds on ten cards with penalties, and has README.md name the slow kinds. It names only mixed points with every card different, and gives 5 s as its slowest for the penalties below. With one against three, the median was about 1 s, but seven of 166 deals took over 10 s. This one took 37 s, and another with `trick-points: 10` as well took 77 s.

       hand N: 5S AH 10H QD 10D 8D 5D JC 10C 6C
       hand E: AS JS 10S 6S QH 9H 6D KC 8C 5C
       hand S: KS 7S KH JH 7H 5H AD KD JD 9D
       hand W: QS 9S 8S 8H 6H 7D AC QC 9C 7C
       trump: spades
       sides: N / E S W
       points -11: AS AH AD AC
       points -10: KS KH KD KC
       points -4: QS QH QD QC
       points -3: JS JH JD JC
       points -2: 10S 10H 10D 10C

   That split can be slow in tricks too, with trumps and `follow: suit`. Two finished ten-card deals of thirty suits were stopped at 150 s, in nearly 900 MB. So was a sixteen-card deal of four suits, in 350 MB. README.md has no times for either kind.
2. **A no-break space before a comment stays on the word before it.** So `play: AS`, then U+00A0, then `# why` is refused with "AS  isn't in the pack", and the cause can't be seen. A test shows that it's deliberate.
3. **A word that begins with `#` drops the rest of its line,** as README.md says. `points 5: a #1 b` gives `b` no points, with no warning.
4. **Names may look alike.** A card's name can be an invisible character, or hold a no-break space and read as two cards. A suit called `c` and U+200B is printed by `--short` though the pack has a card `c`.
