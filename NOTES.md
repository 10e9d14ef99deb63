# Notes

## Rules that must always hold
A side's score is its points if the deal has a `points`, `trick-points` or `last-trick-points` line, and otherwise its tricks.

1. The number beside a card is exactly what its side scores if everyone plays their best from there.
2. I'm shown every card that the rules let me play and no other, and a record with an illegal play is refused. Points never change which cards are legal, or which takes a trick.
3. Two cards are treated as equivalent only when they're worth the same, and no live card in another hand or on the table lies between them.
4. A play is marked as a mistake only if it lowers that side's guaranteed score, and every such play is marked.
5. Every trick and every point goes to exactly one side, so both sides' scores total the number on the report's first line.
6. Nothing that I write is dropped unless it's in a comment, as README.md defines one.
7. In a report, no card's name can be taken for a number, a mistake or two equivalent cards, and no player's name for a partnership.
8. `--short` changes no number, mistake or total.
9. Changing a plain space to one of the others that README.md lists never changes a deal's report, or whether it's refused.

## Other rules

### The deal file
- No card can be in the pack or the deal twice, so two cards never tie. Nor can one be given points twice, even on one line, or if it isn't dealt.
- Names are case-sensitive, and no suit can be called `none`. A card may be called `3`, since a number in a row always has a colon after it.
- A number of points has only ASCII digits, and may have leading zeros. `-0` is 0.
- Spaces and tabs separate words. A character of zero width doesn't, and is part of its word.
- Lines end in LF or CR LF. Any other line break between two pieces of text is refused, even in a comment, where it could hide a setting.
- A deal that's refused prints no report, only one fault, which isn't always the first in the file. A name that's refused for a mark is given in full, with its line and the first such mark.

### The report
- A play is marked as a mistake even if the other side later hands the trick back. Finding one isn't a failure, so the exit code is still 0.
- A card that wasn't dealt, or that fell in an earlier trick, isn't live, so it keeps no two cards apart.
- Every number is written in plain digits, as in `2607 points`.

### Speed
- "Seconds on a ten-card deal" is an aim, and not a promise for every invented game. README.md has to name the slow kinds, and give their times.
- In points, the aim under `follow: suit` with four suits is under a second on a finished deal of eight cards a hand, under ten seconds on ten, and under a minute on thirteen cards of Hearts. That covers rewards, penalties, one player against three and composed deals, though the time of the composed deal that README.md names is accepted.
- When one player's whole hand is trumps and nobody else has any, the report takes under a second, whatever the points, sides and leader.
- A deal whose cards are all of one suit takes about as long without trumps as with them.

### The trainer
- It never prints untrained weights. It refuses `--deals 0`, and deals that leave a network with no example, with exit code 2. With `--generations 0` it prints the weights that it already has.
