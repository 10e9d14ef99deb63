# Notes

## Open questions about the spec
- The composed ten-card deal in slow/hard_point_deals.sh misses the aim of ten seconds by a long way, as README.md says. Is that acceptable, or is it worth designing and proving a different search for points?

## Rules that must always hold
A side's score is its points if the deal has a `points`, `trick-points` or `last-trick-points` line, and otherwise its tricks.

1. The number beside a card is exactly what its side scores if everyone plays their best from there.
2. I'm shown every card that the rules let me play and no other, and a record with an illegal play is refused. Points never change which cards are legal, or which takes a trick.
3. Two cards are treated as equivalent only when they're worth the same, and no live card in another hand or on the table lies between them.
4. A play is marked as a mistake only if it lowers that side's guaranteed score, and every such play is marked.
5. Every trick and every point goes to exactly one side, so both sides' scores total the number on the report's first line.
6. Nothing that I write is dropped unless it's in a comment, as README.md defines one.
7. In a report, no card's name can be taken for a number, a mistake or two equivalent cards, and no player's name for a partnership.
8. `--short` changes no number, mistake or total.
9. Changing a plain space to one of the others that README.md lists never changes a deal's report, or whether it's refused.

## Other rules
- A deal whose cards are all of one suit takes about as long without trumps as with them.
- The follow-suit rules are the `follow`, `void` and `beat` settings. The four players may be split into two sides in any way, and a hand has at most 16 cards.
- "Seconds on a ten-card deal" is an aim, and not a promise for every invented game. README.md has to name the slow kinds, and give their times.
- In points, the aim under `follow: suit` with four suits is under a second on a finished deal of eight cards a hand, and under ten seconds on ten, with rewards or penalties. That includes one player against three, and composed deals. For thirteen cards of Hearts, it's under a minute. A deal in tricks is no slower for it.
- When one player's whole hand is trumps and nobody else has any, the report takes under a second, whatever the points, sides and leader.
- Both sides want as high a score as they can get, so a penalty is a negative number of points.
- N may have leading zeros, and `-0` is 0. It can't have a `+`, and only ASCII digits count.
- With `--short`, a row has a suit's name in place of the player's cards in it when there are two or more, all legal and all with the same number. A report without `--short` is no slower for it.
- The legend of `--short` says that a suit's name stands for any of the player's cards in it, so a suit that's only partly legal is spelled out.
- A suit whose name would mislead in a row is spelled out too, and isn't refused. That includes one that shares its name with a card of the pack that isn't dealt.
- A report writes every number in plain digits, as in `2607 points`.
- A card that isn't dealt can't be given points twice either, and nor can one that's listed twice on a line.
- Mistakes are judged with every card face up, against the best replies. A play is still marked if the other side later hands the trick back.
- A card that wasn't dealt, or that fell in an earlier trick, isn't live, so it keeps no two cards apart.
- The hands have to be the same size, and no card can be in the pack or the deal twice. So two cards never tie.
- Names are case-sensitive, and no suit can be called `none`. Lines may come in any order, though the hands' order is the order of play, and the record is read from the top. Only `play` and `points` may be repeated.
- A name that's refused for a mark is given in full, with its line and the first such mark. A card may be called `3`, since a number in a row always has a colon after it.
- Spaces and tabs separate words. A character of zero width doesn't, and is part of its word.
- Lines end in LF or CR LF. Any other line break between two pieces of text is refused, even in a comment, where it could hide a setting.
- A deal that's refused prints no report, only one fault, which isn't always the first in the file. Finding a mistake isn't a failure, so the exit code is then 0.
- The trainer never prints untrained weights. It refuses `--deals 0`, and deals that leave a network with no example. With `--generations 0` it prints the weights that it already has.
- If the program finds that it has contradicted itself, it stops with exit code 101 and prints no report.
