# tricks

An exact solver for four-player trick-taking games, including ones that you invent. Give it the hands, the rules and the cards as they were played. With every card face up, it prints the tricks that each legal card could get, and which plays gave one away.

    stet build -o tmp/tricks
    tmp/tricks examples/squeeze.deal

With no file, it reads standard input. That deal is:

    hand South: 4S 2H AC
    hand West:  KS QS AH
    hand North: AS JS KH
    hand East:  3H 7D 6D

    lead: South
    play: AC QS JS 6D
    play: 4S KS AS 7D
    play: KH 3H 2H AH

Its report includes:

    With best play: South+North 3, West+East 0

    Trick 1
      South  AC    3: AC   1: 4S 2H
      West   QS    0: KS=QS AH
      North  JS ?  3: KH   2: JS   1: AS
      East   6D    1: 3H 7D=6D
      South takes it.

    Result: South+North 2, West+East 1
    Mistake in trick 1: North's JS gave away 1 trick. Best was KH.

A row has the player, the card played, and every legal card. A number is the tricks that the player's side can be sure of by playing a card after it, counting those already taken. `=` joins equivalent cards, and `?` marks a mistake.

It exits with 1 for a bad deal or an illegal play, 2 for a bad option or an unreadable file, and 3 if the output was lost.

## The deal file
Only the hands are required. Names are single words, and `#` starts a comment. examples/weather.deal is an invented game with its own pack.

| Line | Meaning | If it's left out |
|-|-|-|
| `hand NAME: CARDS` | Four of these, in the order of play, with 1 to 16 cards in each. | |
| `suit NAME: CARDS` | A suit of your own pack, from its highest card down. | spades, hearts, diamonds and clubs, with aces high, written like `AS` and `10H` |
| `sides: A B / C D` | The partnerships, which may be one against three. | First and third against second and fourth |
| `trump: SUIT` | The trump suit. | `none` |
| `follow: RULE` | What a player who holds the suit led has to play: `suit`, `suit-or-trump` or `any-card`. | `suit` |
| `void: RULE` | What a player who doesn't has to play: `any-card`, or `trump` if they have one. | `any-card` |
| `beat: RULE` | Among the cards that those two rules allow: with `always`, a player who can beat the best card on the table has to. With `in-trumps`, a player who could beat it with a trump can't play a trump that's too low. | `optional` |
| `lead: NAME` | Who leads to the first trick. | The first hand |
| `play: CARDS` | The cards in the order played, on any number of lines. The record may stop anywhere, and then the next player's choices are shown. | Only the opening leads are shown |

The highest trump takes a trick, or else the highest card of the suit led. Its player leads next.

## Speed
A deal is searched on up to eight cores. `STET_CORES=1` keeps it to one. The report is the same on any number, though the time and memory vary a little from run to run.

These are for 60 random, finished deals on four cores of a shared machine, half of them with trumps. Together they took 17 s. There are only a few of each kind, so expect some that are several times slower.

| Cards a hand | Game | Mean | Slowest |
|-|-|-|-|
| 10 | four suits, `follow: suit` | about 0.01 s | |
| 10 | four suits, `follow: suit-or-trump`, with trumps | 0.03 s | 0.08 s |
| 10 | four suits, `follow: any-card` | 0.1 s, or 0.7 s with trumps | 1.2 s, in 73 MB |
| 13 | four suits, `follow: suit`, no trumps | 0.06 s | 0.1 s |
| 13 | four suits, `follow: suit-or-trump`, with trumps | 2 s | 5 s, in 155 MB |
| 15 | five suits, `follow: suit` | 0.3 s | 0.7 s, in 39 MB |

Two more such sets took 53 s together, and their worst deal 5 s and 220 MB. One or two long suits are slower than four, and so is `void: trump` under `follow: any-card`. If players don't have to follow suit, much more than ten cards is out of reach.

### The networks
The search tries first the cards that two small neural networks like best. Their weights are in weights/, with a file for each kind of game, and they change only the time, never an answer. After a change to src/features.stet or to the search, train each kind again:

    stet build train/main.stet -o tmp/train
    tmp/train suit-or-trump --deals 1500 --generations 4 > tmp/new.bin
    mv tmp/new.bin weights/suit_or_trump.bin

That takes a few minutes, and starts from the weights that are there. If the number of features has changed, start from a file of zeros with 16 bytes for each. Time the result, since runs differ by a tenth or so.

## What's proved, and what's tested
- **The number beside a card is exact.** This is only tested. On random deals under all the rules, and with one to five workers, it's compared with an independent model up to four cards a hand, and with a plain search up to seven. That it's no more than the tricks available is checked on every call. One sixteen-card deal has to give the same numbers when it's solved for either side.
- **Legal cards.** It's proved that the rules allow only cards from the player's hand, always allow one, allow any lead, and never allow a revoke under `follow: suit`. It's also proved that the check on each recorded card passes only one that the rules allow. The rest of the rules, whose turn it is and who takes a trick are tested against the model.
- **Equivalent cards.** It's proved that, given a holding and the other live cards, two cards are merged exactly when none of the others lies between them. That those are the cards in the other hands and on the table is only tested. Closing up the ranks over one played card is proved to keep the rest in order, and the search's own merging is proved to drop exactly the cards that sit just above another of the same hand and suit. That it's given closed-up hands is only tested, and so is skipping a card that a bound already covers.
- **Mistakes.** It's proved that a play counts as a mistake exactly when another of that turn's cards has a higher number, and that the loss is its distance from the highest. The numbers themselves, and the printing, are only tested.
- **Both sides' tricks total the tricks available.** This is proved of each pair of totals, where the second side gets what the first doesn't. That it can really take them is tested against the model, which counts the sides separately.

Reading the deal file is only tested. Indexes and arithmetic are checked at run time wherever the compiler hasn't proved them safe.
