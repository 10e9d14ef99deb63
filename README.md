# tricks

An exact solver for four-player trick-taking games, including ones that you invent. Give it the hands, the rules and the cards as they were played. With every card face up, it prints the tricks or points that each legal card could get, and which plays gave some away.

    stet build -o tmp/tricks
    tmp/tricks examples/squeeze.deal

With no file, it reads standard input. That deal is:

    hand South: 4S 2H AC
    hand West:  KS QS AH
    hand North: AS JS KH
    hand East:  3H 7D 6D

    lead: South
    play: AC QS JS 6D
    play: 4S KS AS 7D
    play: KH 3H 2H AH

Its report includes:

    With best play: South+North 3, West+East 0

    Trick 1
      South  AC    3: AC   1: 4S 2H
      West   QS    0: KS=QS AH
      North  JS ?  3: KH   2: JS   1: AS
      East   6D    1: 3H 7D=6D
      South takes it.

    Result: South+North 2, West+East 1
    Mistake in trick 1: North's JS gave away 1 trick. Best was KH.

A row has the player, the card played, and every legal card. A number is the tricks that the player's side can be sure of by playing a card after it, counting those already taken. `=` joins equivalent cards, and `?` marks a mistake.

It exits with 1 for a bad deal or an illegal play, 2 for a bad option or an unreadable file, 3 if the output was lost, and quietly with 141 if its pipe was closed.

## Shorter rows
With `--short`, before or after the file, a row has a suit's name in place of two or more cards of that suit, if they all have the same number. So these are the same row:

    N  7S ?  2: JD 6D   1: KS 7S
    N  7S ?  2: diamonds   1: spades

The name stands for any of the player's cards in that suit, as a third line of the legend says. They needn't be equivalent, or worth the same points. It goes where they stood, as in `5: KD clubs`, and the rest of the report is unchanged.

A suit is still spelled out where its name would mislead:
- A `beat` rule forbids some of the player's cards in it. If `AS KS 2S` has to beat the `9S`, the row has `AS=KS`.
- It's an invented suit whose name contains `=` or `?`, or is also the name of a card in the pack.

## The deal file
Only the hands are required. Names are single words. A no-break space counts as a plain one anywhere in the file, and so do U+1680, U+2000 to U+200A, U+202F, U+205F and U+3000. A card's name can't contain `=`, `:` or `?`, even if it isn't dealt, and a player's can't contain `/` or `+`. `#` starts a comment at the start of a line, after white space, or straight after the line's first colon. Anywhere else it's part of its word, as in `F#`. examples/weather.deal is an invented game with its own pack.

| Line | Meaning | If it's left out |
|-|-|-|
| `hand NAME: CARDS` | Four of these, in the order of play, with 1 to 16 cards in each. | |
| `suit NAME: CARDS` | A suit of your own pack, from its highest card down. | spades, hearts, diamonds and clubs, with aces high, written like `AS` and `10H` |
| `sides: A B / C D` | The partnerships, which may be one against three. | First and third against second and fourth |
| `trump: SUIT` | The trump suit. | `none` |
| `follow: RULE` | What a player who holds the suit led has to play: `suit`, `suit-or-trump` or `any-card`. | `suit` |
| `void: RULE` | What a player who doesn't has to play: `any-card`, or `trump` if they have one. | `any-card` |
| `beat: RULE` | Among the cards that those two rules allow: with `always`, a player who can beat the best card on the table has to. With `in-trumps`, a player who could beat it with a trump can't play a trump that's too low. | `optional` |
| `points N: CARDS` | Each of those cards is worth N. It may be repeated, but a card can only be listed once. One that isn't dealt counts for nothing. | A card is worth 0 |
| `trick-points: N` | Adds N to every trick. | 0 |
| `last-trick-points: N` | Adds a further N to the last trick. | 0 |
| `lead: NAME` | Who leads to the first trick. | The first hand |
| `play: CARDS` | The cards in the order played, on any number of lines. The record may stop anywhere, and then the next player's choices are shown. | Only the opening leads are shown |

The highest trump takes a trick, or else the highest card of the suit led. Its player leads next.

### Points
A deal with any of the three lines about points is scored in points, even if they're all 0. N is a whole number from -1000 to 1000, written as digits with an optional `-` before them. A trick is worth its four cards plus the additions, and goes to the side that takes it. Each side wants its total as high as possible, so a penalty is negative, and `trick-points: -1` is a game of avoiding tricks. Points never change which cards are legal, or which takes a trick.

The report's first line then gives the points in the whole deal, and each trick ends with what it was worth. Every number, total and mistake is in points, whatever a play does to the tricks. Cards are only joined by `=` if they're also worth the same. The player's own card between them doesn't part them, so a row may have `KS=JS` and `QS`.

## Speed
A deal is searched on up to eight cores. `STET_CORES=1` keeps it to one. The report is the same on any number, though the time and memory vary a little from run to run.

### In tricks
These are for 60 random, finished deals on four cores of a shared machine, half of them with trumps. Together they took 17 s. There are only a few of each kind, so expect some that are several times slower.

| Cards a hand | Game | Mean | Slowest |
|-|-|-|-|
| 10 | four suits, `follow: suit` | about 0.01 s | |
| 10 | four suits, `follow: suit-or-trump`, with trumps | 0.03 s | 0.08 s |
| 10 | four suits, `follow: any-card` | 0.1 s, or 0.7 s with trumps | 1.2 s, in 73 MB |
| 13 | four suits, `follow: suit`, no trumps | 0.06 s | 0.1 s |
| 13 | four suits, `follow: suit-or-trump`, with trumps | 2 s | 5 s, in 155 MB |
| 15 | five suits, `follow: suit` | 0.3 s | 0.7 s, in 39 MB |

Two more such sets took 53 s together, and their worst deal 5 s and 220 MB.

**Some ten-card deals take over a minute.** Seconds is an aim, and not a promise for every invented game. With four suits under `follow: suit` or `suit-or-trump`, 82 random deals each took under a second. These are the slower kinds, from 30 or 40 random, finished deals of each:

| Ten cards a hand, with | Median | Slowest |
|-|-|-|
| one suit | 0.04 s, or 0.1 s with a duty to beat | 2 s |
| two suits | 0.03 s | 10 s |
| eight to twenty suits | 0.02 s | 2 s |
| four suits and trumps, `follow: any-card` and `void: trump` | 0.6 s | 82 s, in 500 MB |

Rarer deals are worse. A larger sample had some of two suits, and of eight or more, that took 10 s to a minute, in up to 1 GB. If players don't have to follow suit, much more than ten cards is out of reach. So it is with one suit, where thirteen cards take about 30 s. A deal of one suit is searched as if that suit were trumps, so it takes the same time either way.

**One player against three can be slow, with trumps,** even under `follow: suit`. Of 14 ten-card deals of thirty suits, one was stopped at 20 s, and so was one of 14 sixteen-card deals of four suits. Others of both kinds have been stopped at 150 s, in up to 900 MB.

### In points
These are for random, finished deals of four suits under `follow: suit`, on four cores of a shared machine. There were 40 of each kind and size, or 30 for the last. Half had trumps, or all in the second row, and a fifth had one player against three or partners side by side.

| Points | Eight cards: median | Slowest | Ten cards: median | Slowest |
|-|-|-|-|-|
| 11, 10, 4, 3 and 2 for each suit's top cards | 0.01 s | 0.02 s | 0.06 s | 1 s |
| the same and 10 for the last trick, with `void: trump` and `beat: in-trumps` | 0.01 s | 0.04 s | 0.02 s | 0.4 s |
| 0 to 20 for each card, at random | 0.01 s | 0.03 s | 0.06 s | 0.7 s |
| 1 or -1 for the last trick alone | under 0.01 s | 0.01 s | 0.01 s | 0.2 s |
| -1 for each heart, and -13 for one spade | 0.01 s | 0.03 s | 0.03 s | 0.1 s |
| -1 for each trick | 0.01 s | 0.04 s | 0.05 s | 0.4 s |
| -11, -10, -4, -3 and -2 for each suit's top cards | 0.02 s | 0.04 s | 0.2 s | 2 s |
| -1000 to 1000 for each card and both additions, at random | 0.03 s | 0.2 s | 0.5 s | 6 s |

These are from `slow/speed_usual_points.stet`, with twenty random, finished deals for each split:

| Sides | Ten cards, with -11 to -2: median | Slowest | Thirteen cards of Hearts: median | Slowest |
|-|-|-|-|-|
| the usual partners | 0.3 s | 1.1 s | 1.1 s | 55 s |
| partners side by side | 0.2 s | 1.4 s | 1.1 s | 21 s |
| one against three | 0.3 s | 1.4 s | 0.8 s | 12 s |

And these are for the opening leads of four particular deals:

| Deal | Written out in | Time |
|-|-|-|
| a hard deal of Hearts, with thirteen cards and one against three | examples/hard/hearts.deal | 20 s, in 550 MB |
| a hard deal of ten cards, with penalties and one against three | examples/hard/one_against_three.deal | 1 s, in 60 MB |
| a composed deal of ten cards, with rewards and the usual partners | examples/hard/composed.deal | 35 s, in 460 MB |
| all thirteen trumps in one hand | examples/hard/all_trumps.deal | under 0.01 s |

A deal like the last is that quick whatever the points, rules, sides and leader. The slowest of 400, with thirteen or sixteen cards, took 0.04 s.

**These kinds are still slow,** even with four suits and `follow: suit`:
- **Composed deals in which each hand has two suits and the ranks alternate.** The one above takes 35 s, or 40 s with trumps, where the aim is 10 s.
- **Rewards and penalties mixed, with every card different.** Of ten deals of ten cards with one player against three, the slowest took 16 s, and with partners side by side 10 s. Expect rarer ones to be several times slower.
- **One player against three under a duty to beat,** since the shortcut for that split doesn't apply. Of twenty ten-card deals with penalties and `beat: in-trumps`, the slowest took 8 s.
- **A few deals of thirteen-card Hearts,** as above. Expect a rare one to take over a minute.

Other games are slower too. These have 11, 10, 4, 3 and 2 for each suit's top cards, and there were only two to ten deals of each:

| Game | Median | Slowest |
|-|-|-|
| ten cards, two suits or eight | 0.07 s | 0.4 s |
| ten cards, `follow: suit-or-trump` | 0.7 s | 6 s |
| ten cards, one suit | 4 s | over 20 s |
| eight cards, `follow: any-card` | 0.6 s | 18 s |
| ten cards, `follow: any-card` | over 20 s | |
| thirteen cards | 2 s | 14 s |
| sixteen cards | over 40 s | |

So sixteen cards in points are out of reach, unless the deal is a simple one. But if every trick is the same reward, as with just `trick-points: 10`, a deal takes as long as it does in tricks. Each core has its own table, so more cores use more memory.

### The networks
The search for tricks tries first the cards that two small neural networks like best. Their weights are in weights/, with a file for each kind of game, and they change only the time, never an answer. After a change to src/tricks/features.stet or to that search, train each kind again:

    stet build train/main.stet -o tmp/train
    tmp/train suit-or-trump --deals 1500 --generations 4 > tmp/new.bin &&
      mv tmp/new.bin weights/suit_or_trump.bin

That takes a few minutes, and starts from the weights that are there. With `--deals 0`, or so few that they give nothing to train on, it exits with 2 and prints no weights. If the number of features has changed, start from a file of zeros with 16 bytes for each. Time the result, since runs differ by a tenth or so.

## What's proved, and what's tested
There are two searches. In short, **the search for points is proved exact. The search for tricks is only tested, and it's proved that if its answers are right, so is every number and mistake that's worked out from them.** A deal in points also goes to the search for tricks if every trick is the same reward, as with just `trick-points: 10`.

The claims are stated in terms of src/rulebook.stet, which has the rules above, src/scoring.stet, which adds up the cards, and src/best_play.stet, which defines the score that a side can be sure of. Read those three to judge what the proofs mean.

### Proved
- **Legal cards.** Under every `follow`, `void` and `beat` rule, the cards offered are exactly those that the rule allows, and there's always one. A deal that's accepted has only legal plays, and no legal card is refused as illegal.
- **Tricks.** Play goes round in order. The highest trump takes a trick, or else the highest card of the suit led, and its player leads next.
- **Equivalent cards.** Each legal card is in exactly one group. Two are in the same group exactly when they're of one suit, they're worth the same, and no card in another hand or on the table lies between them. Such cards always score the same.
- **Both sides' tricks total the tricks available, and their points the points.** Each side's best play is defined separately, and the two add up in every position. Each finished trick's worth goes to the side that took it, and what's been taken and what's left always total the whole deal.
- **The numbers, if the search's answers are right.** Each card's number is then what its side can be sure of by playing it, including the card that was played, which isn't searched. Each side's total is then what that side can be sure of.
- **Mistakes, on the same condition.** A play is marked exactly when its side can be sure of less after it than before, and the loss is the difference.
- **Whole suits, on the same condition.** For `--short`, a suit counts as whole exactly when the player holds two or more of it, and every one is legal and has the number shown. Putting its name in the row is only tested.
- **In points, the search's answers are right,** so the numbers, mistakes and whole suits are too. This leaves out deals in which every trick is the same reward. It covers rewards and penalties, every pack, split and rule, and any number of cores. It includes the cards that the search skips, the limits that it carries over from one position to another, and the points that it counts for top trumps without searching. It also includes the shortcut for one player against three, which first lets the three pass the lead among themselves. It isn't proved that the search ends, or how soon.

These proofs begin once the file's words have become cards, ranks, sides, rules and points, and end before the report is written as text. They say nothing about a run that panics, which prints no report.

### Inside the search for tricks
Some of its parts are proved, but not that they add up to an exact answer. A loose search is a shortcut in which one side may pass and keep its cards, to rule out all its discards at once.

| Part | Proved | Only tested |
|-|-|-|
| Cards tried | Whatever the networks say, a card that's tried is among the player's options. Outside a loose search, the loop over them only ends in failure when none is left to try. | That the options are right, and that a card only leaves them once it's ruled out |
| One suit | Treating a deal's only suit as trumps leaves the same cards legal, and each beats the same others. | That the search then gives the same numbers |
| Closing up and merging | Closing up over one card keeps the rest in order. Merging drops exactly the cards just above another of the same hand and suit. | That the search closes up every trick, and numbers the cards back correctly |
| Skipping low cards | When a card fails, another is only skipped with it if they're of one suit, and neither is among those whose ranks mattered. | That those are all the ranks that matter, so that it really would fail |
| Packed bounds | A bound answers exactly the positions with the same holders of the cards that matter, at targets that follow from its own. It leaves out each suit's lowest card, whose holder follows from the lengths. | That what's stored is true |
| Keys | Positions with the same key have the same leader, tricks left and suit lengths. A loose search never has a real one's key. | That the search keeps the lengths, and whether it's loose, up to date |
| Tables | They only answer with a bound that was stored under the same key, however they've grown or forgotten. | That they find what they hold, and stay quick when they're full, which only affect the time |
| Sure tricks | In a real position, a side takes the tricks that are counted by its trumps outlasting the opponents'. | That this count is given the right trumps and target, the counts of winners to cash, every count in a loose search, and which ranks each depends on |
| The small game of trumps | Its cache has a different key for each puzzle of up to twelve trumps, and taking out a trump keeps the rest in order. | That it's given no more, and never promises too much |
| Passing | | That if a pass fails, so does every discard |

### Checked on every run
A failure of any of these is a bug, and ends the program with exit code 101.
- The hands that were read are the same size with no card in common, and each card is in one suit.
- In points, each core is searching this deal, and each answer comes back to the question that it's for.
- In the search for tricks, no two workers' answers contradict each other. Given that check, it's proved that each answer lies between the tricks taken and those plus the tricks left.
- A bound's cards that matter are the highest of their suits, as its packing needs.
- Indexes and arithmetic, wherever the compiler hasn't proved them safe.

### Tested
- **The search for tricks** is compared with check/plain.stet, a simple one that's proved exact, on random deals under all the rules and with one to five workers. Deals that differ only in their low cards share a table, so that a bound which claims too much gets used, and passing begins as late as two tricks from the end. Each count of sure tricks is also tried by itself, with the other cards dealt again.
- **Sizes.** The gate compares about 2,500 deals of three to seven cards a hand that way, with one to thirty suits, and 30 four-suit deals of ten from the opening lead on. `stet run slow/random_tricks.stet` takes about twenty minutes over 22,000, of which 242 have eight to ten. Beyond that, the endings of sixteen-card deals are compared, and one such deal has to give the same numbers when it's solved for either side.
- **Eight to ten cards under `follow: any-card`** are too many for the plain search, so there the search is checked against itself. Each answer has to follow from the answers a card later, and stay the same when the cards are tried in a poor order. The gate does that for every legal card in a random play of 160 eight-card deals, 45 of nine and 58 of ten, with and without trumps. The larger ones were picked for being quick, and `stet run slow/random_any_card.stet` takes about six minutes over 860, with none left out. Two more deals have to give known reports.
- **A full table** is tested at its real size. slow/speed_full_table.sh solves a deal that fills it.
- **Points that are the same reward for every trick** are worked out from the tricks, and that step is only tested, against the model below and on one deal of sixteen cards.
- **The search for points** is compared with the plain one too, on about 2,000 deals of four to eight cards a hand. On 26 of eight and ten, the two sides' points have to add up, and even points have to match the search for tricks. slow/random_points.stet does the same with about 10,000.
- **Times in points** are only tested. The gate checks that a hand of all the trumps is solved at once, under any rules, and times one hard deal of one against three. slow/speed_usual_points.stet and slow/speed_hard_points.sh time more.
- **The rules and the whole review,** in tricks and in points, are also compared with a model that shares no code with the program or its claims, up to four cards a hand.
- **Reading the deal file and printing the report** are only tested. That includes the lines about points and their refusals, the order of a row's groups, where a comment begins, that the other spaces read as plain ones, and that no name can be taken for one of the report's marks. For `--short`, it includes finding a card's suit and its name, leaving out a name that would mislead, and that nothing else in the report changes.
