# tricks

After a hand of cards, everyone wants to know whether it could have been won. This program tells you, for four-player trick-taking games, including ones that you invent. You give it the hands, the rules and the cards as they were played. With every card face up, it works out how many tricks or points each legal card could get, and marks the plays that gave some away.

## An example
A deal is a text file. This one is in examples/squeeze.deal:

    hand South: 4S 2H AC
    hand West:  KS QS AH
    hand North: AS JS KH
    hand East:  3H 7D 6D

    lead: South
    play: AC QS JS 6D
    play: 4S KS AS 7D
    play: KH 3H 2H AH

Build the program, and run it on that file:

    stet build -o tmp/tricks
    tmp/tricks examples/squeeze.deal

It prints this report:

    3 tricks, no trumps
    With best play: South+North 3, West+East 0
    Each number is the tricks that the player's side can be sure of, in all, by playing
    one of the cards after it. Cards joined by = are equivalent.

    Trick 1
      South  AC    3: AC   1: 4S 2H
      West   QS    0: KS=QS AH
      North  JS ?  3: KH   2: JS   1: AS
      East   6D    1: 3H 7D=6D
      South takes it.

    Trick 2
      South  4S    2: 4S 2H
      West   KS    1: KS
      North  AS    2: AS
      East   7D    1: 3H 7D
      North takes it.

    Trick 3
      North  KH    2: KH
      East   3H    1: 3H
      South  2H    2: 2H
      West   AH    1: AH
      West takes it.

    Result: South+North 2, West+East 1
    Mistake in trick 1: North's JS gave away 1 trick. Best was KH.

## Reading the report
Each row has a player, the card that they played, and then every card that they could have played. A number is what their side can be sure of against the best replies, counting the tricks already taken. So in the first trick, North could have made sure of three tricks with the `KH`, but the `JS` left only two. The `?` marks that as a mistake.

Cards joined by `=` are equivalent. They're of one suit and worth the same, and no card in another hand or on the table lies between them.

With `--short`, before or after the file, a suit's name stands for any of the player's cards in that suit. West's first row then ends in `0: spades AH`. A suit is named only if the player has two or more of it, and they're all legal and have the same number. An invented suit is still spelled out if its name contains `=` or `?`, or is also the name of a card in the pack, dealt or not.

With no file, the program reads standard input. It exits with 1 for a bad deal or an illegal play, 2 for a bad option or an unreadable file, 3 if the output was lost, and 141 if its pipe was closed.

## Writing a deal
Only the four hands are required. The lines may come in any order, and only `play` and `points` may be repeated. The highest trump takes a trick, or else the highest card of the suit led, and its player leads next. examples/weather.deal is an invented game with its own pack.

| Line | Meaning | If it's left out |
|-|-|-|
| `hand NAME: CARDS` | There are four of these, in the order of play. They're the same size, from 1 to 16 cards. | |
| `suit NAME: CARDS` | This is a suit of your own pack, from its highest card down. | The suits are spades, hearts, diamonds and clubs. Aces are high, and cards are written like `AS` and `10H`. |
| `sides: A B / C D` | These are the two sides, which may be one player against three. | The first and third hands are partners. |
| `trump: SUIT` | This is the trump suit. | `none` |
| `follow: RULE` | A player who holds the suit led has to play `suit`, `suit-or-trump` or `any-card`. | `suit` |
| `void: RULE` | A player who doesn't hold it may play `any-card`, or has to play a `trump` if they have one. | `any-card` |
| `beat: RULE` | This applies to the cards that `follow` and `void` allow. With `always`, a player who can beat the best card on the table has to. With `in-trumps`, a player who could beat it with a trump can't play a trump that's too low. | `optional` |
| `points N: CARDS` | Each of these cards is worth N. One that isn't dealt counts for nothing. | A card is worth 0. |
| `trick-points: N` | Every trick is worth N more than its cards. | 0 |
| `last-trick-points: N` | The last trick is worth a further N. | 0 |
| `lead: NAME` | This player leads to the first trick. | The first hand leads. |
| `play: CARDS` | These are the cards in the order played, read from the top line down. If they stop early, the report shows the next player's choices. | The report shows the opening leads. |

A deal with any of the three lines about points is scored in points, even if they're all 0, and then so is every number and mistake in its report. The side that takes a trick gets the points of its four cards and any additions. The report gives that after each trick, and the whole deal's points on its first line.

N is a whole number from -1000 to 1000, written as digits with an optional `-`, and a card can only be given points once. Each side wants as many points as it can get, so a penalty is negative, and `trick-points: -1` is a game of avoiding tricks.

Names are single words. A card's name can't contain `=`, `:` or `?`, even if it isn't dealt, and a player's can't contain `/` or `+`. A `#` starts a comment at the start of a line, after white space, or straight after the line's first colon. Anywhere else it's part of its word, as in `F#`. A no-break space counts as a plain one, and so do U+1680, U+2000 to U+200A, U+202F, U+205F and U+3000.

## How long it takes
With four suits and `follow: suit`, a deal of ten cards a hand usually takes about 0.01 s in tricks, and under a second in points. The program uses up to eight cores, and `STET_CORES=1` keeps it to one. The report is the same either way.

Some kinds of deal are far slower. These times are on four cores, and most are the worst of a few dozen random deals or fewer, so expect rare ones to be worse. Unless it says otherwise, a row has ten cards a hand, four suits and `follow: suit`.

| Scored in | Kind of deal | It can take |
|-|-|-|
| tricks | two suits, or eight or more, under various rules, as in examples/hard/eight_suits.deal | 10 s to a minute, in 1 GB |
| tricks | trumps, `follow: any-card` and `void: trump` | 82 s |
| tricks | thirteen cards, with `follow: suit-or-trump` | 5 s |
| tricks | thirteen cards of one suit | 30 s |
| tricks | one against three, with trumps, and thirty suits or sixteen cards | over 150 s |
| points | each hand has two suits and the ranks alternate, as in examples/hard/composed.deal | 35 to 45 s |
| points | rewards and penalties mixed, with every card different | 16 s |
| points | one against three, under a duty to beat | 8 s |
| points | thirteen cards of Hearts, as in examples/hard/hearts.deal | 20 s, and rarely over a minute |
| points | thirteen cards, with rewards | 14 s |
| points | `follow: suit-or-trump` | 6 s |
| points | `follow: any-card` | over 20 s, or 18 s for eight cards |
| points | one suit | over 20 s |
| points | sixteen cards | over 40 s |

Sixteen cards in points are out of reach unless the deal is a simple one. So is much more than ten cards if there's only one suit, or nobody has to follow. The other three deals in examples/hard/ rely on shortcuts, and take about a second or less.

## What's proved, and what's only tested
The program has two searches. **The search for points is proved to give exact answers. The search for tricks is only tested.** A deal in points goes to the tested search too if every dealt card has the same points, the last trick adds nothing, and a trick is worth more than 0.

The proofs begin once the file's words have become cards and rules, and end before the report is written as text. These are proved for every deal:
- The cards offered are exactly those that the rules allow. A deal that's accepted has only legal plays, and no legal card is refused as illegal.
- Play goes round in order, and each trick goes to the player that the rules say.
- Cards are joined exactly when they're equivalent, and such cards always score the same.
- What the two sides can be sure of adds up to all the tricks or points in the deal.

These are proved for a deal that goes to the search for points. For any other, they're proved only if the search for tricks answers correctly.
- Each card's number is exactly what its side can be sure of by playing it, and each side's total is exact too.
- A play is marked exactly when its side can be sure of less after it than before, and the loss is the difference.
- For `--short`, a suit qualifies exactly when the player has two or more of it, all legal and with the number shown.

These are only tested:
- The search for tricks is compared with a simple search that's proved exact, on thousands of random deals under all the rules. Most have three to seven cards a hand, and a few have ten. Deals that are too large for the simple search are checked by their endings, or by whether their answers agree with each other.
- Turning that search's tricks into points is compared with a separate model of the game. So are the rules and both searches, up to four cards a hand.
- Reading the deal file and printing the report, with or without `--short`, are tested on examples and random input.
- The times are measured, and it isn't proved that a search ends.

Each run also checks some of its own work, such as that its cores don't contradict each other. If a check fails, that's a bug, and the program exits with 101 and prints no report.

## For programmers
A change has to pass `stet prove --thorough`, and then `stet test --thorough --scripts`. NOTES.md has the rules that must always hold. To judge what the proofs mean, read src/rulebook.stet, src/scoring.stet and src/best_play.stet, which define the rules, the points and best play.

| Folder | What's there |
|-|-|
| src/ | The command, and all that the searches share. solver.stet chooses between them, and question.stet says what they're asked. |
| src/tricks/ | The search for tricks. Begin with trick_solver.stet. |
| src/points/ | The search for points. Begin with point_solver.stet. Neither search imports the other. |
| src/command/ | Tests of the whole command, by subject. Other tests are beside their modules. |
| check/ | The simple search, and the checks on random deals. Like src/model.tests, it's kept separate from the code that it checks. |
| test/ | Scripts that check random deals, known reports and times. |
| slow/ | Longer scripts, to run by hand after a change to a search. |
| train/, weights/ | The trainer and the weights of the small neural networks that order the cards in the search for tricks. train/main.stet says when and how to run it. |

Each search has a shortcut that first tries an easier game for one side, since a side that fails there fails in the real game too. In tricks it's the *loose search* of src/tricks/search.stet, where a side may pass in place of discarding, and that's only tested. In points it's the *team game* of src/team_play.stet, where three partners may share the lead, and that's proved.

Some parts of the search for tricks are proved, such as that its tables only answer with what was stored in them, and that the networks only choose among the cards that they're offered. The claims are beside the code, and `stet prove --list-claims` lists them. They don't add up to a proof of its answers.
