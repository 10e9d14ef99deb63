// A quick look at who can still take a trick, for guessing which card to play.
import /src/cards { Cards, highest }
import /src/game { Game, Hands, Seat, Trick, seat_count }

// How a trick looks for one side, leaving out the card that's being chosen.
pub data Outlook {
  safe: Cards,       // The cards that beat all that the opponents have played or still can.
  is_covered: Bool,  // Whether the side has played one of those, or a partner still can.
  replies: Int,      // Roughly how many different cards the opponents can still play.
}

// `place` is how many play before the chooser.
pub inline fn look_ahead(
  game: Game,
  hands: Hands,
  trick: Trick,
  chooser: Seat,
  place: Seat,
) -> Outlook {
  side = game.sides[chooser]

  // A trump that can be played at any time is worth as much later, so assume that it's kept.
  are_trumps_kept = game.rules.is_trumping_optional() and trick.table & game.trumps == 0
  kept = if are_trumps_kept { game.trumps } else { 0 }
  var threats: Cards = 0, help: Cards = 0, replies = 0
  for later in 1..seat_count - place {
    seat = (chooser + later) % seat_count
    playable = game.allowed_by_suit(trick.led, hands[seat]) & ~kept
    if game.sides[seat] == side {
      help |= playable
    } else {
      threats |= playable
      replies += (playable & ~(playable >> 1)).count_ones()
    }
  }

  threats &= trick.beaters
  if threats == 0 {
    is_covered = game.sides[trick.winner] == side or help & trick.beaters != 0
    return Outlook { safe: trick.beaters, is_covered, replies }
  }

  strongest = highest(if threats & game.trumps != 0 { threats & game.trumps } else { threats })
  safe = game.beaters(strongest)
  Outlook { safe, is_covered: help & safe != 0, replies }
}
