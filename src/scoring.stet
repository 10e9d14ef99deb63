// What the tricks of a deal are worth to the side that takes them.
import ./cards { max_cards }

pub const most_points = 1000

pub type Points = Int where -most_points <= it <= most_points

// A trick is worth its four cards and `trick`, and the last one `last_trick` as well.
pub data Scoring {
  cards: [Points; max_cards] = [0; max_cards],
  trick: Points = 0,
  last_trick: Points = 0,
}

// A deal with no points is scored like this.
pub const in_tricks = Scoring { trick: 1 }
