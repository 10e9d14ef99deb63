// Describes a player's choice to a network. A feature is a small fact, such as "two trumps, and the
// next player has none", and each has a number. The networks have to be trained again after any
// change here.
import /src/cards { Card, Cards, above, below, has, highest, lowest }
import /src/game { Game, Hands, Seat, SuitEnds, Trick, live, seat_count }
import ./bound { Goal }
import ./outlook { Outlook, look_ahead }

// Features come in groups, of which just one member is true. These are the groups' sizes.
const needs_size = 6 * 6         // The tricks that each side needs, from 1 to 6.
const partners_size = 2 * 2 * 2  // Whether each of the other players is a partner.
const margins_size = 7 * 7       // Each side's margin, from -3 to 3.
const holders_size = 4 * 4 * 4   // A seat for each of three cards.
const rank_size = 4 * 4          // Two counts of the cards above or below one, from 0 to 3.
const winners_size = 5 * 5       // Two hands' winners, from 0 to 4.
const lengths_size = 6 * 6       // Two hands' cards of a suit, from 0 to 5.
const neighbors_size = 4 * 4     // Who has the next card up and the next down, if anyone.
const outlook_size = 2 * 7       // Whether a lead is covered, and its replies, from 0 to 6.
const contest_size = 3 * 3 * 2   // Who's winning, what trumps have done, and whether it's covered.
const strength_size = 3 * 2      // Whether a card loses, may win or will, and whether it's covered.

// Some groups have a copy for each of these.
const lead_roles = 2   // A plain suit, or trumps.
const reply_roles = 3  // A discard, the suit led, or trumps.
const reply_places = seat_count - 1

// Each total is beside the function whose groups it adds up. A network has the features that a
// player's cards share, and then those of a single card.
const first_of_lead = leader_total
pub const lead_count = first_of_lead + lead_total
const first_of_reply = replier_total
pub const reply_count = first_of_reply + reply_total

// A position from one player's seat. That player's hand is first, and the next player's is second.
pub data View {
  seat: Seat,
  hands: Hands,
  own: Cards,  // The cards of the player's side.
  opposing: Cards,
  partners: Int,  // A bit for each of the other three seats.
  needed: Int,    // How many tricks the side needs, and how many the other side does.
  feared: Int,
}

// The cards on the table are left out.
pub inline fn View.new(game: Game, goal: Goal, seat: Seat, table: Cards) -> View {
  side = game.sides[seat]
  second_needs = goal.tricks_left - goal.target + 1
  (needed, feared) = if side == :first {
    (goal.target, second_needs)
  } else {
    (second_needs, goal.target)
  }

  (one, two, three) = ((seat + 1) % seat_count, (seat + 2) % seat_count, (seat + 3) % seat_count)
  own = game.held_by(side, goal.hands) & ~table
  View {
    seat,
    hands: [
      goal.hands[seat] & ~table,
      goal.hands[one] & ~table,
      goal.hands[two] & ~table,
      goal.hands[three] & ~table,
    ],
    own,
    opposing: live(goal.hands) & ~table & ~own,
    partners: Int(game.sides[one] == side)
      + 2 * Int(game.sides[two] == side)
      + 4 * Int(game.sides[three] == side),
    needed,
    feared,
  }
}

// Reports one feature from a group of `size`, which begins at `next`, and moves on to the next
// group.
inline fn pick(edit next: Int, size: Int, index: Int, report: fn(Int)) {
  report(next + index)
  next += size
}

// The same for a group that has several copies, of which this uses the one numbered `which`.
inline fn pick_in(edit next: Int, which: Int, copies: Int, size: Int, index: Int, report: fn(Int)) {
  pick(edit next, copies * size, which * size + index, report)
}

// Combines two counts, each of which stops at `most`.
inline fn counts(one: Cards, other: Cards, most: Int) -> Int {
  min(one.count_ones(), most) * (most + 1) + min(other.count_ones(), most)
}

// How far each side is from its goal, if it takes a trick with each of these cards.
inline fn View.margins(self, winners: Cards) -> Int {
  own = @needed - (@own & winners).count_ones()
  opposing = @feared - (@opposing & winners).count_ones()
  7 * (own.clamp(-3, 3) + 3) + opposing.clamp(-3, 3) + 3
}

// Who holds three neighboring cards of a suit, after `skipped` from its top.
inline fn View.holders(self, suit: Cards, skipped: Int) -> Int {
  shift = (suit | 1).leading_zeros()
  odd = (((@hands[1] | @hands[3]) & suit) << shift) >> (61 - skipped)
  late = (((@hands[2] | @hands[3]) & suit) << shift) >> (61 - skipped)
  Int(odd & 7) + 8 * Int(late & 7)
}

inline fn View.holder(self, card: Card) -> Int {
  Int(has(@hands[1] | @hands[3], card)) + 2 * Int(has(@hands[2] | @hands[3], card))
}

const goal_total = needs_size + winners_total

inline fn of_goal(edit next: Int, game: Game, view: View, report: fn(Int)) {
  pick(edit next, needs_size, (min(view.needed, 6) - 1) * 6 + min(view.feared, 6) - 1, report)
  if game.trumps == 0 {
    next += winners_total
  } else {
    of_winners(edit next, view, game.trumps, game.trumps, report)
  }
}

const winners_total = 2 * winners_size + margins_size

inline fn of_winners(edit next: Int, view: View, counted: Cards, winners: Cards, report: fn(Int)) {
  pick(edit next, winners_size, counts(view.hands[0] & counted, view.hands[2] & counted, 4), report)
  pick(edit next, winners_size, counts(view.hands[1] & counted, view.hands[3] & counted, 4), report)
  pick(edit next, margins_size, view.margins(winners), report)
}

const rank_total = seat_count * rank_size  // For each role.

// Each hand's cards above and below one card, in a suit that has one of `roles` roles.
inline fn of_rank(
  edit next: Int,
  view: View,
  suit: Cards,
  card: Card,
  role: Int,
  roles: Int,
  report: fn(Int),
) {
  (higher, lower) = (suit & above(card), suit & below(card))
  var found = [0; seat_count]
  for seat in 0..seat_count {
    found[seat] = counts(view.hands[seat] & higher, view.hands[seat] & lower, 3)
  }

  for seat in 0..seat_count {
    pick_in(edit next, role, roles, rank_size, found[seat], report)
  }
}

const leader_total = goal_total + partners_size + holders_size + winners_total

// The features that all of a leader's cards share.
pub inline fn of_leader(game: Game, ends: SuitEnds, view: View, report: fn(Int)) {
  var next = 0
  of_goal(edit next, game, view, report)
  pick(edit next, partners_size, view.partners, report)
  pick(edit next, holders_size, view.holders(game.trumps, 0), report)
  tops = cards.top_runs(view.own, ends.tops) | cards.top_runs(view.opposing, ends.tops)
  of_winners(edit next, view, tops & ~game.trumps, tops | game.trumps, report)
}

const lead_total =
  lead_roles * (rank_total + 2 * holders_size + 2 * lengths_size + neighbors_size + outlook_size)

pub inline fn of_lead(game: Game, goal: Goal, view: View, card: Card, report: fn(Int)) {
  var next = first_of_lead
  suit = game.suit_of[card]
  role = Int(has(game.trumps, card))
  of_rank(edit next, view, suit, card, role, lead_roles, report)
  pick_in(edit next, role, lead_roles, holders_size, view.holders(suit, 0), report)
  pick_in(edit next, role, lead_roles, holders_size, view.holders(suit, 3), report)

  across = counts(view.hands[0] & suit, view.hands[2] & suit, 5)
  beside = counts(view.hands[1] & suit, view.hands[3] & suit, 5)
  pick_in(edit next, role, lead_roles, lengths_size, across, report)
  pick_in(edit next, role, lead_roles, lengths_size, beside, report)

  others = (view.own | view.opposing) & ~view.hands[0] & suit
  (higher, lower) = (others & above(card), others & below(card))
  next_up = if higher == 0 { 0 } else { view.holder(lowest(higher)) }
  next_down = if lower == 0 { 0 } else { view.holder(highest(lower)) }
  pick_in(edit next, role, lead_roles, neighbors_size, 4 * next_up + next_down, report)

  outlook = look_ahead(game, goal.hands, game.play(Trick.new(view.seat), card), view.seat, 0)
  prospects = 7 * Int(outlook.is_covered) + min(outlook.replies, 6)
  pick_in(edit next, role, lead_roles, outlook_size, prospects, report)
}

const replier_total = goal_total + reply_places * partners_size + contest_size + rank_size

// The features that all of a later player's cards share.
pub inline fn of_replier(
  game: Game,
  view: View,
  trick: Trick,
  place: Seat,
  outlook: Outlook,
  report: fn(Int),
) {
  var next = 0
  of_goal(edit next, game, view, report)
  pick_in(edit next, place - 1, reply_places, partners_size, view.partners, report)
  since_winner = (view.seat + 3 - trick.winner) % seat_count
  trumping = if trick.led == game.trumps { 2 } else { Int(has(game.trumps, trick.best)) }
  pick(edit next, contest_size, 6 * since_winner + 2 * trumping + Int(outlook.is_covered), report)
  higher = game.suit_of[trick.best] & above(trick.best)
  pick(edit next, rank_size, counts(view.own & higher, view.opposing & higher, 3), report)
}

const reply_total = reply_roles * (rank_total + reply_places * strength_size)

pub inline fn of_reply(
  game: Game,
  view: View,
  trick: Trick,
  place: Seat,
  outlook: Outlook,
  card: Card,
  report: fn(Int),
) {
  var next = first_of_reply
  role = max(2 * Int(has(game.trumps, card)), Int(has(trick.led, card)))
  of_rank(edit next, view, game.suit_of[card], card, role, reply_roles, report)
  strength = Int(has(trick.beaters, card)) + Int(has(outlook.safe, card))
  (which, copies) = ((place - 1) * reply_roles + role, reply_places * reply_roles)
  pick_in(edit next, which, copies, strength_size, 2 * strength + Int(outlook.is_covered), report)
}
