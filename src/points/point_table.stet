// What's known of the first side's score from positions between tricks, in a deal with points. It's
// filed by pattern, so limits that were found for one position also serve for others like it.
import /src/cards { Cards }
import /src/game { Game, Hands, Seat, max_hand, seat_count }
import /src/hashing { golden }
import /src/rulebook { is_valid }
import /src/team_play { Team }
import ./patterns { Patterns, position_of, score_of }

pub data Limits { at_least: Int, at_most: Int }

pub spec fn Limits.has(self, score: Int) -> Bool { @at_least <= score <= @at_most }

pub inline fn Limits.width(self) -> Int { @at_most - @at_least }

// Returns the limit that says whether a target is reached, if either does.
pub inline fn Limits.settle(self, target: Int) -> Int? {
  if target <= @at_least { @at_least } else if target > @at_most { @at_most } else { none }
}

// Returns what's known once a search for the target has given a bound.
pub inline fn Limits.with_bound(self, target: Int, bound: Int) -> Limits {
  if bound >= target {
    Limits { ..self, at_least: bound }
  } else {
    Limits { ..self, at_most: bound }
  }
}

// A position between tricks, as the table knows it.
pub data Spot { leader: Seat, cards: Cards, pattern: Cards }

pub spec fn Spot.is_of(self, game: Game, dealt: Hands) -> Bool {
  is_valid(game, position_of(dealt, @cards, @leader))
}

// A slot with no cards is free.
data Slot { pattern: Cards = 0, cards: Cards = 0, at_least: i32 = 0, at_most: i32 = 0 }

spec fn Slot.is_true(self, game: Game, team: Team, dealt: Hands, leader: Seat) -> Bool {
  opaque
  Spot { leader, cards: @cards, pattern: @pattern }.is_of(game, dealt)
    and @at_least <= score_of(game, team, dealt, @cards, leader) <= @at_most
}

// A pattern has only one row, where the newest slot is first and the oldest is forgotten.
const row_size = 16
type Row = [Slot; row_size]

const empty_row: Row = [Slot {}; row_size]

type Shelf { rows: List<Row> = List.filled(1, empty_row), slots_used: Int = 0 }

spec fn Shelf.holds(self, slot: Slot) -> Bool {
  slot.cards != 0 and any row in @rows {
    any at in 0..row_size { row[at] == slot }
  }
}

// It has a shelf for each leader and number of tricks left, so that the many cheap positions never
// push out a costly one.
pub type PointTable {
  pub readonly patterns: Patterns,
  shelves: List<Shelf> = List.filled((max_hand + 1) * seat_count, Shelf {}),
  most_slots: Int,
}
  claim every i, shelf in @shelves {
    every slot: Slot {
      if shelf.holds(slot) {
        slot.is_true(@patterns.game, @patterns.team, @patterns.dealt, i % seat_count)
      }
    }
  }

// The table is for positions that can arise from these hands.
pub fn PointTable.new(game: Game, team: Team, dealt: Hands, most_slots: Int) -> PointTable {
  proved require team_play.is_allowed(game, team)
  claim result.is_for(game, team, dealt)

  PointTable { patterns: Patterns.new(game, team, dealt), most_slots }
}

pub spec fn PointTable.is_for(self, game: Game, team: Team, dealt: Hands) -> Bool {
  @patterns.game == game and @patterns.team == team and @patterns.dealt == dealt
}

pub inline fn PointTable.spot(self, left: Cards, leader: Seat) -> Spot {
  Spot { leader, cards: left, pattern: @patterns.of(left) }
}

inline fn Spot.shelf(self) -> Int { @cards.count_ones() / seat_count * seat_count + @leader }

inline fn Shelf.home(self, pattern: Cards) -> Int {
  hash = pattern *% golden
  Int(((hash ^ (hash >> 32)) *% golden).mul_high(u64(@rows.size)))
}

// Narrows some limits by what's known of a position's pattern, until they settle the target.
pub inline fn PointTable.recall(self, spot: Spot, limits: Limits, target: Int) -> Limits {
  spec game = @patterns.game
  spec team = @patterns.team
  spec dealt = @patterns.dealt

  proved require spot.is_of(game, dealt),
    limits.has(score_of(game, team, dealt, spot.cards, spot.leader))
  claim result.has(score_of(game, team, dealt, spot.cards, spot.leader))

  shelf = @shelves[spot.shelf()]
  var known = copy limits
  for slot in shelf.rows[shelf.home(spot.pattern)] {
    invariant known.has(score_of(game, team, dealt, spot.cards, spot.leader))

    // Limits only get wider as they're carried over, so most slots can be passed by at a glance.
    may_settle = (target <= slot.at_least) | (target > slot.at_most)
    if not ((slot.pattern == spot.pattern) & may_settle) or slot.cards == 0 { continue }
    prove shelf.holds(slot)
    prove slot.is_true(game, team, dealt, spot.leader)
    (least, most) = @patterns.change(slot.cards, spot.cards, spot.leader) else continue
    known = Limits {
      at_least: max(known.at_least, slot.at_least + least),
      at_most: min(known.at_most, slot.at_most + most),
    }

    if known.settle(target) is not none { break }
  }

  known
}

pub inline fn PointTable.remember(edit self, spot: Spot, limits: Limits) {
  spec game = (old @patterns).game
  spec team = (old @patterns).team
  spec dealt = (old @patterns).dealt

  proved require spot.is_of(game, dealt),
    limits.has(score_of(game, team, dealt, spot.cards, spot.leader))
  claim @patterns == old @patterns

  (at_least, at_most) = (i32(limits.at_least), i32(limits.at_most))
  slot = Slot { pattern: spot.pattern, cards: spot.cards, at_least, at_most }
  edit shelf = @shelves[spot.shelf()]
  shelf.put(slot)
  slots = shelf.rows.size * row_size
  if 2 * shelf.slots_used > slots and slots < @most_slots { shelf.grow() }
}

inline fn Shelf.put(edit self, slot: Slot) {
  claim every each: Slot {
    if @holds(each) { each == slot or (old self).holds(each) }
  }

  edit row = @rows[@home(slot.pattern)]
  replaced = row.find_where(it => it.cards == slot.cards) else (row_size - 1)
  @slots_used += Int(row[replaced].cards == 0)
  for at in reverse 0..replaced { row[at + 1] = row[at] }
  row[0] = slot
}

fn Shelf.grow(edit self) {
  claim every each: Slot {
    if @holds(each) { (old self).holds(each) }
  }

  smaller = replace(edit self, Shelf { rows: List.filled(2 * @rows.size, empty_row) })
  for row in smaller.rows {
    for slot in reverse row {
      if slot.cards != 0 { @put(slot) }
    }
  }
}
