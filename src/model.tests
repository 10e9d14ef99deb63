// A slow and obvious solver, written from README.md's rules, and random deals to try it on. It
// shares no code with the program, and has no bitmasks, merging or pruning.
import random

pub data Card { suit: Int, rank: Int }

pub fn Card.name(self) -> Text { "s{@suit}r{@rank}" }

pub data Sample {
  suit_count: Int,
  hands: List<List<Card>>,
  sides: List<Int>,  // For each player, 0 or 1.
  trump: Int?,
  follow: Text,
  void: Text,
  beat: Text,
  leader: Int,
  points: Points? = none,
}

pub data Points { cards: Map<Card, Int>, trick: Int, last_trick: Int }

// A number of cards a hand that's few enough for the model to solve.
pub type SmallHand = Int where 1 <= it <= 4

const rank_count = 64

// Any rules, any partnerships, and suits of uneven length: one to five, unless a count is given.
pub fn Sample.random(seed: Int, hand_size: Int, suits: Int? = none) -> Sample {
  var rng = random.new(seed)
  suit_count = suits else rng.between(1, 5)
  var pack = List.filled_by(suit_count * rank_count, i => Card {
    suit: i / rank_count,
    rank: i % rank_count,
  })

  rng.shuffle(edit pack)
  second_side = if rng.chance(0.5) { 0b1010 } else { rng.between(1, 14) }
  Sample {
    suit_count,
    hands: List.filled_by(4, i => copy pack[i * hand_size..(i + 1) * hand_size]),
    sides: List.filled_by(4, i => (second_side >> i) & 1),
    trump: if rng.chance(0.7) { rng.below(suit_count) } else { none },
    follow: pick(edit rng, "suit suit suit-or-trump any-card"),
    void: pick(edit rng, "any-card trump"),
    beat: pick(edit rng, "optional optional in-trumps always"),
    leader: rng.below(4),
  }
}

// The same, with rewards, penalties or both. Often many cards are worth the same, or nothing.
pub fn Sample.random_in_points(seed: Int, hand_size: Int) -> Sample {
  sample = Sample.random(seed, hand_size)
  var rng = random.new(~seed), cards = Map<Card, Int>()
  most = [1, 3, 11, 1000][rng.below(4)]
  (low, high) = [(0, most), (-most, 0), (-most, most)][rng.below(3)]
  share = [0.0, 0.3, 1.0][rng.below(3)]
  for card in sample.hands.flatten() {
    if rng.chance(share) { cards[card] = rng.between(low, high) }
  }

  trick = if rng.chance(0.5) { rng.between(-most, most) } else { 0 }
  last_trick = if rng.chance(0.5) { rng.between(-most, most) } else { 0 }
  Sample { ..sample, points: Points { cards, trick, last_trick } }
}

fn pick(edit rng: random.Rng, choices: Str) -> Text {
  words = choices.words().list()
  words[rng.below(words.size)]
}

// Returns the deal file. The players are P0 to P3.
pub fn Sample.file(self) -> Text {
  var text = ""
  for suit in 0..@suit_count {
    names = List.filled_by(rank_count, i => Card { suit, rank: rank_count - 1 - i }.name())
    text.add("suit s{suit}: {names.join(" ")}\n")
  }

  for player, hand in @hands {
    text.add("hand P{player}: {hand.map(card => card.name()).join(" ")}\n")
  }

  if @points is some(points) {
    for card, worth in points.cards { text.add("points {worth}: {card.name()}\n") }
    text.add("trick-points: {points.trick}\nlast-trick-points: {points.last_trick}\n")
  }

  if @trump is some(suit) { text.add("trump: s{suit}\n") }
  text.add("sides: {@members(0)} / {@members(1)}\nlead: P{@leader}\n")
  text + "follow: {@follow}\nvoid: {@void}\nbeat: {@beat}\n"
}

// The same, with a record of the cards that were played.
pub fn Sample.file_with(self, record: [Card]) -> Text {
  "{@file()}play: {record.map(card => card.name()).join(" ")}"
}

fn Sample.members(self, side: Int) -> Text {
  [0, 1, 2, 3].filter(player => @sides[player] == side).map(player => "P{player}").join(" ")
}

pub data State { hands: List<List<Card>>, leader: Int, table: List<Card> = [] }

pub fn Sample.start(self) -> State { State { hands: @hands, leader: @leader } }

pub fn State.turn(self) -> Int { (@leader + @table.size) % 4 }

// Returns the index of the highest trump, or else of the highest card of the suit led.
fn Sample.best_of(self, table: [Card]) -> Int {
  suit = if table.any(card => @trump == card.suit) { @trump } else { table[0].suit }
  table.find_max_by(card => if suit == card.suit { card.rank } else { -1 }) else panic("no cards")
}

pub fn Sample.legal(self, state: State) -> List<Card> {
  hand = state.hands[state.turn()]
  led = state.table.first() else return hand
  can_follow = hand.any(card => card.suit == led.suit)
  allowed = hand.filter(card => {
    is_trump = @trump == card.suit
    if not can_follow {
      @void == "any-card" or is_trump or not hand.any(other => @trump == other.suit)
    } else {
      @follow == "any-card" or card.suit == led.suit or (@follow == "suit-or-trump" and is_trump)
    }
  })

  winning = allowed.filter(card => @best_of(state.table + [card]) == state.table.size)
  if @beat == "always" and not winning.is_empty() { return winning }
  if @beat == "in-trumps" and winning.any(card => @trump == card.suit) {
    return allowed.filter(card => @trump != card.suit or winning.has(card))
  }

  allowed
}

// Returns the next state, and who took the trick if the card completed one.
pub fn Sample.after(self, state: State, card: Card) -> (State, Int?) {
  var next = State { ..state, table: state.table + [card] }
  next.hands[state.turn()].retain(held => held != card)
  if next.table.size < 4 { return (next, none) }
  winner = (state.leader + @best_of(next.table)) % 4
  (State { hands: next.hands, leader: winner }, winner)
}

// Plays the first `count` cards of the deal at random.
pub fn Sample.random_record(self, count: Int, edit rng: random.Rng) -> List<Card> {
  var state = @start(), record = List<Card>()
  for _ in 0..count {
    card = rng.choice(@legal(state)) else panic("no legal card")
    state = @after(state, card).0
    record.push(card)
  }

  record
}

pub fn Sample.card_worth(self, card: Card) -> Int {
  points = @points else return 0
  points.cards.get(card) else 0
}

// Returns what the trick is worth, if this card is its fourth.
pub fn Sample.trick_worth(self, state: State, card: Card) -> Int {
  points = @points else return 1
  is_last = state.hands[state.turn()].size == 1
  (state.table + [card]).sum(it => @card_worth(it))
    + points.trick
    + Int(is_last) * points.last_trick
}

// Remembers exact states, only so that it can reach larger deals.
pub data Minimax { sample: Sample, known: Map<State, [Int; 2]> = Map() }

// Returns what each side scores from here on, when each player makes the most for their
// own side. The two are counted separately.
pub fn Minimax.outcome(edit self, state: State) -> [Int; 2] {
  if @known.get(state) is some(scores) { return scores }
  side = @sample.sides[state.turn()]
  outcomes = @sample.legal(state).map(card => @outcome_of(state, card))
  best = outcomes.max_by(scores => scores[side]) else [0, 0]
  if state.table.is_empty() { @known[state] = best }
  best
}

pub fn Minimax.outcome_of(edit self, state: State, card: Card) -> [Int; 2] {
  (next, winner) = @sample.after(state, card)
  var scores = @outcome(next)
  if winner is some(player) {
    scores[@sample.sides[player]] += @sample.trick_worth(state, card)
  }

  scores
}
