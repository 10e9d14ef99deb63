// Two small neural networks that score cards: one for leads, and one for the other three players.
// The program in train/ makes their weights. They only affect how long a search takes.
import /src/game { Game }
import ./features

// Each kind of game has its own weights.
pub type Kind = suit | suit_with_trumps | suit_or_trump | any_card | any_card_with_trumps | one_suit

pub fn Kind.of(game: Game) -> Kind {
  if game.has_one_suit() { return :one_suit }
  match (game.rules.follow, game.trumps != 0) {
    (:suit | :suit_or_trump, false) => :suit
    (:suit, true) => :suit_with_trumps
    (:suit_or_trump, true) => :suit_or_trump
    (:any_card, false) => :any_card
    (:any_card, true) => :any_card_with_trumps
  }
}

// The networks are used when at least this many tricks are left. Later on, rules of thumb do as
// well, but they're mostly about which suit to play.
pub fn Kind.networks_from(self) -> Int {
  if self == :one_suit { 3 } else { 5 }
}

const suit_weights: [u8] = embed "../../weights/suit.bin"
const suit_with_trumps_weights: [u8] = embed "../../weights/suit_with_trumps.bin"
const suit_or_trump_weights: [u8] = embed "../../weights/suit_or_trump.bin"
const any_card_weights: [u8] = embed "../../weights/any_card.bin"
const any_card_with_trumps_weights: [u8] = embed "../../weights/any_card_with_trumps.bin"
const one_suit_weights: [u8] = embed "../../weights/one_suit.bin"

pub fn Kind.weights(self) -> [u8] {
  match self {
    :suit => suit_weights
    :suit_with_trumps => suit_with_trumps_weights
    :suit_or_trump => suit_or_trump_weights
    :any_card => any_card_weights
    :any_card_with_trumps => any_card_with_trumps_weights
    :one_suit => one_suit_weights
  }
}

// A network has one hidden layer of this many units.
pub const width = 16

// Each feature has a weight for each unit.
pub type Network<n> { weights: [[i8; width]; n] }

// For each unit, the total weight of the features so far.
pub type Sums = [i16; width]

pub fn Network.start<n>(self) -> Sums { [0; width] }

// A card has fewer than 30 features, each of which adds at most 128, so these sums never wrap. Nor
// does the score, which has half of the units on each side.
pub inline fn Network.add<n>(self, edit sums: Sums, feature: Int) {
  weights = @weights[feature]
  for unit in 0..width { sums[unit] = sums[unit] +% i16(weights[unit]) }
}

const signs: Sums = [1, 1, 1, 1, 1, 1, 1, 1, -1, -1, -1, -1, -1, -1, -1, -1]

// Only units with a positive sum count. The first half are for the card, and the rest against it.
pub inline fn Network.score<n>(self, sums: Sums) -> Int {
  var total: i16 = 0
  for unit in 0..width { total = total +% max(sums[unit], 0) *% signs[unit] }
  total
}

pub type Policy {
  pub readonly leads: Network<features.lead_count>,
  pub readonly replies: Network<features.reply_count>,
  pub readonly networks_from: Int,
}

// The bytes are the weights for leads and then for replies, a feature at a time.
pub fn Policy.from_bytes(kind: Kind, bytes: [u8]) -> Policy {
  require bytes.size == width * (features.lead_count + features.reply_count)

  Policy {
    leads: read_network(bytes),
    replies: read_network(bytes[width * features.lead_count..]),
    networks_from: kind.networks_from(),
  }
}

pub fn Policy.for_game(game: Game) -> Policy {
  kind = Kind.of(game)
  Policy.from_bytes(kind, kind.weights())
}

fn read_network<n>(bytes: [u8]) -> Network<n> {
  var weights = [[i8(0); width]; n]
  for feature, edit row in weights {
    for unit in 0..width { row[unit] = i8.wrap(bytes[feature * width + unit]) }
  }

  Network { weights }
}
