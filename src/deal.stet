// Reads a deal file: the hands, the partnerships, the rules, any points, and the cards as they
// were played.
import ./cards { Card, Cards }
import ./game { Game, Position, Rules, Seat, Side, Trick, max_hand, seat_count }
import ./lines { Invalid, Keyword, Line, spelled }
import ./pack { Layout, Pack }
import ./rulebook
import ./scoring { Points, Scoring, in_tricks, most_points }

// These divide the sides in a deal file, and join partners in a report.
const reserved_marks = "/+"

pub type Deal {
  pub readonly players: List<Text>,  // Indexed by Seat.
  pub readonly trump_name: Text?,
  pub readonly is_in_points: Bool,
  pub readonly game: Game,
  pub readonly start: Position,
  pub readonly plays: List<Card> = [],
  layout: Layout,
}
  claim rulebook.is_legal_record(@game, @start, @plays)

pub fn Deal.card_name(self, card: Card) -> Str { @layout.names[card] }

// Returns the name of a card's suit, or none if that would be misread in a row.
pub fn Deal.clear_suit_name(self, card: Card) -> Str? {
  if cards.has(@layout.in_unclear_suits, card) { return none }
  for name, suit in @layout.suits {
    if cards.has(suit, card) { return name }
  }

  panic("every dealt card is in a suit")
}

// Lists the cards by suit, and from the highest to the lowest.
pub fn Deal.card_names(self, set: Cards, separator: Str) -> Text {
  var names = List<Text>()
  cards.each_card(set, card => names.push(@card_name(card)))
  names.join(separator)
}

pub fn parse(text: Str) -> Deal {
  all = lines.parse(text)
  pack = Pack.from_lines(all.filter(line => line.keyword == :suit))
  hand_lines = all.filter(line => line.keyword == :hand)
  for line in hand_lines { line.check_name(line.name, "player", reserved_marks) }
  layout = pack.lay_out(dealt_cards(pack, hand_lines))
  players = hand_lines.map(line => line.name)

  var hands = [u64(0); seat_count]
  for seat, line in hand_lines {
    for name in line.words {
      hands[seat] |= cards.only(layout.card(name) else panic("every dealt card has a bit"))
    }
  }

  var trump_name: Text? = none, trumps: Cards = 0
  if find(all, :trump) is some(line) and line.only_word() != "none" {
    name = line.only_word()
    trumps = layout.suits.get(name)
      else fail line.invalid("trump is one of: {layout.suits.keys().reversed().join(", ")}, none")

    trump_name = name
  }

  sides = read_sides(players, find(all, :sides))
  leader = if find(all, :lead) is some(line) { seat_of(players, line, line.only_word()) } else { 0 }
  is_in_points = all.any(line => line.keyword is :points | :trick_points | :last_trick_points)
  scoring = if is_in_points { read_scoring(all, pack, layout) } else { in_tricks }
  game = Game { rules: read_rules(all), sides, suit_of: layout.suit_of, trumps, scoring }
  if not rulebook.is_dealt(game, hands) { panic("the pack was laid out wrongly") }
  start = Position { hands, trick: Trick.new(leader) }
  var deal = Deal { players, trump_name, is_in_points, game, start, layout }
  deal.read_record(pack, all.filter(line => line.keyword == :play))
  deal
}

fn Deal.read_record(edit self, pack: Pack, play_lines: [Line]) {
  require @plays.is_empty()

  var position = copy @start
  for line in play_lines {
    invariant position == rulebook.replayed(@game, @start, @plays, @plays.size)

    pack.check_cards(line)
    for name in line.words {
      card = @legal_card(position, line, name)
      _ = position.play(@game, card)
      proof rulebook.one_more_play(@game, @start, @plays, card)
      @plays.push(card)
    }
  }
}

fn find(all: [Line], keyword: Keyword) -> read Line? {
  all.first_where(line => line.keyword == keyword)
}

// Checks that there are four equal hands with no card in common, and returns all their cards.
fn dealt_cards(pack: Pack, hand_lines: [Line]) -> Set<Text> {
  if hand_lines.size != seat_count {
    fail Invalid { line: none, message: "a deal needs 4 hands, and this has {hand_lines.size}" }
  }

  first = hand_lines[0]
  if not 1 <= first.words.size <= max_hand {
    fail first.invalid("a hand has 1 to {max_hand} cards")
  }

  var dealt = Set<Text>()
  for line in hand_lines {
    pack.check_cards(line)
    if line.words.size != first.words.size {
      count = line.words.size.with_noun("card", "cards")
      fail line.invalid("{line.name} has {count}, but {first.name} has {first.words.size}")
    }

    for name in line.words {
      if dealt.has(name) { fail line.invalid("{name} is dealt twice") }
      dealt.add(name)
    }
  }

  dealt
}

fn seat_of(players: [Text], line: Line, name: Str) -> Seat {
  players.find_where(player => player == name) else fail line.invalid("{name} has no hand")
}

fn read_sides(players: [Text], given: Line?) -> [Side; seat_count] {
  line = given else return [:first, :second, :first, :second]
  usage = line.invalid("name each player once, with a / between the two sides")
  words = line.words.join(" ")
  (before, some(after)) = words.cut('/') else fail usage
  first = before.words().map(name => seat_of(players, line, name))
  second = after.words().map(name => seat_of(players, line, name))
  if first.is_empty() or second.is_empty() or (first + second).sorted() != [0, 1, 2, 3] {
    fail usage
  }

  var sides = [Side.first; seat_count]
  for seat in second { sides[seat] = :second }
  sides
}

fn read_rules(all: [Line]) -> Rules {
  var rules = Rules {}
  if find(all, :follow) is some(line) {
    rules.follow = choose(line, game.Follow.all, it => it.name)
  }

  if find(all, :void) is some(line) { rules.void = choose(line, game.Void.all, it => it.name) }
  if find(all, :beat) is some(line) { rules.beat = choose(line, game.Beat.all, it => it.name) }
  rules
}

fn read_scoring(all: [Line], pack: Pack, layout: Layout) -> Scoring {
  var scoring = Scoring {
    trick: read_addition(find(all, :trick_points)),
    last_trick: read_addition(find(all, :last_trick_points)),
  }

  var given_on = Map<Text, Int>()
  for line in all.filter(line => line.keyword == :points) {
    points = read_points(line, line.name)
    if line.words.is_empty() { fail line.invalid("points {line.name} has no cards") }
    pack.check_cards(line)
    for name in line.words {
      if given_on.get(name) is some(first) {
        fail line.invalid("{name} was already given points on line {first}")
      }

      given_on[name] = line.number
      if layout.card(name) is some(card) { scoring.cards[card] = points }
    }
  }

  scoring
}

fn read_addition(given: Line?) -> Points {
  line = given else return 0
  if line.words.is_empty() {
    fail line.invalid("{spelled(line.keyword.name)} takes a number")
  }

  read_points(line, line.words.join(" "))
}

fn read_points(line: Line, text: Str) -> Points {
  if not text.starts_with("+")
      and text.to_int() is some(number)
      and Points.of(number) is some(points) {
    return points
  }

  fail line.invalid(
    "{text} isn't a whole number from -{most_points} to {most_points}, written like 10 or -1"
  )
}

fn choose<T: Copy>(line: Line, choices: [T], name: fn(T) -> Str) -> T {
  words = choices.map(choice => spelled(name(choice)))
  given = line.only_word()
  at = words.find_where(word => word == given)
    else fail line.invalid("{line.keyword.name} is one of: {words.join(", ")}")

  choices[at]
}

// Returns the named card if it may be played now, and otherwise fails with the reason.
fn Deal.legal_card(self, position: Position, line: Line, name: Str) -> Card {
  claim succeeds == (@layout.card(name) is some(card) and cards.has(position.legal(@game), card))
  claim if succeeds { @layout.card(name) == result }

  card = @layout.card(name) else fail line.invalid("{name} wasn't dealt")
  legal = position.legal(@game)
  if cards.has(legal, card) { return card }

  unplayed = game.live(position.hands) & ~position.trick.table
  if not cards.has(unplayed, card) { fail line.invalid("{name} has already been played") }
  player = @players[position.trick.turn]
  if not cards.has(position.hands[position.trick.turn], card) {
    fail line.invalid("it's {player}'s turn, and {player} doesn't hold {name}")
  }

  fail line.invalid("{player} can't play {name}: the rules allow only {@card_names(legal, " ")}")
}
