// What's known of the tricks that the first side takes in all, as searches narrow it down.

pub type Range { pub readonly at_least: Int, pub readonly at_most: Int }
  claim @at_least <= @at_most

pub fn Range.new(taken: Int, tricks_left: Size) -> Range {
  claim result.at_least == taken and result.at_most == taken + tricks_left

  Range { at_least: taken, at_most: taken + tricks_left }
}

pub fn Range.is_open(self) -> Bool { @at_least < @at_most }

pub spec fn Range.has(self, total: Int) -> Bool { @at_least <= total <= @at_most }

// Takes in a search's answer to "can the first side take this many?".
pub fn Range.learn(edit self, asked: Int, is_reached: Bool) {
  require @at_least < asked <= @at_most

  // It keeps just the totals for which that answer would be right.
  claim every total: Int {
    @has(total) == ((old self).has(total) and (total >= asked) == is_reached)
  }

  if is_reached { @at_least = asked } else { @at_most = asked - 1 }
}

// Returns what two workers know between them, or none if they contradict each other.
pub fn Range.overlap(self, other: Range) -> Range? {
  claim every total: Int {
    (result is some(both) and both.has(total)) == (@has(total) and other.has(total))
  }

  (at_least, at_most) = (max(@at_least, other.at_least), min(@at_most, other.at_most))
  if at_least <= at_most { Range { at_least, at_most } } else { none }
}
