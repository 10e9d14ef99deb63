// One suit of 64 cards.
const ends = SuitEnds { tops: 1 << 63, bottoms: 1 }

const query = Query { odd: 0, late: 0, target: 1 }

fn key_for(n: Int) -> Key { Key { layout: u64(n / 4), turn: u16(n % 4) } }
fn answer_for(n: Int) -> Answer { Answer { is_reached: n % 3 == 0, relevant: 0 } }

test "keys that share a chain are told apart, until the journal is cleared" {
  var journal = Journal.new()
  count = 2 << chain_bits
  for n in 0..count {
    journal.remember(key_for(n), Bound(ends, query, answer_for(n)))
  }

  for n in 0..count {
    expect journal.recall(ends, key_for(n), query) == answer_for(n)
  }

  expect journal.recall(ends, key_for(count), query) is none
  expect journal.by_shard.sum(indexes => indexes.size) == count

  journal.clear()
  expect journal.recall(ends, key_for(0), query) is none
}
