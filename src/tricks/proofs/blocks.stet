part of blocks

spec fn are_apart(start: Int, room: Int, other_start: Int, other_room: Int) -> Bool {
  start + room <= other_start or other_start + other_room <= start
}

spec fn are_free_apart(free: [List<u32>], cell_count: Int) -> Bool {
  free.size == block_sizes and every power in 0..block_sizes {
    every i, start in free[power] {
      start + (1 << power) <= cell_count and every other in 0..block_sizes {
        every j, other_start in free[other] {
          (power, i) == (other, j) or are_apart(start, 1 << power, other_start, 1 << other)
        }
      }
    }
  }
}

spec fn Blocks.is_reserved(self, start: Int, room: Int) -> Bool {
  0 <= start and start + room <= @cells.size and every power in 0..block_sizes {
    every free in @free[power] { are_apart(start, room, free, 1 << power) }
  }
}

proof fn every_block_has_room() {
  claim every block: Block { block.size <= block.room() }
}

proof fn room_for_one_more(block: Block) {
  spec size = Int(block.size)
  claim if 0 < size < largest_block {
    if size.is_power_of_two() {
      size.trailing_zeros() < block_sizes - 1
        and block.room() == size
        and 1 << size.bit_width() == 1 << (size.trailing_zeros() + 1)
    } else {
      1 << size.bit_width() == block.room()
    }
  }
}
