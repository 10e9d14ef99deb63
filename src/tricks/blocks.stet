// Many growing lists of bounds, in one piece of memory.
part proofs/blocks

import ./bound { Bound }

// A list is in a block whose room is a power of two. When the largest is full, its older half is
// forgotten.
const block_sizes = 16
pub const largest_block = 1 << (block_sizes - 1)

// A list is the `size` bounds from `start` on, with the newest last. An empty one takes no room.
pub data Block { start: u32 = 0, size: u16 = 0 }

pub type Blocks {
  pub readonly cells: List<Bound> = [],
  free: List<List<u32>> = List.filled(block_sizes, List<u32>()),  // Their starts, by size.
}
  claim are_free_apart(@free, @cells.size)

pub fn Blocks.new() -> Blocks { Blocks {} }

pub spec fn Block.room(self) -> Int {
  if @size == 0 { 0 } else { 1 << (Int(@size) - 1).bit_width() }
}

pub spec fn Block.is_apart_from(self, other: Block) -> Bool {
  are_apart(@start, @room(), other.start, other.room())
}

// Whether a block is in use, so that no other will be given its room.
pub spec fn Blocks.is_taken(self, block: Block) -> Bool {
  0 < block.size <= largest_block and @is_reserved(block.start, block.room())
}

pub spec fn Blocks.holds(self, block: Block, bound: Bound) -> Bool {
  any at in 0..@cells.size {
    block.start <= at < Int(block.start) + block.size and @cells[at] == bound
  }
}

// Whether a block is still in use, with all the same bounds.
pub spec fn Blocks.keeps(self, before: Blocks, block: Block) -> Bool {
  @is_taken(block) and every at in 0..before.cells.size {
    if block.start <= at < Int(block.start) + block.size {
      at < @cells.size and @cells[at] == before.cells[at]
    }
  }
}

// Adds a bound to a list, and returns where that list now is.
pub inline fn Blocks.push(edit self, block: Block, bound: Bound) -> Block {
  proved require block.size == 0 or @is_taken(block)
  claim @is_taken(result) and @holds(result, bound)
  claim every each: Bound {
    if @holds(result, each) { each == bound or (old self).holds(block, each) }
  }

  // No other list is touched.
  claim every other: Block {
    if (old self).is_taken(other) and (block.size == 0 or other.is_apart_from(block)) {
      @keeps(old self, other) and other.is_apart_from(result)
    }
  }

  var start = Int(block.start), size = Int(block.size)
  proof room_for_one_more(block)
  proof every_block_has_room()
  if size == 0 {
    start = @reserve(0)
  } else if size == largest_block {
    size /= 2
    @cells.copy_items(start + size, start, size)
  } else if size.is_power_of_two() {
    outgrown = replace(edit start, @reserve(size.trailing_zeros() + 1))
    @cells.copy_items(outgrown, start, size)
    @release(u32(outgrown), size.trailing_zeros())
  }

  @cells[start + size] = bound
  Block { start: u32(start), size: u16(size + 1) }
}

// Returns the start of a block with room for 2 to this power.
inline fn Blocks.reserve(edit self, power: Int) -> Int {
  require 0 <= power < block_sizes
  claim @is_reserved(result, 1 << power) and (old @cells).is_prefix_of(@cells)
  claim every start: Int {
    every room: Int {
      if (old self).is_reserved(start, room) {
        @is_reserved(start, room) and are_apart(start, room, result, 1 << power)
      }
    }
  }

  if @free[power].pop() is some(start) { return start }
  @cells.grow_by(1 << power, Bound.blank())
  @cells.size - (1 << power)
}

inline fn Blocks.release(edit self, freed: u32, power: Int) {
  require 0 <= power < block_sizes
  proved require @is_reserved(freed, 1 << power)
  claim @cells == old @cells
  claim every start: Int {
    every room: Int {
      if (old self).is_reserved(start, room) and are_apart(start, room, freed, 1 << power) {
        @is_reserved(start, room)
      }
    }
  }

  @free[power].push(freed)
}
