part of bounds

// Each slot that's in use has a block of its own.
spec fn Shard.is_sound(self) -> Bool { have_own_blocks(@slots, @blocks) }

spec fn have_own_blocks(slots: [Slot], blocks: Blocks) -> Bool {
  every i, slot in slots {
    slot.size == 0
      or blocks.is_taken(slot.block()) and every j, other in slots {
        i == j or other.size == 0 or slot.block().is_apart_from(other.block())
      }
  }
}
