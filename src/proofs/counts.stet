// What the tape's blocks say about its slots, and why their packed totals are true counts.
part of tape

// The size of the instruction in a slot, or 0 for a gap.
spec fn size_at(blocks: [Block], slot: Int) -> Int {
  opaque

  claim 0 <= result <= 3

  if 0 <= slot < 64 * blocks.size { blocks[slot / 64].size_at(slot % 64) } else { 0 }
}

spec fn Block.size_at(self, lane: Int) -> Int {
  Int(has_bit(@ones, lane)) + 2 * Int(has_bit(@twos, lane))
}

spec fn instructions_before(blocks: [Block], slot: Int) -> Int {
  claim 0 <= result <= max(slot, 0)

  if slot <= 0 { return 0 }
  instructions_before(blocks, slot - 1) + Int(size_at(blocks, slot - 1) > 0)
}

spec fn bytes_before(blocks: [Block], slot: Int) -> Int {
  claim result >= instructions_before(blocks, slot)

  if slot <= 0 { 0 } else { bytes_before(blocks, slot - 1) + size_at(blocks, slot - 1) }
}

spec fn Block.packed(self, mask: u64) -> Int {
  opaque

  65_536 * ((@ones | @twos) & mask).count_ones()
    + (@ones & mask).count_ones()
    + 2 * (@twos & mask).count_ones()
}

spec fn Block.is_totaled(self) -> Bool { @within == @packed(u64.max_value()) }

spec fn are_totaled(blocks: [Block]) -> Bool {
  every block in blocks { block.is_totaled() }
}

// Each block before the one numbered `end` knows what comes before it.
spec fn are_added_up(blocks: [Block], end: Int) -> Bool {
  end <= blocks.size and every number in 0..end {
    blocks[number].before
      == if number == 0 { 0 } else { blocks[number - 1].before + blocks[number - 1].within }
  }
}

// Past 65,535 bytes, the lower half of a total would carry into the upper.
spec fn are_counted(blocks: [Block]) -> Bool {
  are_totaled(blocks)
    and are_added_up(blocks, blocks.size)
    and bytes_before(blocks, 64 * blocks.size) <= 65_535
}

spec fn lanes_below(lane: Int) -> u64 {
  if 0 <= lane < 64 { (u64(1) << lane) - 1 } else { u64.max_value() }
}

proof fn counts_lane(word: u64, lane: Int) {
  require 0 <= lane < 64
  claim (word & lanes_below(lane + 1)).count_ones()
    == (word & lanes_below(lane)).count_ones() + Int(has_bit(word, lane))
}

proof fn packs_lane(block: Block, lane: Int) {
  require 0 <= lane < 64
  claim block.packed(lanes_below(lane + 1))
    == block.packed(lanes_below(lane)) + 65_536 * Int(block.size_at(lane) > 0) + block.size_at(lane)

  counts_lane(block.ones, lane)
  counts_lane(block.twos, lane)
  counts_lane(block.ones | block.twos, lane)
}

proof fn packs_slots(blocks: [Block], slot: Int) {
  require are_totaled(blocks), are_added_up(blocks, blocks.size), 0 <= slot < 64 * blocks.size
  claim blocks[slot / 64].before + blocks[slot / 64].packed(lanes_below(slot % 64))
    == 65_536 * instructions_before(blocks, slot) + bytes_before(blocks, slot)

  prove blocks[slot / 64].packed(0) == 0

  if slot > 0 {
    packs_slots(blocks, slot - 1)
    packs_lane(blocks[(slot - 1) / 64], (slot - 1) % 64)
    prove size_at(blocks, slot - 1) == blocks[(slot - 1) / 64].size_at((slot - 1) % 64)
  }
}

proof fn counts_rise(blocks: [Block], slot: Int, later: Int) {
  require slot <= later
  claim instructions_before(blocks, slot) <= instructions_before(blocks, later)
  claim bytes_before(blocks, slot) <= bytes_before(blocks, later)
  decreases later - slot

  if slot < later { counts_rise(blocks, slot, later - 1) }
}

// Each half of `before`, and the bits below the slot, make up one count.
proof fn unpacks(blocks: [Block], slot: Int) {
  require are_counted(blocks), 0 <= slot < 64 * blocks.size

  spec block = blocks[slot / 64]
  spec mask = lanes_below(slot % 64)
  claim block.before / 65_536 + ((block.ones | block.twos) & mask).count_ones()
    == instructions_before(blocks, slot)
  claim block.before % 65_536
      + (block.ones & mask).count_ones()
      + 2 * (block.twos & mask).count_ones()
    == bytes_before(blocks, slot)

  packs_slots(blocks, slot)
  counts_rise(blocks, slot, 64 * blocks.size)
  prove block.packed(0) == 0
}

proof fn splits_ones(word: u64, mask: u64) {
  claim word.count_ones() == (word & mask).count_ones() + (word & ~mask).count_ones()
}

proof fn adds_one(word: u64, lane: Int) {
  require 0 <= lane < 64, not has_bit(word, lane)
  claim (word | (u64(1) << lane)).count_ones() == word.count_ones() + 1
}

// The blocks before the slot's are as they were, and nothing has been added up again.
spec fn are_unchanged_before(blocks: [Block], earlier: [Block], slot: Int) -> Bool {
  earlier.size <= blocks.size and every number, block in earlier {
    blocks[number].before == block.before and (number >= slot / 64 or blocks[number] == block)
  }
}

spec fn Tape.has_only_resized(self, earlier: Tape, from: Int) -> Bool {
  identical(self, Tape { ..earlier, blocks: @blocks })
    and @blocks.size == earlier.blocks.size
    and are_unchanged_before(@blocks, earlier.blocks, from)
}
