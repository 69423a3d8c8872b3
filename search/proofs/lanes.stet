// Lemmas about the packed starts of blocks.

part of lanes

// The first `block` starts are at the front, and each takes the same room.
proof fn starts_line_up(all: [Row], block_size: Int, count: Int, block: Int, size: Int) {
  spec packed = packed_starts(all, block_size, count)

  require block_size > 0 and 0 <= block <= count and (count - 1) * block_size < all.size
  require size > 0 and every row in all { row.packed().size == size }

  claim packed.size == count * size and block * size <= packed.size
  claim packed[..block * size] == packed_starts(all, block_size, block)

  decreases count

  if count > 0 {
    starts_line_up(all, block_size, count - 1, min(block, count - 1), size)
  }
}
