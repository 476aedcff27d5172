part of space

internal proof fn block_is_mapped(memory: Space, start: Int, size: Int) {
  require memory.has_block(start, size)
  claim memory.is_mapped(start, size)
}

internal proof fn part_is_mapped(memory: Space, start: Int, size: Int, part: Int, part_size: Int) {
  require memory.is_mapped(start, size)
  require start <= part and 0 <= part_size and part + part_size <= start + size
  claim memory.is_mapped(part, part_size)
}

internal proof fn same_blocks_map_the_same(a: Space, b: Space, start: Int, size: Int) {
  require a.has_blocks_of(b)
  claim a.is_mapped(start, size) == b.is_mapped(start, size)
  claim a.has_block(start, size) == b.has_block(start, size)
}

internal proof fn integer_is_its_bytes(memory: Space, address: Int, bytes: [u8]) {
  require every i, byte in bytes { memory.byte_at(address + i) == byte }
  claim memory.integer_at(address, bytes.size) == little_endian(bytes)

  if bytes.size > 0 { integer_is_its_bytes(memory, address + 1, bytes[1..]) }
}

internal proof fn writing_a_new_block_keeps_the_rest(
  before: Space,
  empty: Space,
  after: Space,
  start: Int,
  size: Int,
) {
  require empty.keeps_bytes_of(before) and after.has_blocks_of(empty)
  require every address in start..start + size { not before.is_mapped(address, 1) }
  require every address: Int {
    start <= address < start + size or after.agrees_at(empty, address)
  }

  claim after.keeps_bytes_of(before)
}
