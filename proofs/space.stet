part of space

internal proof fn same_blocks_map_the_same(a: Space, b: Space, start: Int, size: Int) {
  require a.has_blocks_of(b)
  claim a.is_mapped(start, size) == b.is_mapped(start, size)
  claim a.has_block(start, size) == b.has_block(start, size)
}

internal proof fn integer_is_its_bytes(memory: Space, address: Int, bytes: [u8]) {
  require every i, byte in bytes { memory.byte_at(address + i) == byte }
  claim memory.integer_at(address, bytes.size) == little_endian(bytes)

  if bytes.size > 0 { integer_is_its_bytes(memory, address + 1, bytes[1..]) }
}
