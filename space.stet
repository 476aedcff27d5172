// A simulated address space: blocks of bytes at 64-bit addresses, with unmapped gaps between them.

part proofs/space

import ./terminator

// Every block starts at a multiple of this, which is enough for any vector instruction.
pub const alignment = 64

// A space ends where a process's does on a 64-bit processor with five levels of page tables.
pub const address_limit = 1 << 56

// The address 0 is null, and is never mapped.
pub type Address = Int where 0 <= it <= address_limit

type Block {
  start: Address,
  bytes: List<u8>,
  // How many blocks were allocated before it. Its address may be used again, but this never is.
  serial: Int,
  // A freed block stays in the list for a while, with no bytes, so that the others needn't move.
  is_freed: Bool = false,
}

// The unused addresses just below the block whose index is `end`. Those in `first..end` lie there,
// and have all been freed. It can hold a block that's smaller than its width.
data Stretch { first: Size, end: Size, width: Int }

pub type Space {
  lowest: Address,
  // How many more bytes may be allocated.
  pub readonly available: Int,
  // How many blocks have ever been allocated. Whatever keeps an address while other code runs keeps
  // this too, and passes it as `since`, so that it can't take a later block for its own.
  internal readonly allocations: Int,
  blocks: List<Block>,
  freed_count: Int,
  // Where in the list to start looking for a freed block's place. It's only a hint.
  next_place: Size = 0,
}
  claim every i in 0..@blocks.size {
    every j in 0..i { @blocks[j].start + @blocks[j].bytes.size < @blocks[i].start }
  }
  claim every block in @blocks { @lowest < block.start <= address_limit - block.bytes.size }
  claim every block in @blocks { block.serial < @allocations }
  claim every block in @blocks { not block.is_freed or block.bytes.is_empty() }
  claim if @blocks.last() is some(last) { not last.is_freed }
  claim @allocations >= 0
  claim @freed_count == @blocks.count(block => block.is_freed)
  claim 0 <= @available <= address_limit - @blocks.sum(block => block.bytes.size)

// An access that doesn't lie within one block, or a free of something that isn't a block.
pub data Fault { address: Int, size: Int }

Fault is Shown {
  fn text(self) -> Text { "no block has {@size} bytes at address {@address}" }
}

pub data OutOfMemory { size: Size, available: Int }

OutOfMemory is Shown {
  fn text(self) -> Text {
    "can't allocate {@size} bytes in a space with {@available} bytes of its capacity left"
  }
}

// Makes an empty space. Its blocks lie above `lowest`, and hold at most `capacity` bytes in all.
pub fn Space.new(capacity: Size, lowest: Address = 0x1000) -> Space {
  Space { lowest, available: capacity, allocations: 0, blocks: [], freed_count: 0 }
}

// Maps a block of zeros, and returns its address.
pub fn Space.allocate(edit self, size: Size) -> Address fails OutOfMemory {
  claim never panics
  claim succeeds == (size <= (old self).largest_allocation())
  claim if fails { identical(self, old self) }
  claim if succeeds { @has_block(result, size) and result % alignment == 0 }
  claim if succeeds { (old self).is_unused(result, size) }
  claim if succeeds { @available == old @available - size }
  claim @keeps_bytes_of(old self)
  claim if succeeds {
    every address in result..result + size { not (old self).is_mapped(address, 1) }
  }

  claim if succeeds { 0 < result <= address_limit - size }
  claim if succeeds {
    @allocations > old @allocations and every address in result..result + size {
      not @is_mapped_since(address, 1, old @allocations)
    }
  }

  claim if succeeds {
    every address in result..result + size { @byte_at(address) == 0 }
  }

  if size > @available or @allocations == Int.max_value() {
    fail OutOfMemory { size, available: @available }
  }

  var start = @start_at(@blocks.size)
  if start + size <= address_limit {
    @blocks.push(Block { start, bytes: List.filled(size, u8(0)), serial: @allocations })
  } else {
    // It takes a freed block's place in the list, since inserting it would move the others.
    index = @find_place(size) else @make_places(size)
    start = @start_at(index)
    @blocks[index] = Block { start, bytes: List.filled(size, u8(0)), serial: @allocations }
    @freed_count -= 1
    @next_place = index
  }

  prove (old self).is_unused(start, size)
  @allocations += 1
  @available -= size
  start
}

// Returns the lowest address for a block that has that place in the list.
fn Space.start_at(self, index: Size) -> Int {
  proved require index <= @blocks.size

  used_up_to = if @blocks.get(index - 1) is some(below) {
    below.start + below.bytes.size
  } else {
    @lowest
  }

  // Blocks never touch, so that running off the end of one is a fault.
  (used_up_to / alignment + 1) * alignment
}

// Returns the index of a freed block whose place a new block can take. It never looks back, so the
// blocks that it passes over aren't looked at again until `make_places` has run.
fn Space.find_place(self, size: Size) -> Size? {
  claim never panics
  claim if result is some(index) { @has_place_for(size, index) }

  for index in @next_place..@blocks.size - 1 {
    if @blocks[index].is_freed and @start_at(index) + size < @blocks[index + 1].start {
      return index
    }
  }

  none
}

// Makes places in the widest stretch, and returns the first. That takes a pass over the blocks, so
// it makes enough for many more. Each is an empty block that counts as freed. They have the
// stretch's last addresses, which keeps the list in order and leaves the rest for the first.
fn Space.make_places(edit self, size: Size) -> Size fails OutOfMemory {
  claim never panics
  claim succeeds == any start: Int { (old self).is_unused_below_last(start, size) }
  claim if fails { identical(self, old self) }
  claim if succeeds {
    @has_place_for(size, result) and @has_used_blocks_of(old self)
  }

  stretch = @widest_stretch()
  if size >= stretch.width { fail OutOfMemory { size, available: @available } }

  count = 1 + min((@blocks.size - @freed_count) / 2, (stretch.width - size - 1) / alignment)
  start = @blocks[stretch.end].start - count
  places =
    List.filled_by(count, i => Block { start: start + i, bytes: [], serial: -1, is_freed: true })
  prove @is_unused_below_last(@start_at(stretch.first), size)
  proof replacing_freed_blocks(@blocks, stretch.first, stretch.end, places)
  @blocks.replace_range(stretch.first, stretch.end, places)
  @freed_count += count - (stretch.end - stretch.first)
  stretch.first
}

// Its width is 0 if there's no room below the last block.
fn Space.widest_stretch(self) -> Stretch {
  claim never panics
  claim every start: Int {
    every size: Size {
      if @is_unused_below_last(start, size) { size < result.width }
    }
  }

  claim result.width == 0 or @has_stretch(result)

  var widest = Stretch { first: 0, end: 0, width: 0 }, first: Size = 0
  for end, block in @blocks {
    invariant every i in first..end { @blocks[i].is_freed }
    invariant every start: Int {
      every size: Size {
        if @is_unused(start, size) and start < @start_at(first) { size < widest.width }
      }
    }

    if block.is_freed { continue }
    width = block.start - @start_at(first)
    if width > widest.width { widest = Stretch { first, end, width } }
    first = end + 1
  }

  widest
}

// Maps a block that holds a copy of the bytes, and returns its address.
pub fn Space.place(edit self, bytes: [u8]) -> Address fails OutOfMemory {
  claim never panics

  address = @allocate(bytes.size)
  @write(address, bytes) catch _ { panic("a new block has the size that was asked for") }
  address
}

// Unmaps the block that starts at the address. A later block may get the same address.
pub fn Space.free(edit self, address: Int) fails Fault {
  claim never panics
  claim every size: Size {
    if (old self).has_block(address, size) { succeeds and @only_lacks(old self, address, size) }
  }

  @free_older(address, since: @allocations)
}

// Frees the block that starts at the address, unless it was allocated after `since`.
internal fn Space.free_older(edit self, address: Int, since: Int) fails Fault {
  claim never panics
  claim succeeds == any size: Int { (old self).has_block_since(address, size, since) }
  claim if fails { identical(self, old self) }
  claim every size: Size {
    if succeeds and (old self).has_block(address, size) { @only_lacks(old self, address, size) }
  }

  index = @find(address, 0) else fail Fault { address, size: 0 }
  block = @blocks[index]
  if block.start != address or block.is_freed or block.serial >= since {
    fail Fault { address, size: 0 }
  }

  prove @has_block_since(address, block.bytes.size, since)
  @available += block.bytes.size
  @blocks[index].bytes = []
  @blocks[index].is_freed = true
  @freed_count += 1

  // The next block goes after the last one that's in use.
  while @blocks.last() is some(last) and last.is_freed {
    _ = @blocks.pop()
    @freed_count -= 1
  }

  // This moves fewer blocks than have been freed since it last ran.
  if @freed_count > @blocks.size / 2 {
    @blocks.retain(other => not other.is_freed)
    @freed_count = 0
  }
}

// Whether the range can be read and written. An empty one always can, wherever it is.
pub fn Space.has(self, address: Int, size: Int) -> Bool {
  claim never panics
  claim result == @is_mapped(address, size)

  size == 0 or @find(address, size) is not none
}

// Whether the range is in a block that has been there ever since `since`.
internal fn Space.still_has(self, address: Int, size: Int, since: Int) -> Bool {
  claim never panics
  claim result == @is_mapped_since(address, size, since)

  size == 0 or (@find(address, size) is some(index) and @blocks[index].serial < since)
}

// Borrows the bytes, without copying them.
pub fn Space.read(self, address: Int, size: Int) -> [u8] fails Fault {
  claim never panics
  claim succeeds == @is_mapped(address, size)
  claim if succeeds {
    result.size == size and every i, byte in result { @byte_at(address + i) == byte }
  }

  if size == 0 { return [] }
  block = @blocks[@find(address, size) else fail Fault { address, size }]
  block.bytes[address - block.start..address - block.start + size]
}

// Borrows the bytes from the address to the end of its block. There are none if it isn't mapped.
internal fn Space.rest_of_block(self, address: Int) -> [u8] {
  claim never panics
  claim every size: Size { @is_mapped(address, size) == (size <= result.size) }
  claim every i, byte in result { @byte_at(address + i) == byte }

  block = @blocks[@find(address, 1) else return []]
  block.bytes[address - block.start..]
}

pub fn Space.write(edit self, address: Int, bytes: [u8]) fails Fault {
  claim never panics
  claim succeeds == (old self).is_mapped(address, bytes.size)
  claim if fails { identical(self, old self) }
  claim if succeeds {
    every at in address..address + bytes.size { @byte_at(at) == bytes[at - address] }
  }

  claim @has_blocks_of(old self)
  claim every other: Int {
    address <= other < address + bytes.size or @agrees_at(old self, other)
  }

  if bytes.is_empty() { return }
  index = @find(address, bytes.size) else fail Fault { address, size: bytes.size }
  offset = address - @blocks[index].start
  @blocks[index].bytes[offset..offset + bytes.size].copy_from(bytes)
}

// Returns the index of the block that holds the whole range.
fn Space.find(self, address: Int, size: Int) -> Size? {
  claim if result is some(index) {
    index < @blocks.size and @blocks[index].covers(address, size)
  }

  claim if result is none {
    every block in @blocks { not block.covers(address, size) }
  }

  after = @blocks.partition_point(block => block.start <= address)
  if after == 0 { return none }
  block = @blocks[after - 1]
  if 0 <= size <= block.bytes.size - (address - block.start) { after - 1 } else { none }
}

// The claims are written in terms of these definitions, which are never compiled.

spec fn Block.covers(self, address: Int, size: Int) -> Bool {
  @start <= address and size >= 0 and address + size <= @start + @bytes.size
}

spec fn Block.is_at(self, start: Int, size: Int) -> Bool {
  not @is_freed and @start == start and @bytes.size == size
}

pub spec fn Space.has_block(self, start: Int, size: Int) -> Bool {
  opaque
  any block in @blocks { block.is_at(start, size) }
}

pub spec fn Space.is_mapped(self, address: Int, size: Int) -> Bool {
  opaque
  size == 0 or any block in @blocks { block.covers(address, size) }
}

// These two leave out the blocks that came after the first `since` allocations.

pub spec fn Space.has_block_since(self, start: Int, size: Int, since: Int) -> Bool {
  opaque
  any block in @blocks { block.is_at(start, size) and block.serial < since }
}

pub spec fn Space.is_mapped_since(self, address: Int, size: Int, since: Int) -> Bool {
  opaque
  size == 0 or any block in @blocks { block.covers(address, size) and block.serial < since }
}

// A block could lie there: within the space's addresses, aligned and touching no other.
spec fn Space.is_unused(self, start: Int, size: Int) -> Bool {
  @lowest < start <= address_limit - size and start % alignment == 0 and every block in @blocks {
    block.is_freed or block.start + block.bytes.size < start or start + size < block.start
  }
}

spec fn Space.is_unused_below_last(self, start: Int, size: Int) -> Bool {
  @is_unused(start, size) and start < @start_at(@blocks.size)
}

spec fn Space.has_stretch(self, stretch: Stretch) -> Bool {
  stretch.first <= stretch.end < @blocks.size
    and not @blocks[stretch.end].is_freed
    and (every i in stretch.first..stretch.end { @blocks[i].is_freed })
    and 0 < stretch.width == @blocks[stretch.end].start - @start_at(stretch.first)
}

// The two spaces only differ in their freed blocks.
spec fn Space.has_used_blocks_of(self, other: Space) -> Bool {
  @lowest == other.lowest
    and @available == other.available
    and @allocations == other.allocations
    and (every block in @blocks {
      block.is_freed or any was in other.blocks { identical(was, block) }
    })
    and (every was in other.blocks {
      was.is_freed or any block in @blocks { identical(was, block) }
    })
}

spec fn Space.has_place_for(self, size: Int, index: Int) -> Bool {
  0 <= index < @blocks.size - 1
    and @blocks[index].is_freed
    and @start_at(index) + size < @blocks[index + 1].start
}

pub spec fn Space.has_stretch_for(self, size: Int) -> Bool {
  opaque
  any start: Int { @is_unused(start, size) }
}

// It's limited by the capacity that's left, and by the widest unused stretch of addresses. Serials
// run out too, though that would take centuries.
pub spec fn Space.largest_allocation(self) -> Int {
  opaque
  if @allocations == Int.max_value() { -1 } else { @largest_up_to(@available) }
}

spec fn Space.largest_up_to(self, limit: Int) -> Int {
  decreases limit + 1
  claim every size: Size {
    (size <= result) == (size <= limit and @has_stretch_for(size))
  }

  if limit < 0 or @has_stretch_for(limit) { limit } else { @largest_up_to(limit - 1) }
}

// This is 0 where nothing is mapped.
pub spec fn Space.byte_at(self, address: Int) -> u8 {
  opaque
  index = @blocks.find_where(block => block.covers(address, 1)) else return 0
  @blocks[index].bytes[address - @blocks[index].start]
}

// The unsigned little-endian integer of that many bytes.
pub spec fn Space.integer_at(self, address: Int, width: Int) -> Int {
  decreases width
  claim result >= 0

  if width <= 0 {
    0
  } else {
    @byte_at(address) + 256 * @integer_at(address + 1, width - 1)
  }
}

// Whether the item of that many bytes is all zeros.
pub spec fn Space.has_terminator_at(self, address: Int, width: Int) -> Bool {
  every at in address..address + width { @byte_at(at) == 0 }
}

// How many items there are through the first terminator, or `limit` if that's fewer. A string that
// has none in its block runs on past the block's end, so it isn't mapped.
pub spec fn Space.string_length(self, address: Int, width: Int, limit: Int) -> Int {
  decreases limit
  claim min(1, max(limit, 0)) <= result <= max(limit, 0)

  if limit <= 0 {
    0
  } else if @has_terminator_at(address, width) {
    1
  } else {
    1 + @string_length(address + width, width, limit - 1)
  }
}

// Each byte that the earlier space had is still there, unchanged.
pub spec fn Space.keeps_bytes_of(self, earlier: Space) -> Bool {
  every address: Int {
    if earlier.is_mapped(address, 1) {
      @is_mapped(address, 1) and @byte_at(address) == earlier.byte_at(address)
    }
  }
}

// The range is unmapped and its capacity is back, and every other byte is as it was.
pub spec fn Space.only_lacks(self, earlier: Space, start: Int, size: Int) -> Bool {
  @available == earlier.available + size and every address: Int {
    if start <= address < start + size {
      not @is_mapped(address, 1)
    } else {
      @is_mapped(address, 1) == earlier.is_mapped(address, 1)
        and @byte_at(address) == earlier.byte_at(address)
    }
  }
}

// None of the earlier space's blocks has been freed.
pub spec fn Space.keeps_blocks_of(self, earlier: Space) -> Bool {
  every start: Int {
    every size: Int {
      if earlier.has_block(start, size) { @has_block_since(start, size, earlier.allocations) }
    }
  }
}

// Whether the two spaces have the same blocks mapped, whatever those hold.
pub spec fn Space.has_blocks_of(self, other: Space) -> Bool {
  @available == other.available
    and @allocations == other.allocations
    and @blocks.size == other.blocks.size
    and every i, block in @blocks {
      block.start == other.blocks[i].start
        and block.bytes.size == other.blocks[i].bytes.size
        and block.serial == other.blocks[i].serial
        and block.is_freed == other.blocks[i].is_freed
    }
}

// Whether the two spaces have the same blocks, and the same byte at the address.
pub spec fn Space.agrees_at(self, other: Space, address: Int) -> Bool {
  @has_blocks_of(other) and @byte_at(address) == other.byte_at(address)
}
