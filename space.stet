// A simulated address space: blocks of bytes at 64-bit addresses, with unmapped gaps between them.

part reuse, proofs/space

import ./terminator

// Every block starts at a multiple of this, which is enough for any vector instruction.
pub const alignment = 64

// A space ends where a process's does on a 64-bit processor with five levels of page tables.
pub const address_limit = 1 << 56

// The address 0 is null, and is never mapped.
pub type Address = Int where 0 <= it <= address_limit

// An entry in a space's list, which is in order of address. It either holds a block or is vacant.
// Freeing a block leaves its slot vacant, so that the others needn't move, and so does reuse.stet
// when it makes room in the list. A vacant slot has no bytes, and its start only keeps it in order.
type Slot {
  start: Address,
  bytes: List<u8> = [],
  // How many blocks were allocated before its block, or none if it's vacant. An address may be used
  // again, but this never is.
  serial: Int? = none,
}

fn Slot.is_vacant(self) -> Bool { @serial is none }

// Whether it holds one of the first `since` blocks that were allocated.
fn Slot.is_older(self, since: Int) -> Bool { @serial is some(serial) and serial < since }

pub type Space {
  lowest: Address,
  // How many more bytes may be allocated.
  pub readonly available: Int,
  // How many blocks have ever been allocated. Whatever keeps an address while other code runs keeps
  // this too, and passes it as `since`, so that it can't take a later block for its own.
  internal readonly allocations: Int,
  slots: List<Slot>,
  vacant_count: Int,
  // Where to start looking for a vacant slot. It's only a hint.
  next_slot: Size = 0,
}
  claim every i in 0..@slots.size {
    every j in 0..i { @slots[j].start + @slots[j].bytes.size < @slots[i].start }
  }
  claim every slot in @slots { @lowest < slot.start <= address_limit - slot.bytes.size }
  claim every slot in @slots { slot.is_vacant() or slot.is_older(@allocations) }
  claim every slot in @slots { not slot.is_vacant() or slot.bytes.is_empty() }
  claim if @slots.last() is some(last) { not last.is_vacant() }
  claim @allocations >= 0
  claim @vacant_count == @slots.count(slot => slot.is_vacant())
  claim 0 <= @available <= address_limit - @slots.sum(slot => slot.bytes.size)

// An access that doesn't lie within one block, or a free of something that isn't a block.
pub data Fault { address: Int, size: Int }

Fault is Shown {
  fn text(self) -> Text { "no block has {@size} bytes at address {@address}" }
}

pub data OutOfMemory { size: Size, available: Int }

OutOfMemory is Shown {
  fn text(self) -> Text {
    "can't allocate {@size} bytes in a space with {@available} bytes of its capacity left"
  }
}

// Makes an empty space. Its blocks lie above `lowest`, and hold at most `capacity` bytes in all.
pub fn Space.new(capacity: Size, lowest: Address = 0x1000) -> Space {
  Space { lowest, available: capacity, allocations: 0, slots: [], vacant_count: 0 }
}

// Maps a block of zeros, and returns its address.
pub fn Space.allocate(edit self, size: Size) -> Address fails OutOfMemory {
  claim never panics
  claim succeeds == (size <= (old self).largest_allocation())
  claim if fails { identical(self, old self) }
  claim if succeeds {
    @has_block(result, size) and (old self).is_unused(result, size)
  }

  claim if succeeds { @available == old @available - size }
  claim @keeps_bytes_of(old self)
  claim if succeeds {
    @allocations > old @allocations and every address in result..result + size {
      not @is_mapped_since(address, 1, old @allocations)
    }
  }

  claim if succeeds {
    every address in result..result + size { @byte_at(address) == 0 }
  }

  if size > @available or @allocations == Int.max_value() {
    fail OutOfMemory { size, available: @available }
  }

  var start = @start_at(@slots.size)
  if start + size <= address_limit {
    @slots.push(Slot { start, bytes: List.filled(size, u8(0)), serial: @allocations })
  } else {
    // There's no room above the highest block. reuse.stet explains the rest.
    index = @find_vacant_slot(size) else @make_vacant_slots(size)
    start = @start_at(index)
    @slots[index] = Slot { start, bytes: List.filled(size, u8(0)), serial: @allocations }
    @vacant_count -= 1
    @next_slot = index
  }

  prove (old self).is_unused(start, size)
  @allocations += 1
  @available -= size
  start
}

// Returns the lowest address for a block in that slot.
fn Space.start_at(self, index: Size) -> Int {
  proved require index <= @slots.size

  used_up_to = if @slots.get(index - 1) is some(below) {
    below.start + below.bytes.size
  } else {
    @lowest
  }

  // Blocks never touch, so that running off the end of one is a fault.
  (used_up_to / alignment + 1) * alignment
}

// Maps a block that holds a copy of the bytes, and returns its address.
pub fn Space.place(edit self, bytes: [u8]) -> Address fails OutOfMemory {
  claim never panics

  address = @allocate(bytes.size)
  @write(address, bytes) catch _ { panic("a new block has the size that was asked for") }
  address
}

// Unmaps the block that starts at the address. A later block may get the same address.
pub fn Space.free(edit self, address: Int) fails Fault {
  claim never panics
  claim every size: Size {
    if (old self).has_block(address, size) { succeeds and @only_lacks(old self, address, size) }
  }

  @free_older(address, since: @allocations)
}

// Frees the block that starts at the address, unless it was allocated after `since`.
internal fn Space.free_older(edit self, address: Int, since: Int) fails Fault {
  claim never panics
  claim succeeds == any size: Int { (old self).has_block_since(address, size, since) }
  claim if fails { identical(self, old self) }
  claim every size: Size {
    if succeeds and (old self).has_block(address, size) { @only_lacks(old self, address, size) }
  }

  index = @find(address, 0) else fail Fault { address, size: 0 }
  slot = @slots[index]
  if slot.start != address or not slot.is_older(since) { fail Fault { address, size: 0 } }

  prove @has_block_since(address, slot.bytes.size, since)
  @available += slot.bytes.size
  @slots[index] = Slot { start: slot.start }
  @vacant_count += 1

  // The next block goes after the last one that's in use.
  while @slots.last() is some(last) and last.is_vacant() {
    _ = @slots.pop()
    @vacant_count -= 1
  }

  // This moves fewer slots than have become vacant since it last ran.
  if @vacant_count > @slots.size / 2 {
    @slots.retain(other => not other.is_vacant())
    @vacant_count = 0
  }
}

// Whether the range can be read and written. An empty one always can, wherever it is.
pub fn Space.has(self, address: Int, size: Int) -> Bool {
  claim never panics
  claim result == @is_mapped(address, size)

  size == 0 or @find(address, size) is not none
}

// Whether the range is in a block that has been there ever since `since`.
internal fn Space.still_has(self, address: Int, size: Int, since: Int) -> Bool {
  claim never panics
  claim result == @is_mapped_since(address, size, since)

  size == 0 or (@find(address, size) is some(index) and @slots[index].is_older(since))
}

// Borrows the bytes, without copying them.
pub fn Space.read(self, address: Int, size: Int) -> [u8] fails Fault {
  claim never panics
  claim succeeds == @is_mapped(address, size)
  claim if succeeds {
    result.size == size and every i, byte in result { @byte_at(address + i) == byte }
  }

  if size == 0 { return [] }
  slot = @slots[@find(address, size) else fail Fault { address, size }]
  slot.bytes[address - slot.start..address - slot.start + size]
}

// Borrows the bytes from the address to the end of its block. There are none if it isn't mapped.
internal fn Space.rest_of_block(self, address: Int) -> [u8] {
  claim never panics
  claim every size: Size { @is_mapped(address, size) == (size <= result.size) }
  claim every i, byte in result { @byte_at(address + i) == byte }

  slot = @slots[@find(address, 1) else return []]
  slot.bytes[address - slot.start..]
}

pub fn Space.write(edit self, address: Int, bytes: [u8]) fails Fault {
  claim never panics
  claim succeeds == (old self).is_mapped(address, bytes.size)
  claim if fails { identical(self, old self) }
  claim if succeeds {
    every at in address..address + bytes.size { @byte_at(at) == bytes[at - address] }
  }

  claim @has_blocks_of(old self)
  claim every other: Int {
    address <= other < address + bytes.size or @agrees_at(old self, other)
  }

  if bytes.is_empty() { return }
  index = @find(address, bytes.size) else fail Fault { address, size: bytes.size }
  offset = address - @slots[index].start
  @slots[index].bytes[offset..offset + bytes.size].copy_from(bytes)
}

// Returns the index of the slot that holds the whole range.
fn Space.find(self, address: Int, size: Int) -> Size? {
  claim if result is some(index) { index < @slots.size and @slots[index].covers(address, size) }

  claim if result is none {
    every slot in @slots { not slot.covers(address, size) }
  }

  after = @slots.partition_point(slot => slot.start <= address)
  if after == 0 { return none }
  slot = @slots[after - 1]
  if 0 <= size <= slot.bytes.size - (address - slot.start) { after - 1 } else { none }
}

// The claims are written in terms of these definitions, which are never compiled.

spec fn Slot.covers(self, address: Int, size: Int) -> Bool {
  @start <= address and size >= 0 and address + size <= @start + @bytes.size
}

spec fn Slot.is_at(self, start: Int, size: Int) -> Bool {
  not @is_vacant() and @start == start and @bytes.size == size
}

pub spec fn Space.has_block(self, start: Int, size: Int) -> Bool {
  opaque
  any slot in @slots { slot.is_at(start, size) }
}

pub spec fn Space.is_mapped(self, address: Int, size: Int) -> Bool {
  opaque
  size == 0 or any slot in @slots { slot.covers(address, size) }
}

// These two leave out the blocks that came after the first `since` allocations.

pub spec fn Space.has_block_since(self, start: Int, size: Int, since: Int) -> Bool {
  opaque
  any slot in @slots { slot.is_at(start, size) and slot.is_older(since) }
}

pub spec fn Space.is_mapped_since(self, address: Int, size: Int, since: Int) -> Bool {
  opaque
  size == 0 or any slot in @slots { slot.covers(address, size) and slot.is_older(since) }
}

// A block could lie there: within the space's addresses, aligned and touching no other.
spec fn Space.is_unused(self, start: Int, size: Int) -> Bool {
  @lowest < start <= address_limit - size and start % alignment == 0 and every slot in @slots {
    slot.is_vacant() or slot.start + slot.bytes.size < start or start + size < slot.start
  }
}

pub spec fn Space.has_stretch_for(self, size: Int) -> Bool {
  opaque
  any start: Int { @is_unused(start, size) }
}

// It's limited by the capacity that's left, and by the widest unused stretch of addresses. Serials
// run out too, though that would take centuries.
pub spec fn Space.largest_allocation(self) -> Int {
  opaque
  if @allocations == Int.max_value() { -1 } else { @largest_up_to(@available) }
}

spec fn Space.largest_up_to(self, limit: Int) -> Int {
  decreases limit + 1
  claim every size: Size {
    (size <= result) == (size <= limit and @has_stretch_for(size))
  }

  if limit < 0 or @has_stretch_for(limit) { limit } else { @largest_up_to(limit - 1) }
}

// This is 0 where nothing is mapped.
pub spec fn Space.byte_at(self, address: Int) -> u8 {
  opaque
  index = @slots.find_where(slot => slot.covers(address, 1)) else return 0
  @slots[index].bytes[address - @slots[index].start]
}

// The unsigned little-endian integer of that many bytes.
pub spec fn Space.integer_at(self, address: Int, width: Int) -> Int {
  decreases width
  claim result >= 0

  if width <= 0 {
    0
  } else {
    @byte_at(address) + 256 * @integer_at(address + 1, width - 1)
  }
}

// Whether the item of that many bytes is all zeros.
pub spec fn Space.has_terminator_at(self, address: Int, width: Int) -> Bool {
  every at in address..address + width { @byte_at(at) == 0 }
}

// How many items there are through the first terminator, or `limit` if that's fewer. A string that
// has none in its block runs on past the block's end, so it isn't mapped.
pub spec fn Space.string_length(self, address: Int, width: Int, limit: Int) -> Int {
  decreases limit
  claim min(1, max(limit, 0)) <= result <= max(limit, 0)

  if limit <= 0 {
    0
  } else if @has_terminator_at(address, width) {
    1
  } else {
    1 + @string_length(address + width, width, limit - 1)
  }
}

// Each byte that the earlier space had is still there, unchanged.
pub spec fn Space.keeps_bytes_of(self, earlier: Space) -> Bool {
  every address: Int {
    if earlier.is_mapped(address, 1) {
      @is_mapped(address, 1) and @byte_at(address) == earlier.byte_at(address)
    }
  }
}

// The range is unmapped and its capacity is back, and every other byte is as it was.
pub spec fn Space.only_lacks(self, earlier: Space, start: Int, size: Int) -> Bool {
  @available == earlier.available + size and every address: Int {
    if start <= address < start + size {
      not @is_mapped(address, 1)
    } else {
      @is_mapped(address, 1) == earlier.is_mapped(address, 1)
        and @byte_at(address) == earlier.byte_at(address)
    }
  }
}

// None of the earlier space's blocks has been freed.
pub spec fn Space.keeps_blocks_of(self, earlier: Space) -> Bool {
  every start: Int {
    every size: Int {
      if earlier.has_block(start, size) { @has_block_since(start, size, earlier.allocations) }
    }
  }
}

// Whether the two spaces have the same blocks mapped, whatever those hold.
pub spec fn Space.has_blocks_of(self, other: Space) -> Bool {
  @available == other.available
    and @allocations == other.allocations
    and @slots.size == other.slots.size
    and every i, slot in @slots {
      slot.start == other.slots[i].start
        and slot.bytes.size == other.slots[i].bytes.size
        and slot.serial == other.slots[i].serial
    }
}

// Whether the two spaces have the same blocks, and the same byte at the address.
pub spec fn Space.agrees_at(self, other: Space, address: Int) -> Bool {
  @has_blocks_of(other) and @byte_at(address) == other.byte_at(address)
}
