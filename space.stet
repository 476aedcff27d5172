// A simulated address space: blocks of bytes at 64-bit addresses, with unmapped gaps between them.

// Every block starts at a multiple of this, which is enough for any vector instruction.
pub const alignment = 64

// A space ends where a process's does on a 64-bit processor with five levels of page tables.
pub const address_limit = 1 << 56

// The address 0 is null, and is never mapped.
pub type Address = Int where 0 <= it <= address_limit

type Block { start: Address, bytes: List<u8> }

pub type Space {
  lowest: Address,
  // How many more bytes may be allocated.
  pub readonly available: Int,
  blocks: List<Block>,
}
  claim every i in 0..@blocks.size {
    every j in 0..i { @blocks[j].start + @blocks[j].bytes.size < @blocks[i].start }
  }

// An access that doesn't lie within one block, or a free of something that isn't a block.
pub data Fault { address: Int, size: Int }

Fault is Shown {
  fn text(self) -> Text { "no block has {@size} bytes at address {@address}" }
}

pub data OutOfMemory { size: Size, available: Int }

OutOfMemory is Shown {
  fn text(self) -> Text {
    "can't allocate {@size} bytes in a space with {@available} bytes of its capacity left"
  }
}

// Makes an empty space. Its blocks lie above `lowest`, and hold at most `capacity` bytes in all.
pub fn Space.new(capacity: Size, lowest: Address = 0x1000) -> Space {
  Space { lowest, available: capacity, blocks: [] }
}

// Maps a block of zeros, and returns its address.
pub fn Space.allocate(edit self, size: Size) -> Address fails OutOfMemory {
  used_up_to = if @blocks.last() is some(last) { last.start + last.bytes.size } else { @lowest }

  // Blocks never touch, so that running off the end of one is a fault.
  start = (used_up_to / alignment + 1) * alignment
  if size > @available or start + size > address_limit {
    fail OutOfMemory { size, available: @available }
  }

  @blocks.push(Block { start, bytes: List.filled(size, u8(0)) })
  @available -= size
  start
}

// Maps a block that holds a copy of the bytes, and returns its address.
pub fn Space.place(edit self, bytes: [u8]) -> Address fails OutOfMemory {
  address = @allocate(bytes.size)
  @write(address, bytes) catch _ { panic("a new block has the size that was asked for") }
  address
}

// Unmaps the block that starts at the address. A later block may get the same address.
pub fn Space.free(edit self, address: Int) fails Fault {
  index = @find(address, 0) else fail Fault { address, size: 0 }
  if @blocks[index].start != address { fail Fault { address, size: 0 } }
  @available += @blocks.remove(index).bytes.size
}

// Whether the range can be read and written. An empty one always can, wherever it is.
pub fn Space.has(self, address: Int, size: Int) -> Bool {
  size == 0 or @find(address, size) is not none
}

// Borrows the bytes, without copying them.
pub fn Space.read(self, address: Int, size: Int) -> [u8] fails Fault {
  if size == 0 { return [] }
  block = @blocks[@find(address, size) else fail Fault { address, size }]
  block.bytes[address - block.start..address - block.start + size]
}

pub fn Space.write(edit self, address: Int, bytes: [u8]) fails Fault {
  if bytes.is_empty() { return }
  index = @find(address, bytes.size) else fail Fault { address, size: bytes.size }
  offset = address - @blocks[index].start
  @blocks[index].bytes[offset..offset + bytes.size].copy_from(bytes)
}

// Returns the index of the block that holds the whole range.
fn Space.find(self, address: Int, size: Int) -> Size? {
  after = @blocks.partition_point(block => block.start <= address)
  if after == 0 { return none }
  block = @blocks[after - 1]
  if 0 <= size <= block.bytes.size - (address - block.start) { after - 1 } else { none }
}
