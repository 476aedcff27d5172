import random

test "a block starts as zeros, and keeps what's written to it" {
  var space = Space.new(100)
  address = space.allocate(4)
  space.write(address + 1, [7, 8])
  expect space.read(address, 4) == [0, 7, 8, 0]
}

test "an access that leaves its block faults, and writes nothing" {
  var space = Space.new(1000)
  first = space.allocate(alignment)
  second = space.place("abc")
  expect space.read(first, alignment + 1) fails Fault { .. }
  expect space.read(second - 1, 2) fails Fault { .. }
  expect space.write(second + 1, "xyz") fails Fault { .. }
  expect space.read(second, 3) == "abc".bytes
}

test "null, negative and huge numbers fault" {
  var space = Space.new(100, lowest: 0)
  address = space.allocate(8)
  expect space.read(each(0, -1, Int.min_value(), Int.max_value()), 1) fails Fault { .. }
  expect space.read(address, each(-1, Int.min_value(), Int.max_value())) fails Fault { .. }
}

test "freeing a block unmaps it, and gives its bytes back" {
  var space = Space.new(10)
  address = space.allocate(8)
  expect space.allocate(3) fails OutOfMemory { size: 3, available: 2 }
  expect space.free(address + 1) fails Fault { .. }
  space.free(address)
  expect not space.has(address, 1) and space.available == 10
  expect space.free(address) fails Fault { .. }
}

test "a block can't pass the last address" {
  var space = Space.new(1000, lowest: address_limit - 100)
  expect space.allocate(65) fails OutOfMemory { .. }
  expect space.allocate(64) == address_limit - 64
}

test "an empty block takes an address, but no capacity" {
  var space = Space.new(0)
  addresses = [space.allocate(0), space.allocate(0)]
  expect addresses[0] != addresses[1]
  expect space.allocate(1) fails OutOfMemory { .. }
  for address in addresses {
    space.free(address)
    expect space.free(address) fails Fault { .. }
  }

  var no_addresses = Space.new(10, lowest: address_limit)
  expect no_addresses.allocate(0) fails OutOfMemory { .. }
}

test "a block can be replaced again and again in a space with few addresses" {
  var space = Space.new(8192, lowest: address_limit - (1 << 20))
  var held = space.allocate(4000)
  zeros = List.filled(4000, u8(0))
  ones = List.filled(4000, u8(1))
  for _ in 0..100_000 {
    next = space.allocate(4000)
    expect space.read(next, 4000) == zeros
    space.write(next, ones)
    space.free(held)
    held = next
  }
}

type Step = allocate(u8) | free(u8) | write(u8, u8, List<u8>)

test "a space behaves like a map from addresses to bytes" (steps: List<Step>) {
  var space = Space.new(1 << 20, lowest: 0)
  var model = Map<Int, u8>(), blocks = List<(Int, Int)>()
  for step in steps {
    match step {
      :allocate(size) => {
        start = space.allocate(size)
        expect start % alignment == 0
        for address in start..start + size {
          expect not model.has(address)
          model[address] = 0
        }

        blocks.push((start, Int(size)))
      }
      :free(pick) => if not blocks.is_empty() {
        (start, size) = blocks.remove(Int(pick) % blocks.size)
        space.free(start)
        for address in start..start + size { _ = model.swap_remove(address) }
      }
      :write(pick, offset, bytes) => if not blocks.is_empty() {
        start = blocks[Int(pick) % blocks.size].0 + offset
        if every i in 0..bytes.size { model.has(start + i) } {
          space.write(start, bytes)
          for i, byte in bytes { model[start + i] = byte }
        } else {
          expect space.write(start, bytes) fails Fault { .. }
        }
      }
    }
  }

  expect space.available == (1 << 20) - model.size
  for address, byte in model { expect space.read(address, 1) == [byte] }
}

// Whether a block could start there, by the sizes of the blocks that are in use.
fn touches_none(sizes: Map<Int, Int>, start: Int, size: Int) -> Bool {
  sizes.all((other, other_size) => other + other_size < start or start + size < other)
}

test "a block is only refused if the capacity or every unused stretch is too small" (seed: u32) {
  var rng = random.new(seed), sizes = Map<Int, Int>(), filled_with = Map<Int, u8>()
  lowest = address_limit - rng.below(2048)
  var space = Space.new(1 + rng.below(4096), lowest)
  starts = List.filled_by(33, i => address_limit - i * alignment).filter(start => start > lowest)
  for _ in 0..200 {
    if rng.below(5) < 2 and rng.choice(sizes.keys()) is some(start) {
      space.free(start)
      expect space.free(start) fails Fault { .. } and not space.has(start, 1)
      _ = sizes.swap_remove(start)
      continue
    }

    // Most sizes are at the edge of what a stretch can hold.
    size = rng.below(1 + rng.below(12)) * alignment + [0, 0, 1, 63][rng.below(4)]
    places = starts.filter(at => at + size <= address_limit and touches_none(sizes, at, size))
    if size > space.available or places.is_empty() {
      expect space.allocate(size) fails OutOfMemory { .. }
    } else {
      start = space.allocate(size)
      expect places.has(start) and space.read(start, size) == List.filled(size, u8(0))
      sizes[start] = size
      filled_with[start] = u8(1 + rng.below(255))
      space.write(start, List.filled(size, filled_with[start]))
    }

    for start, held in sizes {
      expect space.read(start, held) == List.filled(held, filled_with[start])
      expect not space.has(start + held, 1) and not space.has(start - 1, 1)
    }
  }
}

// This takes a second or less, and minutes if each free moves the later blocks.
test "half a million blocks can be freed in the order that they were allocated" {
  set_time_limit(30s)
  var space = Space.new(1 << 30)
  addresses = List.filled_by(500_000, _ => space.allocate(16))
  for address in addresses { space.free(address) }
  expect space.available == 1 << 30
}

// Each block is replaced once, at a random time, and then all are freed in a random order.
test "no order of allocating, using and freeing makes a large space slow" {
  set_time_limit(30s)
  var space = Space.new(1 << 30), rng = random.new(1)
  var addresses = List.filled_by(300_000, _ => space.allocate(rng.below(100)))
  rng.shuffle(edit addresses)
  for index, edit address in addresses {
    space.free(address)
    address = space.place(u64(index).le_bytes())
  }

  var order = List.filled_by(addresses.size, index => index)
  rng.shuffle(edit order)
  for index in order {
    expect space.read(addresses[index], 8) == u64(index).le_bytes()
    space.free(addresses[index])
    expect not space.has(addresses[index], 1)
    expect space.free(addresses[index]) fails Fault { .. }
  }

  expect space.available == 1 << 30 and space.allocate(1) == 0x1000 + alignment
}

// These take a second or so, and minutes if each new block takes a pass over the others.

test "a large space stays fast as its blocks go round and round its addresses" {
  set_time_limit(30s)
  count = 200_000
  var space = Space.new(1 << 30, lowest: address_limit - 3 * count / 2 * alignment)
  var addresses = List.filled_by(count, index => space.place(u64(index).le_bytes()))

  // The oldest block is replaced each time, so they go round the space's addresses twice.
  for _ in 0..3 {
    for index, edit address in addresses {
      next = space.place(u64(index).le_bytes())
      expect space.read(address, 8) == u64(index).le_bytes()
      space.free(address)
      address = next
    }
  }

  expect space.available == (1 << 30) - 8 * count
}

test "a large space that's full to its last address can refill every other block" {
  set_time_limit(30s)
  count = 400_000
  var space = Space.new(1 << 30, lowest: address_limit - (count + 1) * alignment)
  addresses = List.filled_by(count, _ => space.allocate(16))
  for index in 0..count by 2 { space.free(addresses[index]) }
  for _ in 0..count / 2 { _ = space.allocate(16) }
  expect space.allocate(1) fails OutOfMemory { .. }
}
