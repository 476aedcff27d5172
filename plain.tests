// A plain version of a call, which decides what happens to each byte by itself. It's written from
// the spec, and uses nothing of the package's but its types. marshal.tests compares the two.
import ./marshal { BadArgument, Direction, Parameter, Pointer, Problem }

// A call's buffers lie in three small blocks, so that they often overlap. These are their offsets
// and sizes. One byte parts the first two, and the last is far enough away for its gap to shrink.
pub const blocks: [(Int, Int)] = [(0, 63), (64, 40), (256, 32)]
pub const image_size = 288

// A pointer argument that isn't null, and what it stands for in the plain version.
pub data Region { parameter: Size, offset: Int, size: Int, pointer: Pointer }

pub data Call {
  parameters: List<Parameter>,
  // A pointer is 0 here, and has a region unless it's null.
  values: List<Int>,
  regions: List<Region> = [],
  // The caller's bytes, by their offset from the first block.
  image: List<u8>,
}

pub fn Region.holds(self, offset: Int) -> Bool { @offset <= offset < @offset + @size }

pub fn Region.overlaps(self, other: Region) -> Bool {
  @parameter != other.parameter
    and max(@offset, other.offset) < min(@offset + @size, other.offset + other.size)
}

pub fn Region.block(self) -> Size? {
  blocks.find_where(((start, size)) => start <= @offset and @offset + @size <= start + size)
}

pub fn Call.region_of(self, parameter: Size) -> Region? {
  @regions.first_where(region => region.parameter == parameter)
}

pub fn Call.is_input(self, offset: Int) -> Bool {
  @regions.any(region => region.pointer.direction != :output and region.holds(offset))
}

// Reads a count. One that's too large for any block only has to stay too large.
pub fn count_in(bytes: [u8]) -> Int {
  var count = 0
  for byte in reverse bytes { count = min(count * 256 + byte, 1 << 32) }
  count
}

// Returns the integer that a parameter points to in an image, or none if that's null.
pub fn Call.stored(self, holder: Size, image: [u8]) -> Int? {
  region = try @region_of(holder)
  count_in(image[region.offset..region.offset + region.size])
}

pub fn is_string(pointer: Pointer) -> Bool { pointer.length is :terminated | :terminated_within(_) }

pub fn is_returned_string(pointer: Pointer) -> Bool {
  pointer.filled == :through_terminator or (is_string(pointer) and pointer.direction == :both)
}

// Returns none if a string has no limit.
pub fn limit_in(arguments: [Int], pointer: Pointer) -> Int? {
  match pointer.length {
    :terminated_within(:fixed(count)) => Int(count)
    :terminated_within(:argument(index)) if arguments[index] >= 0 => arguments[index]
    else => none
  }
}

// Returns how many items the bytes have through their first terminator, if they have one.
pub fn terminated_items(bytes: [u8], item_size: Int) -> Int? {
  items = List.filled_by(bytes.size / item_size, i => copy bytes[i * item_size..][..item_size])
  (try items.find(List.filled(item_size, u8(0)))) + 1
}

// What a request has, or why there is none.

// Returns each reason that the call may be refused for. It has to be accepted if there's none.
pub fn Call.refusals(self) -> List<BadArgument> {
  var refusals = List<BadArgument>()
  for region in @regions {
    parameter = region.parameter
    if (region.pointer.length is :stored_at(holder) and @region_of(holder) is none)
        or (region.pointer.filled is :stored_at(counter) and @region_of(counter) is none) {
      refusals.push(BadArgument { parameter, problem: :no_count })
    }

    if region.size > 0 and region.block() is none {
      problem = if is_string(region.pointer) { Problem.unterminated } else { :unmapped }
      refusals.push(BadArgument { parameter, problem })
    }

    if region.size >= 1 << 32 {
      refusals.push(BadArgument { parameter, problem: :bad_length })
    }

    if region.pointer.is_exclusive and @regions.any(other => region.overlaps(other)) {
      refusals.push(BadArgument { parameter, problem: :overlaps })
    }
  }

  refusals
}

// Returns the size of a request without its data.
pub fn Call.request_header(self) -> Int {
  lengths =
    @regions.count(region => region.pointer.length is :stored_at(_) or is_string(region.pointer))
  4 + 8 * (@values.size + lengths)
}

// What a reply has, and what it does to the caller.

// Returns where a buffer's length is stored, if that integer goes both ways.
pub fn Call.returned_length(self, region: Region) -> Size? {
  :stored_at(holder) = region.pointer.length else return none
  if @region_of(holder)?.pointer.direction == Direction.both { holder } else { none }
}

// Whether the image has more items in a buffer's returned length than the buffer has room for.
fn Call.is_outgrown(self, region: Region, image: [u8]) -> Bool {
  holder = @returned_length(region) else return false
  (@stored(holder, image) else panic("the call is valid")) * region.pointer.item_size > region.size
}

// Returns how many of a buffer's bytes an image has through its first terminator, if it has one.
fn Region.string_size_in(self, image: [u8]) -> Int? {
  @pointer.item_size * try terminated_items(image[@offset..@offset + @size], @pointer.item_size)
}

// Returns which bytes go back, given the image as the callee left it, or none if it claims too
// much.
pub fn Call.returned_bytes(self, seen: [u8], returned: Int) -> List<Bool>? {
  var is_returned = List.filled(image_size, false)
  for region in @regions {
    if region.pointer.is_spared and returned < 0 { continue }
    size = match region.pointer.filled {
      :all => if region.pointer.direction == :input { 0 } else { region.size }
      :all_unless_negative => if returned < 0 { 0 } else { region.size }
      :by_result => returned.clamp(0, 1 << 32) * region.pointer.item_size
      :stored_at(holder) =>
        (@stored(holder, seen) else panic("the call is valid")) * region.pointer.item_size
      :through_terminator => if region.size == 0 { 0 } else { try region.string_size_in(seen) }
    }

    is_whole = (region.pointer.filled == :all and region.pointer.direction != :input)
      or (region.pointer.filled == :all_unless_negative and returned >= 0)
    is_checked = (is_whole or region.pointer.filled == :through_terminator)
      and not region.pointer.stores_needed_size
    if size > region.size or (is_checked and @is_outgrown(region, seen)) { return none }
    if is_returned_string(region.pointer) and region.size > 0 {
      _ = try region.string_size_in(seen)
    }

    is_returned[region.offset..region.offset + size].fill(true)
  }

  is_returned
}

// Returns the caller's image once it has the returned bytes and its added terminators, or none if
// one of those would be outside its buffer, or would change a returned byte.
pub fn Call.image_after(self, seen: [u8], is_returned: [Bool], returned: Int) -> List<u8>? {
  var image = List.filled_by(image_size, at => if is_returned[at] { seen[at] } else { @image[at] })
  for region in @regions {
    if not region.pointer.gets_terminator or returned < 0 { continue }
    count = match region.pointer.filled {
      :stored_at(holder) => @stored(holder, seen) else panic("the call is valid")
      else => returned
    }

    for i in 0..region.pointer.item_size {
      at = region.offset + count * region.pointer.item_size + i
      if not region.holds(at) or (is_returned[at] and seen[at] != 0) { return none }
      image[at] = 0
    }
  }

  image
}

// Returns the size of a reply without its data.
pub fn Call.reply_header(self, returned: Int) -> Int {
  claiming = @regions.filter(region => not region.pointer.is_spared or returned >= 0)
  8 + 8 * claiming.count(region => region.pointer.filled is :stored_at(_) | :through_terminator)
}
