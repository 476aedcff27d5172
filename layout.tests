// Makes sorted buffers from pairs of a start and a size. All of their bytes are wanted.
fn buffers_at(ranges: [(Size, Size)]) -> List<Buffer> {
  pointer = Pointer { direction: :both, length: :fixed(0) }
  var buffers = List<Buffer>()
  for parameter, (start, size) in ranges {
    buffers.push(Buffer { parameter, pointer, start, size, plan: Plan { wanted: size } })
  }

  sort(edit buffers)
  buffers
}

fn positions(buffers: [Buffer]) -> List<Int> {
  var placed = copy buffers
  assign_positions(edit placed)
  placed.sorted_by(buffer => buffer.parameter).map(buffer => Int(buffer.plan.position))
}

test "overlapping, nested and separate buffers, worked by hand" {
  var buffers = buffers_at([(1005, 10), (1000, 10), (1002, 3), (5000, 4)])
  expect assign_pieces(edit buffers) == 19
  expect buffers.map(buffer => buffer.piece().size) == [10, 0, 5, 4]
  data = List.filled(19, u8(0))
  expect offset_in_data(buffers, data, 1012) == 12 and offset_in_data(buffers, data, 5001) == 16
  expect buffers.map(buffer => buffer.plan.offset) == [0, 2, 5, 15]
  expect positions(buffers) == [45, 40, 42, 72]
}

test "the pieces have each wanted byte once, in order" (ranges: List<(u8, u8)>) {
  var buffers = buffers_at(ranges.map(((start, size)) => (Size(start) + 1, Size(size % 16))))
  total = assign_pieces(edit buffers)
  wanted = List
    .filled_by(300, address => address)
    .filter(address => buffers.any(buffer => 0 <= address - buffer.start < buffer.size))
  carried =
    buffers.flat_map(buffer => List.filled_by(buffer.piece().size, i => buffer.piece().start + i))
  expect carried == wanted and total == wanted.size
  for buffer in buffers {
    expect buffer.plan.offset == wanted.count(address => address < buffer.start)
  }

  data = List.filled(total, u8(0))
  for end in 0..300 {
    expect offset_in_data(buffers, data, end) == wanted.count(address => address < end)
  }
}

test "buffers that touch keep their distance, and others stay apart" (ranges: List<(u8, u8)>) {
  buffers = buffers_at(ranges.map(((start, size)) => (Size(start) * 8 + 1, Size(size))))
  moved = positions(buffers)
  for index, low in buffers {
    position = moved[low.parameter]
    expect position > 0 and position % alignment == low.start % alignment
    for high in buffers[index..] {
      distance = moved[high.parameter] - position
      if high.start <= low.start + low.size {
        expect distance == high.start - low.start
      } else {
        expect distance > low.size
      }
    }
  }
}

test "a shared exclusive buffer is found exactly when there is one" (ranges: List<(u8, u8, Bool)>) {
  var buffers = buffers_at(ranges.map(((start, size, _)) => (Size(start) + 1, Size(size % 16))))
  for edit buffer in buffers { buffer.pointer.is_exclusive = ranges[buffer.parameter].2 }
  clashing = buffers.filter(
    a => a.pointer.is_exclusive and buffers.any(b => {
      a.parameter != b.parameter and max(a.start, b.start) < min(a.start + a.size, b.start + b.size)
    })
  )

  match find_shared_exclusive(buffers) {
    some(parameter) => expect clashing.any(buffer => buffer.parameter == parameter)
    none => expect clashing.is_empty()
  }
}
