// Allocates and frees while calls are under way. The model knows a block by its place in a list
// that only grows, so it can't mistake a new block for an old one at the same address.
import random
import ./helpers { request_for, words }
import ./marshal { Fault, Pending, Signature, Space, output }

data Block { start: Int, bytes: List<u8>, is_freed: Bool = false }

data Model { blocks: List<Block> = [] }

fn Model.allocate(edit self, edit memory: Space, edit rng: random.Rng) {
  bytes = List.filled_by([0, 8, 8, 200][rng.below(4)], _ => u8(rng.below(256)))
  @blocks.push(Block { start: memory.place(bytes), bytes })
}

fn Model.pick(self, edit rng: random.Rng) -> Int? {
  live = List.filled_by(@blocks.size, i => i).filter(i => not @blocks[i].is_freed)
  if live.is_empty() { none } else { live[rng.below(live.size)] }
}

fn Model.allocate_or_free(edit self, edit memory: Space, edit rng: random.Rng) {
  if rng.below(2) == 0 and @pick(edit rng) is some(index) {
    memory.free(@blocks[index].start)
    @blocks[index].is_freed = true
  } else {
    @allocate(edit memory, edit rng)
  }
}

fn Model.check(self, memory: Space) {
  var used = 0
  for block in @blocks {
    if block.is_freed { continue }
    expect memory.read(block.start, block.bytes.size) == block.bytes
    used += block.bytes.size
  }

  expect memory.available == capacity - used
}

const capacity = 1 << 20

// Returns a new space, or one whose addresses have been used to the last. Empty blocks then cut
// them into short stretches, so that a new block may lie below, between or above the older ones.
fn new_space(is_worn: Bool) -> Space {
  if not is_worn { return Space.new(capacity) }
  var memory = Space.new(capacity, lowest: (1 << 56) - 200 * 448)
  used = List.filled_by(200, _ => {
    block = memory.allocate(320)
    _ = memory.allocate(0)
    block
  })

  for block in used { memory.free(block) }
  memory
}

// Fills as many bytes as its result says.
const fill = Signature.new(1, [output(:argument(1), :by_result), :value])

type UnderWay { pending: Pending, block: Int }

test "a reply is written to the block that was passed, or nowhere if that's gone" (seed: u32) {
  var rng = random.new(seed), caller = new_space(is_worn: each(false, true)), model = Model {}
  var calls = List<UnderWay>(), request = List<u8>()
  for _ in 0..100 {
    match rng.below(4) {
      0 => if model.pick(edit rng) is some(block) {
        arguments = [model.blocks[block].start, model.blocks[block].bytes.size]
        pending = marshal.pack(fill, caller, arguments, edit request)
        calls.push(UnderWay { pending, block })
      }
      1 => if not calls.is_empty() {
        UnderWay { pending, block } = calls.remove(rng.below(calls.size))
        edit passed = model.blocks[block]
        filled = List.filled(rng.below(passed.bytes.size + 1), u8(rng.below(256)))
        answer = words([filled.size]) + filled
        if passed.is_freed and not filled.is_empty() {
          expect pending.finish(edit caller, answer) fails Fault { .. }
        } else {
          expect pending.finish(edit caller, answer) == filled.size
          passed.bytes[..filled.size].copy_from(filled)
        }
      }
      else => model.allocate_or_free(edit caller, edit rng)
    }

    model.check(caller)
  }
}

test "serve sends and frees its own frame, and none of the function's blocks" (seed: u32) {
  var rng = random.new(seed), caller = Space.new(8), model = Model {}
  var callee = new_space(is_worn: each(false, true))
  buffer = caller.allocate(8)
  request = request_for(fill, caller, [buffer, 8])
  for _ in 0..20 {
    var answer = List<u8>(), frame = 0, has_failed = false
    returned = rng.below(10)
    marshal.serve(fill, edit callee, request, edit answer, (edit memory, arguments) => {
      // The function may free its frame, like any other block.
      frame = model.blocks.size
      model.blocks.push(Block { start: arguments[0] - 64, bytes: List.filled(64 + 8, u8(0)) })
      for _ in 0..rng.below(5) { model.allocate_or_free(edit memory, edit rng) }
      returned
    }) catch _ {
      has_failed = true
    }

    expect has_failed == (model.blocks[frame].is_freed or returned > 8)
    expect answer == if has_failed { [] } else { words([returned]) + List.filled(returned, u8(0)) }
    model.blocks[frame].is_freed = true
    model.check(callee)
  }
}

test "a callee that replaces its one record on each call never runs out of room" {
  read = Signature.new(1, [:value, output(:argument(2), :by_result), :value])
  var caller = Space.new(4096), callee = Space.new(8192, lowest: (1 << 56) - (1 << 20))
  buffer = caller.allocate(4096)
  var record = callee.allocate(16)
  for _ in 0..100_000 {
    var request = List<u8>(), answer = List<u8>()
    pending = marshal.pack(read, caller, [3, buffer, 4096], edit request)
    marshal.serve(read, edit callee, request, edit answer, (edit memory, _) => {
      next = memory.allocate(16)
      memory.free(record)
      record = next
      0
    })

    expect pending.finish(edit caller, answer) == 0 and callee.available == 8176
  }
}
