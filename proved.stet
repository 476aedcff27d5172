// Claims that need a function to serve, or that are about both sides of a call. Nothing runs this
// code, but it calls the real `pack`, `serve` and `finish`.

import ./marshal { Signature, Space }
import ./reply
import ./request
import ./terms { Call }

// Stands for any function at all. It may leave any memory behind, and return anything or fail.
pub port Library {
  run(found: Space, arguments: [Int]) -> Effect
}

pub data Effect { left: Space, returned: Int, has_failed: Bool }
pub data Failed {}

fn run_library(edit memory: Space, arguments: [Int]) -> Int fails Failed {
  effect = Library.run(memory, arguments)
  memory = effect.left
  if effect.has_failed { fail Failed {} }
  effect.returned
}

// No request makes `serve` panic. That can't be claimed on `serve`, whose `body` may panic.
pub fn serve_anything(
  function: Signature,
  edit memory: Space,
  message: [u8],
  edit answer: List<u8>,
) {
  claim never panics

  marshal.serve(
    function,
    edit memory,
    message,
    edit answer,
    (edit frame, arguments) => run_library(edit frame, arguments),
  )
}

// Makes a whole call.
pub fn call_library(
  function: Signature,
  edit caller: Space,
  arguments: [Int],
  edit callee: Space,
) -> Int {
  require arguments.size == function.parameters.size
  spec near = Call { signature: function, arguments, memory: old caller }
  claim never panics

  // A valid call reaches the library, once, if the callee has room for it.
  claim Library.run.calls.size <= 1
  claim if near.is_valid() and near.footprint() <= (old callee).largest_allocation() {
    Library.run called
  }

  // The callee finds the caller's values and input, in buffers that overlap just as the caller's
  // do.
  claim before Library.run(found, moved) {
    far = Call { signature: function, arguments: moved, memory: found }
    near.has_shape_of(far) and near.has_input_in(far)
  }

  // If the library returns, and has freed nothing that it found, only an overrun fails the call, or
  // a terminator that has no room to be added.
  claim every Library.run(found, moved) returned effect {
    far = Call { signature: function, arguments: moved, memory: found }
    if not effect.has_failed and effect.left.keeps_blocks_of(found) {
      succeeds
        == (far.has_room(effect.left, effect.returned)
          and far.terminators_fit(effect.left, effect.returned))
    }
  }

  // So the library's own error is never lost on account of a spared buffer, whatever it leaves in
  // that buffer or in its integers.
  claim every Library.run(found, _) returned effect {
    if not effect.has_failed and effect.left.keeps_blocks_of(found) and effect.returned < 0 {
      if near.spares_all_that_can_overrun() { succeeds and result == effect.returned }
    }
  }

  // The caller gets the result, each byte that was filled, and zeros for each added terminator.
  // Nothing else of its changes.
  claim if succeeds {
    any Library.run(found, moved) returned effect {
      far = Call { signature: function, arguments: moved, memory: found }
      result == effect.returned and near.has_output_of(caller, far, effect.left, result)
    }
  }

  claim every address: Int {
    if succeeds and near.is_added(address, caller, result) {
      caller.byte_at(address) == 0 and caller.has_blocks_of(old caller)
    } else {
      (succeeds and near.is_filled(address, caller, result))
        or caller.agrees_at(old caller, address)
    }
  }

  var sent = List<u8>(), answer = List<u8>()
  spec var far = near
  spec var left = callee
  spec var returned = 0
  pending = marshal.pack(function, caller, arguments, edit sent)
  prove near.is_mapped_in(caller)

  marshal.serve(function, edit callee, sent, edit answer, (edit frame, moved) => {
    spec far = Call { signature: function, arguments: moved, memory: frame }
    proof request.call_arrives(sent, near, far)
    outcome = run_library(edit frame, moved)
    spec left = frame
    spec returned = outcome
    outcome
  })

  // What `serve` wrote is a reply that `finish` has to accept, if the terminators fit.
  prove reply.is_for(answer, far, left, returned)
  prove if far.terminators_fit(left, returned) { reply.is_honest(answer, near) }
  got = pending.finish(edit caller, answer)
  proof reply.output_returns(answer, near, caller, got, far, left, returned)
  got
}
