part of terms

// What has to be checked of a call can be checked of its buffers.
internal proof fn buffers_decide_validity(call: Call, buffers: [Buffer]) {
  require call.has_buffers(buffers)
  require every buffer in buffers { call.can_pass(buffer.parameter) }
  claim call.is_valid() == layout.keep_exclusives_apart(buffers)

  prove every parameter in 0..call.arguments.size { call.can_pass(parameter) }
  prove every a in buffers {
    every b in buffers {
      (call.clashes(a.parameter, b.parameter) or call.clashes(b.parameter, a.parameter))
        == (a.parameter != b.parameter and a.clashes_with(b))
    }
  }
}
