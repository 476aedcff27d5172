// A program that uses the package. It calls a tiny C library that lives in another address space.
// The two sides share nothing but the signatures and the messages.
import marshal { Signature, Space, both, input, output }

// void *memmove(void *to, const void *from, size_t count)
const memmove = Signature.new(1, [output(:argument(2)), input(:argument(2)), :value])

// ssize_t read(int file, void *buffer, size_t count)
const read = Signature.new(2, [:value, output(:argument(2), :by_result), :value])

// void shout(char *text, size_t size)
const shout = Signature.new(3, [both(:argument(1)), :value])

data NoSuchFunction { id: u32 }

// The callee's side: it takes a request, and returns the reply. A null buffer's length isn't
// checked, so each function tests for one first.
fn run_library(edit library: Space, request: [u8]) -> List<u8> {
  var reply = List<u8>()
  id = marshal.function_id(request)
  if id == memmove.id {
    marshal.serve(memmove, edit library, request, edit reply, (edit memory, arguments) => {
      if arguments[0] == 0 or arguments[1] == 0 { return -1 }
      Console.print("  in the library, to - from = {arguments[0] - arguments[1]}")
      bytes = copy memory.read(arguments[1], arguments[2])
      memory.write(arguments[0], bytes)
      0
    })
  } else if id == read.id {
    marshal.serve(read, edit library, request, edit reply, (edit memory, arguments) => {
      if arguments[1] == 0 { return -1 }
      found = memory.read(arguments[1], arguments[2]).map(byte => Int(byte))
      Console.print("  in the library, the buffer holds {found}")
      contents = "hello".bytes.first_items(arguments[2])
      memory.write(arguments[1], contents)
      contents.size
    })
  } else if id == shout.id {
    marshal.serve(shout, edit library, request, edit reply, (edit memory, arguments) => {
      if arguments[0] == 0 { return -1 }
      memory.write(arguments[0], memory.read(arguments[0], arguments[1]).upper_ascii())
      0
    })
  } else {
    fail NoSuchFunction { id }
  }

  reply
}

// The caller's side. A real program would send the request through a pipe or a socket.
fn call(function: Signature, edit program: Space, arguments: [Int], edit library: Space) -> Int {
  var request = List<u8>()
  pending = marshal.pack(function, program, arguments, edit request)
  reply = run_library(edit library, request)
  Console.print("  {request.size} bytes went, and {reply.size} came back")
  pending.finish(edit program, reply)
}

fn show(program: Space, text: Int) { Console.print("  {program.read(text, 10).utf8_lossy()}") }

fn main() {
  var program = Space.new(capacity: 4096), library = Space.new(capacity: 4096, lowest: 0x7000_0000)
  text = program.place("0123456789")

  Console.print("memmove, with buffers that overlap:")
  _ = call(memmove, edit program, [text + 2, text, 6], edit library)
  show(program, text)

  Console.print("read, which fills part of its buffer:")
  _ = call(read, edit program, [3, text, 8], edit library)
  show(program, text)

  Console.print("shout, which works in place:")
  _ = call(shout, edit program, [text, 4], edit library)
  show(program, text)

  Console.print("read, from a library that claims 9 bytes for a buffer of 8:")
  var request = List<u8>(), forged = List<u8>()
  pending = marshal.pack(read, program, [3, text, 8], edit request)
  forged.put_le64(9)
  forged.extend("XXXXXXXXX")
  _ = pending.finish(edit program, forged) catch e { Console.print("  refused: {e}") }
  show(program, text)
}
