// What requests and replies have in common.

import ./terms { Call }
import ./layout { Buffer }
import ./signature { Signature }
import ./space { Fault, Space }

pub const word_size = 8

// A message that no honest sender with the same signature would write.
pub type BadMessage =
  // A request has this id, which isn't the signature's.
  | other_function(u32)
  // It's longer or shorter than its own numbers say.
  | wrong_size
  // The count that it gives for this parameter isn't the one that it stores in memory.
  | wrong_count(Size)

BadMessage is Shown {
  fn text(self) -> Text {
    match self {
      :other_function(id) => "the request is for another function, whose id is {id}"
      :wrong_size => "the message is longer or shorter than its own numbers say"
      :wrong_count(parameter) => "the message has two different counts for argument {parameter}"
    }
  }
}

// Reads the word at `at`, and moves past it.
pub fn next_word(message: [u8], edit at: Size) -> u64 fails BadMessage {
  word = message.le64(at) else fail :wrong_size
  at += word_size
  word
}

// Returns the integer that the parameter `holder` points to.
pub fn read_integer(function: Signature, memory: Space, arguments: [Int], holder: Size) -> u64
    fails Fault {
  spec call = Call { signature: function, arguments, memory }
  claim succeeds == memory.is_mapped(call.argument(holder), function.item_size(holder))
  claim if succeeds {
    result == call.stored(holder, memory) and call.argument(holder) != 0
  }

  bytes = memory.read(arguments[holder], function.width_of(holder))
  proof space.integer_is_its_bytes(memory, arguments[holder], bytes)
  proof space.null_is_unmapped(memory, bytes.size)
  bytes.load_le64_padded()
}

// Appends the buffers' pieces, which have to be mapped.
pub fn gather(buffers: [Buffer], memory: Space, edit message: List<u8>) {
  spec head = old message
  claim message.starts_with(head) and carries(message[head.size..], buffers, memory)

  for buffer in buffers {
    message.extend(memory.read(buffer.piece.start, buffer.piece.size) catch _ {
      panic("the pieces were checked to be mapped")
    })
  }
}

// Writes a message's data to the buffers' pieces, which have to be mapped.
pub fn scatter(buffers: [Buffer], data: [u8], edit memory: Space) {
  claim every address: Int {
    (any buffer in buffers { buffer.piece.has(address) }) or memory.agrees_at(old memory, address)
  }

  var at = 0
  for buffer in buffers {
    bytes = data.slice(at, at + buffer.piece.size) else panic("the data's size was checked")
    memory.write(buffer.piece.start, bytes) catch _ {
      panic("the pieces were checked to be mapped")
    }

    at += bytes.size
  }
}

// Returns the integer that the parameter `holder` will point to once the data has been scattered,
// or none if that pointer is null. All of its bytes have to be wanted.
pub fn integer_in(buffers: [Buffer], data: [u8], holder: Size) -> u64? {
  integer = try buffers.first_where(buffer => buffer.parameter == holder)
  at = layout.offset_in_data(buffers, integer.start)
  bytes = data.slice(at, at + integer.size) else panic("the data has all of a stored integer")
  bytes.load_le64_padded()
}

// The data is what the memory holds in the buffers' pieces, end to end, and nothing else.
pub spec fn carries(data: [u8], buffers: [Buffer], memory: Space) -> Bool {
  last = buffers.last() else return data.size == 0
  cut = data.size - last.piece.size
  cut >= 0
    and carries(data[..cut], buffers[..buffers.size - 1], memory)
    and every i, byte in data[cut..] { memory.byte_at(last.piece.start + i) == byte }
}
