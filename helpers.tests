// What the tests of requests and replies share.
import ./marshal { Signature, Space }

pub fn new_caller() -> Space { Space.new(1 << 20, lowest: 0x7000_0000) }

pub fn words(numbers: [Int]) -> List<u8> {
  var bytes = List<u8>()
  for number in numbers { bytes.put_le_i64(number) }
  bytes
}

// The bytes of an integer that has four of them, as most of the tests' stored lengths do.
pub fn length_of(count: u32) -> List<u8> { copy count.le_bytes()[..] }

pub fn request_for(function: Signature, caller: Space, arguments: [Int]) -> List<u8> {
  var message = List<u8>()
  _ = marshal.pack(function, caller, arguments, edit message)
  message
}

// Returns the reply that the callee writes when `body` is its function.
pub fn reply_from<E>(
  function: Signature,
  request: [u8],
  body: fn(edit Space, [Int]) -> Int fails E,
) -> List<u8> {
  var callee = Space.new(1000), answer = List<u8>()
  marshal.serve(function, edit callee, request, edit answer, body)
  answer
}

// Returns the reply of a function that writes the contents through its first argument, and any
// `stored` number through its second.
pub fn reply_writing(
  function: Signature,
  request: [u8],
  contents: [u8],
  returned: Int,
  stored: u32? = none,
) -> List<u8> {
  reply_from(function, request, (edit memory, moved) => {
    memory.write(moved[0], contents)
    if stored is some(number) { memory.write(moved[1], length_of(number)) }
    returned
  })
}

// Makes a call, and ends it with a reply of the test's choosing.
pub fn answered(function: Signature, edit caller: Space, arguments: [Int], answer: [u8]) -> Int {
  var request = List<u8>()
  marshal.pack(function, caller, arguments, edit request).finish(edit caller, answer)
}

// Makes a whole call to the function that `reply_writing` describes.
pub fn call_writing(
  function: Signature,
  edit caller: Space,
  arguments: [Int],
  contents: [u8],
  returned: Int,
  stored: u32? = none,
) -> Int {
  request = request_for(function, caller, arguments)
  answer = reply_writing(function, request, contents, returned, stored)
  answered(function, edit caller, arguments, answer)
}
