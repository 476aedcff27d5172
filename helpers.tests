import ./marshal { Signature, Space }

pub fn new_caller() -> Space { Space.new(1 << 20, lowest: 0x7000_0000) }

pub fn words(numbers: [Int]) -> List<u8> {
  var bytes = List<u8>()
  for number in numbers { bytes.put_le_i64(number) }
  bytes
}

pub fn request_for(function: Signature, caller: Space, arguments: [Int]) -> List<u8> {
  var message = List<u8>()
  _ = marshal.pack(function, caller, arguments, edit message)
  message
}
