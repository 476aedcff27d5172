part of request

proof fn header_and_data_make_a_request(
  message: [u8],
  header: [u8],
  call: Call,
  buffers: [Buffer],
) {
  require message.starts_with(header) and is_header(header, call.signature, call.arguments, buffers)
  require call.has_buffers(buffers)
  claim has_header(message, call.signature, call.arguments, buffers)
}
