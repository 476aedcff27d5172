part of reply

proof fn data_keeps_the_header(message: [u8], header: [u8], buffers: [Buffer], returned: Int) {
  require message.starts_with(header) and has_header(header, buffers, returned)
  claim has_header(message, buffers, returned)
}
