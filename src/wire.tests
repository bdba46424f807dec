import ./caller

expect decode(caller.open(7)) == :open(7)
expect decode(caller.with_checksum([0x01, 0, 7])) is none  // It lacks its padding.
expect decode(caller.with_checksum([])) is none
expect decode(encode(:refused(:no_such_page))) is none

test "a request with a damaged byte is dropped" {
  var datagram = caller.open(7)
  datagram[each(0..48)] ^= each(0x01, 0x80, 0xff)
  expect decode(datagram) is none
}

test "a request that's cut short is dropped" {
  expect decode(caller.open(7)[..each(0..48)]) is none
}
