import codec

test "a block has its track, its delay and whether it's a key frame" {
  expect codec.hex(block(Packet { bytes: [0xee], is_key: true }, 33))
    == "a3010000000000000581002180ee"
}

test "the index points at each key frame's cluster" {
  packets = List.filled_by(70, i => Packet { bytes: List.filled(i, u8(7)), is_key: i % 30 == 0 })
  file = write(Video { codec: :vp9, width: 16, height: 9, packets })
  segment = (file.find_bytes([0x18, 0x53, 0x80, 0x67]) else panic("there's a segment")) + 12

  var times = List<u32?>(), rest = file[..]
  while rest.find_bytes([0xf1, 1, 0, 0, 0, 0, 0, 0, 4]) is some(at) {
    cluster = segment + Int(rest.be32(at + 9) else 0)
    expect file.be32(cluster) == 0x1f43b675
    times.push(file.be32(cluster + 21))
    rest = rest[at + 9..]
  }

  expect times == [some(0), some(1000), some(2000)]
}
