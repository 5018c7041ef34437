fn sample_header() -> Header {
  Header { generation: 7, block_count: 3, catalog_at: 20480, catalog_size: 9, catalog_checksum: 5 }
}

test "a header reads back as it was written" (header: Header) {
  expect header.encode().size == header_size
  expect decode_header(header.encode()) == header
}

test "a header that's cut short, or has any bit flipped, is refused" {
  for at in 0..header_size {
    expect decode_header(sample_header().encode()[..at]) is none
    for bit in 0..8 {
      var encoded = sample_header().encode()
      encoded[at] ^= u8(1) << bit
      expect decode_header(encoded) is none
    }
  }
}
