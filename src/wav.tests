import codec

test "the header describes 16-bit stereo at 44,100 frames a second" {
  expect codec.hex(header(2))
    == "524946462c00000057415645666d7420100000000100020044ac000010b10200040010006461746108000000"
  expect header(max_frames).le32(4) == 0xffff_fffc
}

test "left comes first, and loud levels don't wrap around" {
  expect codec.hex(encode([0.0, 1e6], [0.75, -1e6])) == "0000cc4cfe7f0280"
}
