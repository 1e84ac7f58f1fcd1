import codec

test "a header is the plain 44 bytes for 16-bit stereo" {
  // Python's wave module wrote these, for a second of sound.
  expect codec.hex(header(44_100, 44_100))
    == "5249464634b1020057415645666d7420100000000100"
      + "020044ac000010b10200040010006461746110b10200"
}

test "the longest WAV's sizes just fit" {
  longest = header(1_000_000, max_frames)
  expect longest.le32(4) == 0xffff_fffc and longest.le32(40) == 0xffff_ffd8
}
