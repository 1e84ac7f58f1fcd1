import ./helpers { to_pairs }
import ./takes

fn from_int24(value: Int) -> i16 { sample(u32.wrap(value).le_bytes(), 0, :int24) }

test from_int24 {
  127        => 0
  128        => 1
  -128       => 0
  -129       => -1
  384        => 2
  -384       => -1
  8_388_479  => 32_767
  8_388_480  => 32_767
  8_388_607  => 32_767
  -8_388_608 => -32_768
}

test from_float {
  0.25             => 8192
  1.0              => 32_767
  -1.0             => -32_768
  1.5              => 32_767
  -1.5             => -32_768
  F32.max_value()  => 32_767
  F32.infinity()   => 32_767
  -F32.infinity()  => -32_768
  F32.nan()        => 0
  -F32.nan()       => 0
  F32.from_bits(1) => 0
}

test "a float that's halfway between two samples goes up, and the float below it goes down" {
  for below in -32_768..32_767 {
    half = (F32(below) + 0.5) / 32_768.0
    expect from_float(half) == below + 1
    expect from_float(half.nextafter(-2.0)) == below
  }
}

test "floats of every size agree with the model" (fraction: u32) {
  for sign_and_exponent in 0..512 {
    bits = u32(sign_and_exponent << 23) | (fraction >> 9)
    expect from_float(F32.from_bits(bits)) == takes.from_float(bits)
  }
}

test "left stays left, and mono plays on both sides" {
  // Each is 0x1000 and then -0x2000, in 16 bits.
  for (encoding, sound) in [
    (Encoding.int16, concat([[0, 0x10], [0, 0xe0]])),
    (Encoding.int24, concat([[0, 0, 0x10], [0, 0, 0xe0]])),
    (Encoding.float32, concat([F32(0.125).bits().le_bytes(), F32(-0.25).bits().le_bytes()])),
  ] {
    expect to_pairs(to_raw(sound, Format { encoding, channels: 2 })) == [(0x1000, -0x2000)]
    expect to_pairs(to_raw(sound, Format { encoding, channels: 1 }))
      == [(0x1000, 0x1000), (-0x2000, -0x2000)]
  }
}
