import ./helpers { Pair, loud_with_gaps, silence, to_bytes }

test "loudness counts both channels, either sign, and near frames the most" {
  var pairs = silence(100)
  pairs[50] = (-32_768, 2)
  expect [18, 19, 49, 50, 51, 52, 82, 83].map(at => loudness(to_bytes(pairs), at) / 32_770)
    == [0, 1, 31, 32, 32, 31, 1, 0]
}

test "a cut moves to a gap on either side, at the very limit of its reach too" {
  expect quietest(loud_with_gaps(400, [190]), 200, 10) == 190
  expect quietest(loud_with_gaps(400, [210]), 200, 10) == 210
}

test "a cut stops at its reach, though it's quieter beyond" {
  expect quietest(loud_with_gaps(400, [190]), 200, 9) == 191
  expect quietest(loud_with_gaps(400, [190]), 200, 0) == 200
}

test "of equally quiet cuts the nearest wins, and then the earlier" {
  expect quietest(loud_with_gaps(400, []), 200, 50) == 200
  expect quietest(loud_with_gaps(400, [140, 250]), 200, 70) == 250
  expect quietest(loud_with_gaps(400, [150, 250]), 200, 70) == 150
}

test "a gap in just one channel loses to a gap in both" {
  var pairs = List.filled(400, (i16(9000), i16(9000)))
  pairs[195..205].fill((0, 9000))
  pairs[295..305].fill((100, 100))
  expect quietest(to_bytes(pairs), 200, 120) == 300
}

test "a soft tail beats a zero crossing in the hit after it" {
  pairs = List.filled_by(400, at => {
    level = i16(if at < 200 { 300 } else { (at - 260) * 200 })
    (level, level)
  })

  expect quietest(to_bytes(pairs), 200, 80) == 168
}

test "the recording's ends stay put, and other cuts move" {
  recording = loud_with_gaps(400, [20, 200, 380])
  expect [0, 190, 400].map(target => place(recording, target, 30)) == [0, 200, 400]
}

test "no cut in reach is quieter, or as quiet and nearer" (pairs: List<Pair>, at: u16, reach: u8) {
  recording = to_bytes(pairs)
  target = Int(at) % (pairs.size + 1)
  expect quietest(recording, target, reach)
    == List
      .filled_by(pairs.size + 1, cut => cut)
      .filter(cut => (cut - target).abs() <= reach)
      .min_by(cut => (loudness(recording, cut), (cut - target).abs(), cut))
}
