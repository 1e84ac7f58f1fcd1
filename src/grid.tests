test "a tempo that doesn't divide the rate stays exact" {
  // A beat at 97 BPM is 27,278.35 frames, so 97 rounded beats would end 34 frames early.
  grid = of_tempo(97, 44_100, 1)
  expect [0, 1, 2, 3].map(beat => grid.frame_at(beat)) == [0, 27_278, 54_557, 81_835]
  expect grid.frame_at(97) == 60 * 44_100
  expect grid.frame_at(97 * 600) == 600 * 60 * 44_100
}

test "a tempo can have a fraction, and a beat several slices" {
  expect of_tempo(92.5, 48_000, 4).frame_at(185 * 4) == 2 * 60 * 48_000
}

test "a recording's grid ends where the recording does" (
  frames: Frames,
  beats: Count,
  slices_per_beat: SlicesPerBeat,
) {
  expect of_recording(frames, beats, slices_per_beat).frame_at(beats * slices_per_beat) == frames
}

test "a slot can be divided" {
  grid = Grid { frames: 100, slots: 1 }
  expect [0, 1, 2, 3].map(third => grid.frame_at(third, 3)) == [0, 33, 67, 100]
}

test "ties round alike on both sides of the start" {
  grid = Grid { frames: 5, slots: 2 }
  expect [-2, -1, 0, 1, 2].map(slot => grid.frame_at(slot)) == [-5, -2, 0, 3, 5]
  expect [-3, -1, 0, 2, 3].map(frame => grid.slot_at(frame)) == [-2, -1, 0, 0, 1]
}

expect Grid { frames: max_frames, slots: 2 }.can_hold(2)
expect not Grid { frames: max_frames, slots: 2 }.can_hold(3)
