// Says what each frame of a mix has to hold, for the claims in mix.stet. It knows nothing of
// chunks, or of how far a clip can sound.
part of mix

// Further from the mix, either way, than any slot that the code can count.
spec fn forever() -> Int { 1 << 64 }

// The mix's frame `at`: the count-in's clicks, and then the pattern from its first frame on.
spec fn Mix.played(self, at: Int) -> (Int, Int) {
  if at < @pattern_start() {
    return count_in.heard(@grid, @slices_per_beat, @count_in_beats, at)
  }

  @heard(at - @pattern_start())
}

// The pattern keeps its own length, and ends where the mix does.
pub spec fn Mix.pattern_start(self) -> Int {
  @length() - @grid.nearest_frame(@pattern_slots * @loops, 1)
}

// The pattern's frame `at`: every one of its hits, played round and round, added up in order.
spec fn Mix.heard(self, at: Int) -> (Int, Int) { @heard_before(at, forever()) }

// The same, of just the steps that begin before this slot.
spec fn Mix.heard_before(self, at: Int, slot: Int) -> (Int, Int) {
  decreases slot + forever()

  if slot <= -forever() { return (0, 0) }
  earlier = @heard_before(at, slot - 1)
  cue = @cue_from(slot - 1) else return earlier
  @with_hits(earlier, at, cue, slot - 1, cue.step.hits)
}

// The cue that begins at this slot, if one does.
spec fn Mix.cue_from(self, slot: Int) -> Cue? {
  @cues.first_where(cue => cue.slot == slot.floor_mod(@pattern_slots))
}

// Adds what a cue's first few hits play at frame `at` to `sum`, left to left and right to right.
spec fn Mix.with_hits(
  self,
  sum: (Int, Int),
  at: Int,
  cue: Cue,
  slot: Int,
  hits: Int,
) -> (Int, Int) {
  if hits <= 0 { return sum }
  clip = cue.clip else return sum
  earlier = @with_hits(sum, at, cue, slot, hits - 1)
  (hit_start, hit_end) = (@hit_edge(slot, cue.step, hits - 1), @hit_edge(slot, cue.step, hits))
  frame = clip.frame_heard(at, hit_start, hit_end) else return earlier
  (left, right) = audio.pair(@source.recording, frame)
  (shuffle.clipped(earlier.0 + left), shuffle.clipped(earlier.1 + right))
}

// Hits divide their step evenly, and each begins on the frame that's nearest to its exact time.
spec fn Mix.hit_edge(self, slot: Int, step: Step, hit: Int) -> Int {
  @grid.nearest_frame(slot * step.hits + hit * step.slots(), step.hits)
}
