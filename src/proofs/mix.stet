// Why `Mix.render` can leave out the steps that are far from its chunk.
part of mix

// Where the step that a slot is part of begins. No step takes more than two.
spec fn Mix.step_start(self, slot: Int) -> Int {
  if @cue_from(slot) is none { slot - 1 } else { slot }
}

proof fn cues_are_apart(cues: [Cue], slots: Int, early: Int, late: Int) {
  require is_laid_out(cues, slots), 0 <= early < late <= cues.size
  claim cues[early].slot + cues[early].step.slots() <= slot_of(cues, late, slots)
  decreases late

  if early < late - 1 { cues_are_apart(cues, slots, early, late - 1) }
}

// The next cue begins as this one ends, and none before that, even at the end of the pattern.
proof fn next_cue_follows(mix: Mix, slot: Int, cue: Cue) {
  require mix.cue_from(slot) == cue
  claim mix.cue_from(slot + cue.step.slots()) is not none
  claim cue.step.slots() == 1 or mix.cue_from(slot + 1) is none

  (cues, slots) = (mix.cues, mix.pattern_slots)
  at = cues.find_where(other => other.slot == slot.floor_mod(slots)) else 0
  prove cues[at] == cue
  cues_are_apart(cues, slots, at, cues.size)
  end = cue.slot + cue.step.slots()
  if at + 1 < cues.size { cues_are_apart(cues, slots, at + 1, cues.size) }

  // After the pattern's last cue comes its first.
  prove cues[if at + 1 == cues.size { 0 } else { at + 1 }].slot
    == if end == slots { 0 } else { end }
  if cue.step.slots() == 2 {
    prove every other in 0..cues.size { cues[other].slot != cue.slot + 1 }
  }
}

proof fn later_is_never_earlier(
  grid: Grid,
  early: Int,
  early_per_slot: Count,
  late: Int,
  late_per_slot: Count,
) {
  require early * late_per_slot <= late * early_per_slot
  claim grid.nearest_frame(early, early_per_slot) <= grid.nearest_frame(late, late_per_slot)

  (first, second) =
    (grid.nearest_frame(early, early_per_slot), grid.nearest_frame(late, late_per_slot))
  scale = grid.slots * early_per_slot * late_per_slot

  // Half a frame before the first is no later than the early time, and half a frame after the
  // second is past the late time.
  prove (2 * first - 1) * scale
    <= 2 * early * late_per_slot * grid.frames
    <= 2 * late * early_per_slot * grid.frames
    < (2 * second + 1) * scale
}

proof fn distant_step_is_silent(
  mix: Mix,
  sum: (Int, Int),
  at: Int,
  cue: Cue,
  slot: Int,
  hits: Int,
) {
  require mix.cues.has(cue), hits <= cue.step.hits
  require at < mix.grid.nearest_frame(slot, 1) - mix.extent
    or at >= mix.grid.nearest_frame(slot + cue.step.slots(), 1) + mix.extent
  claim mix.with_hits(sum, at, cue, slot, hits) == sum

  if hits > 0 {
    distant_step_is_silent(mix, sum, at, cue, slot, hits - 1)
    (step, grid) = (cue.step, mix.grid)
    start = slot * step.hits + (hits - 1) * step.slots()
    end = slot * step.hits + hits * step.slots()
    later_is_never_earlier(grid, slot, 1, start, step.hits)
    later_is_never_earlier(grid, start, step.hits, end, step.hits)
    later_is_never_earlier(grid, end, step.hits, slot + step.slots(), 1)
  }
}

proof fn earlier_steps_are_silent(mix: Mix, at: Int, slot: Int, end: Int) {
  require mix.grid.nearest_frame(slot, 1) + mix.extent <= at, end <= mix.step_start(slot)
  claim mix.heard_before(at, end) == (0, 0)
  decreases end + forever()

  if end > -forever() {
    earlier_steps_are_silent(mix, at, slot, end - 1)
    if mix.cue_from(end - 1) is some(cue) {
      next_cue_follows(mix, end - 1, cue)
      later_is_never_earlier(mix.grid, end - 1 + cue.step.slots(), 1, slot, 1)
      distant_step_is_silent(mix, (0, 0), at, cue, end - 1, cue.step.hits)
    }
  }
}

proof fn later_steps_are_silent(mix: Mix, at: Int, slot: Int, end: Int) {
  require at < mix.grid.nearest_frame(slot, 1) - mix.extent, -forever() <= slot <= end
  claim mix.heard_before(at, end) == mix.heard_before(at, slot)
  decreases end - slot

  if end > slot {
    later_steps_are_silent(mix, at, slot, end - 1)
    if mix.cue_from(end - 1) is some(cue) {
      later_is_never_earlier(mix.grid, slot, 1, end - 1, 1)
      distant_step_is_silent(mix, mix.heard_before(at, end - 1), at, cue, end - 1, cue.step.hits)
    }
  }
}
