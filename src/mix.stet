// Lays a pattern out on the grid, and renders the mix a chunk at a time.
//
// The pattern is treated as if it had always been playing and never stopped, and the mix is a
// window on that. So a clip that begins just before the first beat begins at the mix's end, and
// the mix loops, give or take the frame that its length was rounded by. A count-in goes before
// that window, and so nothing spills into it.
part heard, proofs/mix

import ./audio { frame_count, frame_size }
import ./clip { Clip, Source }
import ./count_in
import ./grid { Count, Grid, SlicesPerBeat }
import ./pattern { Step }
import ./shuffle

// One repeat of a step. `slot` counts from the start of the pattern, and a rest has no clip.
pub data Cue { slot: Size, step: Step, clip: Clip? }

pub type Mix {
  pub readonly source: Source,
  pub readonly grid: Grid,
  pub readonly slices_per_beat: SlicesPerBeat,
  pub readonly cues: List<Cue>,
  pub readonly pattern_slots: Size,
  pub readonly loops: Count,
  pub readonly count_in_beats: count_in.Beats = 0,
  extent: Size,  // No clip sounds further than this from its step.
}
  // The cues follow one another, with no gap or overlap, from the pattern's start to its end.
  claim @pattern_slots > 0 and is_laid_out(@cues, @pattern_slots)

  // Each has its own step's slice, cut at quiet points.
  claim every cue in @cues { has_its_clip(cue, @source, @grid) }
  claim every cue in @cues {
    if cue.clip is some(clip) { clip.extent() <= @extent }
  }

spec fn is_laid_out(cues: [Cue], slots: Int) -> Bool {
  slot_of(cues, 0, slots) == 0 and every at in 0..cues.size {
    cues[at].slot + cues[at].step.slots() == slot_of(cues, at + 1, slots)
  }
}

spec fn slot_of(cues: [Cue], at: Int, slots: Int) -> Int {
  if 0 <= at < cues.size { cues[at].slot } else { slots }
}

spec fn has_its_clip(cue: Cue, source: Source, mix_grid: Grid) -> Bool {
  match (cue.step.slice, cue.clip) {
    (some(slice), some(clip)) => source.is_cut(clip, slice, cue.step, mix_grid)
    (none, none) => true
    else => false
  }
}

// The steps in the order that they're played, with each repeat written out.
pub spec fn written_out(steps: [Step]) -> [Step] {
  steps.flat_map(step => range_list(0, step.repeats).map(_ => step))
}

pub type Unplayable = too_fast | too_long

Unplayable is Shown {
  fn text(self) -> Text {
    match self {
      :too_fast => "a hit in the pattern would be shorter than one sample"
      :too_long => "the mix would be too long for any file"
    }
  }
}

pub fn Mix.new(
  source: Source,
  steps: [Step],
  mix_grid: Grid,
  slices_per_beat: SlicesPerBeat,
  loops: Count,
) -> Mix {
  require not steps.is_empty()

  claim if succeeds {
    result.cues.map(cue => cue.step) == written_out(steps)
      and result.pattern_slots == pattern.slots_filled(steps)
  }

  claim if succeeds {
    result.source == source
      and result.grid == mix_grid
      and result.slices_per_beat == slices_per_beat
      and result.loops == loops
  }

  var cues = List<Cue>(), slot = 0, extent = 0
  for at, step in steps {
    invariant slot == pattern.slots_filled(steps[..at])
    invariant cues.map(cue => cue.step) == written_out(steps[..at])
    invariant is_laid_out(cues, slot)
    invariant every cue in cues { has_its_clip(cue, source, mix_grid) }
    invariant every cue in cues {
      if cue.clip is some(played) { played.extent() <= extent }
    }

    if mix_grid.frames * step.slots() < mix_grid.slots * step.hits { fail Unplayable.too_fast }
    clip = step.slice.map(slice => source.cut(slice, step, mix_grid))
    extent = max(extent, clip?.extent() else 0)
    for done in 0..step.repeats {
      invariant slot == pattern.slots_filled(steps[..at]) + done * step.slots()
      invariant cues.map(cue => cue.step)
        == written_out(steps[..at]) + range_list(0, done).map(_ => step)
      invariant is_laid_out(cues, slot)
      invariant every cue in cues {
        if cue.clip is some(played) { played.extent() <= extent }
      }

      cues.push(Cue { slot, step, clip })
      slot += step.slots()
    }
  }

  if not mix_grid.can_hold(slot * loops) { fail Unplayable.too_long }
  Mix { source, grid: mix_grid, slices_per_beat, cues, pattern_slots: slot, loops, extent }
}

// Returns the same mix, with this many beats of clicks before it.
pub fn Mix.after_count_in(take self, beats: count_in.Beats) -> Mix {
  claim if succeeds { identical(result, Mix { ..old self, count_in_beats: beats }) }

  // Nothing that's heard after the count-in changes, and nothing is added or lost at the end.
  spec plain = Mix { ..old self, count_in_beats: 0 }
  claim if succeeds {
    result.length() - result.pattern_start() == plain.length() and every at in 0..plain.length() {
      result.played(result.pattern_start() + at) == plain.played(at)
    }
  }

  mix = Mix { ..self, count_in_beats: beats }
  if not mix.grid.can_hold(mix.slots()) { fail Unplayable.too_long }
  mix
}

pub fn Mix.slots(self) -> Int { @count_in_beats * @slices_per_beat + @pattern_slots * @loops }

// The mix ends where the slot after its last would begin.
pub spec fn Mix.length(self) -> Int {
  @grid.nearest_frame(@count_in_beats * @slices_per_beat + @pattern_slots * @loops, 1)
}

pub fn Mix.frames(self) -> Size {
  claim result == @length()

  @grid.frame_at(@slots())
}

// The count-in gets the frames that the pattern leaves. If its length were rounded by itself, the
// two roundings could add up to a mix that's a frame too long or too short.
pub fn Mix.count_in_frames(self) -> Size {
  claim result == @pattern_start()

  // It's less than a frame from its exact length, and so without clicks it's nothing.
  claim (result * @grid.slots - @count_in_beats * @slices_per_beat * @grid.frames).abs()
    < @grid.slots

  @frames() - @grid.frame_at(@pattern_slots * @loops)
}

// 256 KB, so that a chunk stays in the cache between being mixed and being written.
const chunk_frames = 1 << 16

// Passes all of the mix's bytes to `add`, in order.
pub fn Mix.write<E>(self, add: fn([u8]) fails E) {
  // Not a sample is missing or extra.
  claim if succeeds { bytes_handed_over() == @length() * frame_size }

  // Each chunk holds the mix's next frames, so it doesn't matter where one ends.
  claim before hand_over(bytes, _) {
    every at in 0..frame_count(bytes) {
      audio.pair(bytes, at) == @played(bytes_handed_over() / frame_size + at)
    }
  }

  // No drum is heard during the count-in, however early the pattern's first cut is.
  claim before hand_over(bytes, _) {
    every at in 0..frame_count(bytes) {
      if bytes_handed_over() / frame_size + at < @pattern_start() {
        audio.pair(bytes, at) is (0, 0) | (16_000, 16_000) | (-16_000, -16_000)
      }
    }
  }

  (frames, count_in_frames) = (@frames(), @count_in_frames())
  var chunk = List.filled(min(chunk_frames, frames) * frame_size, u8(0)), start: Size = 0
  while start < frames {
    invariant start <= frames and bytes_handed_over() == start * frame_size

    is_counting_in = start < count_in_frames
    size = min(chunk_frames, (if is_counting_in { count_in_frames } else { frames }) - start)
    if is_counting_in {
      count_in.render(
        @grid,
        @slices_per_beat,
        @count_in_beats,
        start,
        edit chunk[..size * frame_size],
      )
    } else {
      @render(start - count_in_frames, edit chunk[..size * frame_size])
    }

    _ = hand_over(chunk[..size * frame_size], add)
    prove bytes_handed_over() == (start + size) * frame_size
    start += size
  }
}

// Returns how many bytes it passed on. A claim can count this function's calls, but not `add`'s.
fn hand_over<E>(bytes: [u8], add: fn([u8]) fails E) -> Size {
  add(bytes)
  bytes.size
}

spec fn bytes_handed_over() -> Int { hand_over.calls.sum(call => call.result else 0) }

// Fills `out` with the pattern from frame `start` on. This and the functions below count frames
// from the end of the count-in.
fn Mix.render(self, start: Size, edit out: [u8]) {
  claim every at in 0..frame_count(out) { audio.pair(out, at) == @heard(start + at) }

  out.fill(0)
  var slot = @grid.slot_at(start - @extent)
  prove @grid.nearest_frame(slot, 1) <= start - @extent
  prove every at in 0..frame_count(out) {
    @heard_before(start + at, @step_start(slot)) == (0, 0)
  } by {
    earlier_steps_are_silent(self, start + at, slot, @step_start(slot))
  }

  while @grid.frame_at(slot) - @extent < start + frame_count(out) {
    invariant @cue_from(slot) is not none or @grid.nearest_frame(slot, 1) <= start - @extent
    invariant every at in 0..frame_count(out) {
      audio.pair(out, at) == @heard_before(start + at, @step_start(slot))
    }

    (first_slot, cue) = @cue_at(slot)
    proof next_cue_follows(self, first_slot, cue)
    prove first_slot == @step_start(slot)
    @play(cue, first_slot, start, edit out)
    prove every at in 0..frame_count(out) {
      audio.pair(out, at) == @heard_before(start + at, first_slot + 1)
    }

    slot = first_slot + cue.step.slots()
  }

  prove every at in 0..frame_count(out) {
    @heard(start + at) == @heard_before(start + at, slot)
  } by {
    later_steps_are_silent(self, start + at, slot, forever())
  }
}

// Returns the cue that a slot is part of, after the slot at which it began.
fn Mix.cue_at(self, slot: Int) -> (Int, Cue) {
  claim result.0 <= slot < result.0 + result.1.step.slots()
  claim @cue_from(result.0) == result.1

  in_pattern = slot.floor_mod(@pattern_slots)
  cue = @cues[@cues.partition_point(cue => cue.slot <= in_pattern) - 1]
  (slot - in_pattern + cue.slot, cue)
}

// Adds a cue's hits to `out`, which holds the pattern from frame `start` on.
fn Mix.play(self, cue: Cue, first_slot: Int, start: Size, edit out: [u8]) {
  claim every at in 0..frame_count(out) {
    audio.pair(out, at)
      == @with_hits(audio.pair(old out, at), start + at, cue, first_slot, cue.step.hits)
  }

  clip = cue.clip else return
  for hit in 0..cue.step.hits {
    invariant every at in 0..frame_count(out) {
      audio.pair(out, at) == @with_hits(audio.pair(old out, at), start + at, cue, first_slot, hit)
    }

    hit_start = @hit_frame(first_slot, cue.step, hit)
    hit_end = @hit_frame(first_slot, cue.step, hit + 1)
    clip.play(@source.recording, edit out, hit_start - start, hit_end - start)
  }
}

// Returns the frame at which a step's hit begins, counting hits from 0.
fn Mix.hit_frame(self, first_slot: Int, step: Step, hit: Int) -> Int {
  claim result == @hit_edge(first_slot, step, hit)

  @grid.frame_at(first_slot * step.hits + hit * step.slots(), step.hits)
}
