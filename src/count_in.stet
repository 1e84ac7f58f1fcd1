// The clicks that count the dancers in. Nothing here can see the recording.
import ./audio { frame_count, frame_size }
import ./grid { Grid, SlicesPerBeat }

pub type Beats = Int where 0 <= it <= 8

// A click is a square wave, which is the same at any rate.
const click_frames = 400
const half_wave_frames = 20
const click_level: i16 = 16_000

// Returns the frame at which a beat's click begins, counting beats from 0.
pub fn click_frame(grid: Grid, slices_per_beat: SlicesPerBeat, beat: Int) -> Int {
  grid.frame_at(beat * slices_per_beat)
}

// Frame `at` of a count-in of this many beats, for claims. It belongs to the last beat that has
// begun by then.
pub spec fn heard(grid: Grid, slices_per_beat: Int, beats: Int, at: Int) -> (Int, Int) {
  claim result == (0, 0) or result == (16_000, 16_000) or result == (-16_000, -16_000)

  if beats <= 0 { return (0, 0) }
  first = grid.nearest_frame((beats - 1) * slices_per_beat, 1)
  if at < first { heard(grid, slices_per_beat, beats - 1, at) } else { click(at - first) }
}

// What's heard this many frames into a beat. This is README.md's rule, with its own numbers.
spec fn click(at: Int) -> (Int, Int) {
  if at >= 400 { (0, 0) } else if at % 40 < 20 { (16_000, 16_000) } else { (-16_000, -16_000) }
}

// Fills `out` with a count-in of this many beats, from its frame `start` on.
pub fn render(
  grid: Grid,
  slices_per_beat: SlicesPerBeat,
  beats: Beats,
  start: Size,
  edit out: [u8],
) {
  claim every at in 0..frame_count(out) {
    audio.pair(out, at) == heard(grid, slices_per_beat, beats, start + at)
  }

  out.fill(0)

  // A click is written over what's left of the one before, and so cuts it short.
  for beat in 0..beats {
    invariant every at in 0..frame_count(out) {
      audio.pair(out, at) == heard(grid, slices_per_beat, beat, start + at)
    }

    prove every at in 0..frame_count(out) {
      if start + at >= grid.nearest_frame(beat * slices_per_beat, 1) + 400 {
        heard(grid, slices_per_beat, beat, start + at) == (0, 0)
      }
    } by {
      earlier_clicks_are_over(grid, slices_per_beat, beat, start + at)
    }

    put_click(edit out, click_frame(grid, slices_per_beat, beat) - start)
  }
}

// Writes a click from frame `first` on, which may be partly or wholly outside `out`.
fn put_click(edit out: [u8], first: Int) {
  claim every at in 0..frame_count(out) {
    audio.pair(out, at)
      == if first <= at < first + 400 { click(at - first) } else { audio.pair(old out, at) }
  }

  for at in max(first, 0)..min(first + click_frames, frame_count(out)) {
    invariant every other in 0..frame_count(out) {
      audio.pair(out, other)
        == if first <= other < min(at, first + 400) {
          click(other - first)
        } else {
          audio.pair(old out, other)
        }
    }

    is_high = (at - first) / half_wave_frames % 2 == 0
    sample = u16.wrap(if is_high { click_level } else { -click_level })
    out.store_le16(at * frame_size, sample)
    out.store_le16(at * frame_size + 2, sample)
  }
}

proof fn earlier_clicks_are_over(grid: Grid, slices_per_beat: SlicesPerBeat, beat: Int, at: Int) {
  claim if at >= grid.nearest_frame(beat * slices_per_beat, 1) + 400 {
    heard(grid, slices_per_beat, beat, at) == (0, 0)
  }

  prove grid.nearest_frame((beat - 1) * slices_per_beat, 1)
    <= grid.nearest_frame(beat * slices_per_beat, 1)
}
