// Cuts the sound for one step out of the recording, and plays it.
//
// Moving a cut must not move the drum hit behind it. So a clip remembers where its slice's beat
// was, and it's that frame, not the clip's first, that is put on the mix's grid.
import ./audio { frame_count, frame_size }
import ./cuts
import ./grid { Grid, Slots }
import ./pattern { Step }
import ./shuffle { Motion }

// A recording, the grid that slices it, and how many frames a cut may move.
pub data Source { recording: [u8], grid: Grid, reach: Size }
  where grid.frames == frame_count(recording), grid.slots <= grid.frames

// The recording's frames from `start` up to `end`. `beat` is where the slice began on the grid.
pub data Clip { start: Size, end: Size, beat: Size, motion: Motion }

// Returns as much of the step's slice as one of its hits has time for, with both cuts made quiet.
pub fn Source.cut(self, slice: Slots, step: Step, mix_grid: Grid) -> Clip {
  require slice <= @grid.slots

  // How many of the recording's frames go by in one hit. It's rounded up so that, at the
  // recording's own tempo, a plain step always holds its whole slice.
  halves = i128(mix_grid.frames) * step.slots() * step.motion.speed.stride
  room = Int(-(-halves).floor_div(2 * mix_grid.slots * step.hits))

  // A clip always keeps at least half of its sound. This goes by the shortest slice and not by this
  // one, so that neighboring slices agree on the cut between them.
  reach = min(@reach, min(room, @grid.frames / @grid.slots) / 4)

  beat = @grid.frame_at(slice - 1)
  end = min(@grid.frame_at(slice), beat + room)
  Clip {
    start: cuts.place(@recording, beat, reach),
    end: cuts.place(@recording, end, reach),
    beat,
    motion: step.motion,
  }
}

// How many frames of the mix after the beat a cut comes, when playing forward.
fn Clip.time_of(self, cut: Size) -> Int { (2 * (cut - @beat)).ceil_div(@motion.speed.stride) }

// The clip never sounds further than this from the hit that it's played in.
pub fn Clip.extent(self) -> Int { max(-@time_of(@start), @time_of(@end)) }

// Adds the clip to `out` for a hit from frame `hit_start` up to `hit_end`, which may be partly or
// wholly outside it. A reversed clip is the mirror image of a forward one, so it swells up to the
// end of its hit.
pub fn Clip.play(self, recording: [u8], edit out: [u8], hit_start: Int, hit_end: Int) {
  // Wherever the cuts went, the slice's beat is heard on the hit's first frame, or in reverse its
  // last.
  spec on_grid = if @motion.is_reversed { hit_end - 1 } else { hit_start }
  claim if @start <= @beat < @end and 0 <= on_grid < frame_count(out) {
    shuffle.is_sum(out, old out, on_grid, recording, @beat)
  }

  (early, late) = (@time_of(@start), @time_of(@end))
  (beat_at, first, end) = if @motion.is_reversed {
    (hit_end - 1, hit_end - late, hit_end - early)
  } else {
    (hit_start, hit_start + early, hit_start + late)
  }

  (from, to) = (max(first, 0), min(end, frame_count(out)))
  if from >= to { return }

  position = 2 * @beat + (from - beat_at) * @motion.stride()
  shuffle.add(edit out[from * frame_size..to * frame_size], recording, position, @motion)
}
