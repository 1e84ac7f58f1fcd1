// Cuts the sound for one step out of the recording, and plays it.
//
// Moving a cut must not move the drum hit behind it. So a clip remembers where its slice's beat
// was, and it's that frame, not the clip's first, that is put on the mix's grid.
import ./audio { frame_count, frame_size }
import ./cuts
import ./grid { Grid, Slots }
import ./pattern { Step }
import ./shuffle { Motion }

// A recording, the grid that slices it, and how many frames a cut may move.
pub data Source { recording: [u8], grid: Grid, reach: Size }
  where grid.frames == frame_count(recording), grid.slots <= grid.frames

// The recording's frames from `start` up to `end`. `beat` is where the slice began on the grid.
pub data Clip { start: Size, end: Size, beat: Size, motion: Motion }

// How many of the recording's frames one hit has time for, rounded up. Half speed has twice the
// time, and so plays as much as normal speed does.
spec fn frames_per_hit(step: Step, mix_grid: Grid) -> Int {
  slots_of_sound = if step.motion.speed is :double { 2 } else { 1 }
  (slots_of_sound * mix_grid.frames).ceil_div(mix_grid.slots * step.hits)
}

// Where a hit's sound would begin and end if no cut moved.
spec fn Source.piece(self, slice: Int, step: Step, mix_grid: Grid) -> (Int, Int) {
  beat = @grid.nearest_frame(slice - 1, 1)
  (beat, min(@grid.nearest_frame(slice, 1), beat + frames_per_hit(step, mix_grid)))
}

// Whether the clip is the step's piece of this slice, with each cut at the quietest point within
// the allowed distance. That's the reach, or a quarter of a hit or of the shortest slice if less.
pub spec fn Source.is_cut(self, clip: Clip, slice: Int, step: Step, mix_grid: Grid) -> Bool {
  (beat, end) = @piece(slice, step, mix_grid)
  allowed = min(@reach, min(frames_per_hit(step, mix_grid) / 4, @grid.frames / (4 * @grid.slots)))
  clip.beat == beat
    and clip.motion == step.motion
    and cuts.is_well_placed(@recording, beat, allowed, clip.start)
    and cuts.is_well_placed(@recording, end, allowed, clip.end)
}

// Returns as much of the step's slice as one of its hits has time for, with both cuts made quiet.
pub fn Source.cut(self, slice: Slots, step: Step, mix_grid: Grid) -> Clip {
  require slice <= @grid.slots

  claim @is_cut(result, slice, step, mix_grid)

  // No cut moves further than was asked, and a hit never loses more than half of its sound.
  spec piece = @piece(slice, step, mix_grid)
  claim (result.start - piece.0).abs() <= @reach and (result.end - piece.1).abs() <= @reach
  claim 2 * (min(result.end, piece.1) - max(result.start, piece.0)) >= piece.1 - piece.0 > 0

  // How many of the recording's frames go by in one hit. It's rounded up so that, at the
  // recording's own tempo, a plain step always holds its whole slice.
  halves = i128(mix_grid.frames) * step.slots() * step.motion.speed.stride
  room = Int(-(-halves).floor_div(2 * mix_grid.slots * step.hits))
  prove room == frames_per_hit(step, mix_grid)

  // A clip always keeps at least half of its sound. This goes by the shortest slice and not by this
  // one, so that neighboring slices agree on the cut between them.
  reach = min(@reach, min(room, @grid.frames / @grid.slots) / 4)
  prove @grid.frames / @grid.slots / 4 == @grid.frames / (4 * @grid.slots)

  beat = @grid.frame_at(slice - 1)
  end = min(@grid.frame_at(slice), beat + room)
  prove @grid.frame_at(slice) - beat >= @grid.frames / @grid.slots
  Clip {
    start: cuts.place(@recording, beat, reach),
    end: cuts.place(@recording, end, reach),
    beat,
    motion: step.motion,
  }
}

// At the recording's own tempo, whole slices meet: no sound is lost between two, or is in both.
pub proof fn neighbors_share_a_cut(source: Source, slice: Slots, first: Step, second: Step) {
  require slice < source.grid.slots, first.hits == 1, second.hits == 1

  claim source.cut(slice, first, source.grid).end
    == source.cut(slice + 1, second, source.grid).start

  grid = source.grid
  prove frames_per_hit(first, grid) >= grid.frames.ceil_div(grid.slots)
  prove frames_per_hit(second, grid) >= grid.frames.ceil_div(grid.slots)
  prove grid.nearest_frame(slice, 1) - grid.nearest_frame(slice - 1, 1)
    <= grid.frames.ceil_div(grid.slots)
}

// How many frames of the mix after the beat a cut comes, when playing forward.
fn Clip.time_of(self, cut: Size) -> Int { (2 * (cut - @beat)).ceil_div(@motion.speed.stride) }

// The clip never sounds further than this from the hit that it's played in.
pub fn Clip.extent(self) -> Int { max(-@time_of(@start), @time_of(@end)) }

// Which of the recording's frames a hit plays at frame `at` of the mix, if any. The cuts only say
// whether a frame is played, and never when.
pub spec fn Clip.frame_heard(self, at: Int, hit_start: Int, hit_end: Int) -> Int? {
  time = if @motion.is_reversed { hit_end - 1 - at } else { at - hit_start }
  frame = @beat + match @motion.speed {
    :half => time.floor_div(2)
    :normal => time
    :double => 2 * time
  }

  if @start <= frame < @end { frame } else { none }
}

// Adds the clip to `out` for a hit from frame `hit_start` up to `hit_end`, which may be partly or
// wholly outside it. A reversed clip is the mirror image of a forward one, so it swells up to the
// end of its hit.
pub fn Clip.play(self, recording: [u8], edit out: [u8], hit_start: Int, hit_end: Int) {
  // Wherever the cuts went, the slice's beat is heard on the hit's first frame, or in reverse its
  // last.
  spec on_grid = if @motion.is_reversed { hit_end - 1 } else { hit_start }
  claim if @start <= @beat < @end and 0 <= on_grid < frame_count(out) {
    shuffle.is_sum(out, old out, on_grid, recording, @beat)
  }

  // All of the clip is in time with that beat, even if a late cut left the beat itself out. Left
  // goes to left and right to right, and no other frame changes.
  claim every at in 0..frame_count(out) {
    match @frame_heard(at, hit_start, hit_end) {
      some(frame) => shuffle.is_sum(out, old out, at, recording, frame)
      none => audio.left(out, at) == audio.left(old out, at)
        and audio.right(out, at) == audio.right(old out, at)
    }
  }

  (early, late) = (@time_of(@start), @time_of(@end))
  (beat_at, first, end) = if @motion.is_reversed {
    (hit_end - 1, hit_end - late, hit_end - early)
  } else {
    (hit_start, hit_start + early, hit_start + late)
  }

  (from, to) = (max(first, 0), min(end, frame_count(out)))
  if from >= to { return }

  position = 2 * @beat + (from - beat_at) * @motion.stride()
  shuffle.add(edit out[from * frame_size..to * frame_size], recording, position, @motion)
}
