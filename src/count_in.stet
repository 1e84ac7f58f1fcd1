// The clicks that count the dancers in. Nothing here can see the recording.
import ./audio { frame_count, frame_size }
import ./grid { Grid, SlicesPerBeat }

pub type Beats = Int where 0 <= it <= 8

// A click on each of this many beats, from the grid's start on.
pub data CountIn { beats: Beats = 0, slots_per_beat: SlicesPerBeat = 1 }

// A click is a square wave, which is the same at any rate.
const click_frames = 400
const half_wave_frames = 20
const click_level: i16 = 16_000

pub fn CountIn.slots(self) -> Int { @beats * @slots_per_beat }

// Returns the frame at which a beat's click begins, counting beats from 0.
pub fn CountIn.click_frame(self, grid: Grid, beat: Int) -> Int {
  grid.frame_at(beat * @slots_per_beat)
}

// Fills `out` with the count-in from frame `start` on.
pub fn CountIn.render(self, grid: Grid, start: Size, edit out: [u8]) {
  out.fill(0)

  // A click is written over what's left of the one before, and so cuts it short.
  for beat in 0..@beats { put_click(edit out, @click_frame(grid, beat) - start) }
}

// Writes a click from frame `first` on, which may be partly or wholly outside `out`.
fn put_click(edit out: [u8], first: Int) {
  for at in max(first, 0)..min(first + click_frames, frame_count(out)) {
    is_high = (at - first) / half_wave_frames % 2 == 0
    sample = u16.wrap(if is_high { click_level } else { -click_level })
    out.store_le16(at * frame_size, sample)
    out.store_le16(at * frame_size + 2, sample)
  }
}
