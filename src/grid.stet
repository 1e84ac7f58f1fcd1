// Says at which frame each beat falls. A frame is one pair of samples, left and right, and a slot
// is the time that one slice takes: a beat, or an even part of one.
//
// A slot is seldom a whole number of frames. Adding up rounded lengths would drift, so the grid
// keeps the exact ratio, and rounds each position by itself.

// The upper limits are far beyond any music. They keep the arithmetic in range.
pub type Count = Int where 1 <= it <= 1_000_000
pub type Rate = Int where 1 <= it <= 1_000_000
pub type Bpm = Decimal(3)
pub type Tempo = Bpm where 1 <= it <= 1000, "has to be from 1 to 1000 beats a minute"

// These are the ways that dancers count a beat: "1", "1 &", "1 & a" and "1 e & a".
pub type SlicesPerBeat = Int where 1 <= it <= 4

pub const beats_per_bar = 4
pub const max_frames = 1 << 56

pub type Frames = Int where 1 <= it <= max_frames
pub type Slots = Int where 1 <= it <= 4_000_000

// `slots` slots last exactly `frames` frames.
pub data Grid { frames: Frames, slots: Slots }

pub fn of_recording(frames: Frames, beats: Count, slices_per_beat: SlicesPerBeat) -> Grid {
  Grid { frames, slots: beats * slices_per_beat }
}

// A thousand minutes hold as many beats as the tempo has thousandths.
pub fn of_tempo(tempo: Tempo, rate: Rate, slices_per_beat: SlicesPerBeat) -> Grid {
  Grid { frames: 1000 * 60 * rate, slots: tempo.units * slices_per_beat }
}

// Returns the frame that's nearest to the time `ticks / ticks_per_slot`, which is in slots. A tie
// goes to the later frame, before the start too, so that every pass of a loop rounds alike.
pub fn Grid.frame_at(self, ticks: Int, ticks_per_slot: Count = 1) -> Int {
  // It's never more than half a frame from the exact time.
  claim -@slots * ticks_per_slot
    < 2 * (result * @slots * ticks_per_slot - ticks * @frames)
    <= @slots * ticks_per_slot
  claim result == @nearest_frame(ticks, ticks_per_slot)

  divisor = i128(@slots) * ticks_per_slot
  Int((2 * i128(ticks) * @frames + divisor).floor_div(2 * divisor))
}

// `frame_at` for claims, where numbers have no limit.
pub spec fn Grid.nearest_frame(self, ticks: Int, ticks_per_slot: Count) -> Int {
  (2 * ticks * @frames + @slots * ticks_per_slot).floor_div(2 * @slots * ticks_per_slot)
}

// Returns the slot that a frame's exact time falls in.
pub fn Grid.slot_at(self, frame: Int) -> Int {
  claim result * @frames <= frame * @slots < (result + 1) * @frames

  Int((i128(frame) * @slots).floor_div(@frames))
}

// Whether this many slots last no more than `max_frames`.
pub fn Grid.can_hold(self, slots: Int) -> Bool {
  i128(slots) * @frames <= i128(max_frames) * @slots
}

// At a given tempo, every beat is within half a frame of `beat * 60 / tempo` seconds.
pub proof fn beats_keep_the_tempo(
  tempo: Tempo,
  rate: Rate,
  slices_per_beat: SlicesPerBeat,
  beat: i32,
) {
  claim -tempo.units
    <= 2 * (
      of_tempo(tempo, rate, slices_per_beat).frame_at(Int(beat) * slices_per_beat) * tempo.units
        - beat * 60_000 * rate
    )
    <= tempo.units
}

// No two stretches of the same count, such as the first bar and the last, differ by over a frame.
pub proof fn bars_do_not_drift(grid: Grid, early: i32, late: i32, slots: i32) {
  claim (grid.frame_at(Int(early) + slots) - grid.frame_at(early))
      - (grid.frame_at(Int(late) + slots) - grid.frame_at(late))
    <= 1
}
