// Works out the mix and the header that the options ask for. Nothing here touches a file.
import ./audio { frame_count }
import ./clip { Source }
import ./decode { Recording }
import ./grid { Rate }
import ./mix { Mix }
import ./options { Options }
import ./pattern
import ./wav

// All that a run writes comes from this. A raw mix has an empty header.
pub data Plan { header: List<u8>, mix: Mix, rate: Rate }

pub type Refusal =
  | short_recording
  | short_stretch
  | bad_pattern(pattern.Mistake)
  | unplayable(mix.Unplayable)
  | too_long_for_wav(frames: Int)

Refusal is Shown {
  fn text(self) -> Text {
    match self {
      :short_recording => "the recording has fewer sample pairs than slices"
      :short_stretch => "the stretch from --from to --to has fewer sample pairs than slices"
      :bad_pattern(mistake) => mistake.text()
      :unplayable(reason) => reason.text()
      :too_long_for_wav(frames) =>
        "the mix has {frames} sample pairs, and a WAV file holds {wav.max_frames} at most"
    }
  }
}

pub fn Plan.new(recording: Recording, options: Options) -> Plan {
  mix = mix_for(recording, options)
  header = header_for(options.out.text(), mix, recording.rate)
  Plan { header, mix, rate: recording.rate }
}

// Whether `frames` is how long that many beats last, to within half a frame. They go at --tempo, or
// without it at the recording's own.
spec fn is_length_of(frames: Int, beats: Int, recording: Recording, options: Options) -> Bool {
  (numerator, denominator) = match options.tempo {
    some(tempo) => (beats * 60 * recording.rate * 1000, Int(tempo.units))
    none => (beats * frame_count(recording.samples), Int(options.beats))
  }

  2 * (frames * denominator - numerator).abs() <= denominator
}

fn mix_for(recording: Recording, options: Options) -> Mix fails Refusal {
  spec slices = options.beats * options.slices_per_beat

  // The mix plays the count-in once and the pattern --loops times, and is as long as all those
  // beats take.
  claim if succeeds
      and pattern.parse(options.pattern, slices, options.slices_per_beat) returns steps {
    beats = pattern.slots_filled(steps) / options.slices_per_beat * options.loops
    result.cues.map(cue => cue.step) == mix.written_out(steps)
      and result.pattern_slots * result.loops == beats * options.slices_per_beat
      and result.slices_per_beat == options.slices_per_beat
      and result.count_in_beats == options.count_in
      and is_length_of(result.length(), options.count_in + beats, recording, options)
      and is_length_of(result.length() - result.pattern_start(), beats, recording, options)
  }

  // No beat drifts, however late in the count-in or the pattern it is.
  claim if succeeds {
    every beat: u32 {
      is_length_of(
        result.grid.nearest_frame(beat * options.slices_per_beat, 1),
        beat,
        recording,
        options,
      )
    }
  }

  // The recording is sliced as asked, and a cut may move by all the whole frames in --reach.
  claim if succeeds {
    result.source.recording == recording.samples
      and result.source.grid.slots == slices
      and result.source.reach
        == min(options.reach.micros() * recording.rate / 1_000_000, frame_count(recording.samples))
  }

  (frames, rate) = (frame_count(recording.samples), recording.rate)
  if frames < options.beats * options.slices_per_beat {
    is_whole = options.from is none and options.to is none
    fail if is_whole { :short_recording } else { :short_stretch }
  }

  own_grid = grid.of_recording(frames, options.beats, options.slices_per_beat)
  mix_grid =
    options.tempo.map(tempo => grid.of_tempo(tempo, rate, options.slices_per_beat)) else own_grid

  // This rounds down, so that no cut moves further than was asked.
  reach = Int(min(i128(options.reach.micros()) * rate / 1_000_000, frames))
  steps = pattern.parse(options.pattern, own_grid.slots, options.slices_per_beat) catch e {
    fail :bad_pattern(e)
  }

  source = Source { recording: recording.samples, grid: own_grid, reach }
  {
    drums = Mix.new(source, steps, mix_grid, options.slices_per_beat, options.loops)
    drums.after_count_in(options.count_in)
  } catch e {
    fail :unplayable(e)
  }
}

// Returns what goes before the mix in a file of this name.
fn header_for(name: Str, mix: Mix, rate: Rate) -> List<u8> fails Refusal {
  // Only a WAV is refused, and only if it can't hold the mix.
  claim fails == (name.ends_with_no_case_ascii(".wav") and mix.length() > 1_073_741_814)

  if not name.ends_with_no_case_ascii(".wav") { return [] }
  frames = wav.Length.of(mix.frames()) else fail :too_long_for_wav(mix.frames())
  wav.header(rate, frames)
}
