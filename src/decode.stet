// Turns a stretch of a file into the raw stereo that's chopped. Nothing after this can tell what
// kind of file it was, or what lay outside the stretch.
import ./audio { frame_count, frame_size }
import ./grid { Rate }
import ./kind { Kind }
import ./pcm
import ./position { Position }
import ./wav { Sound }

pub data Recording { samples: List<u8>, rate: Rate }

pub type Refusal =
  | other_kind(Kind)
  | partial_pair
  | bad_wav(wav.Problem)
  | other_rate(asked: Rate, actual: Rate)
  | past_the_end(to: Int, frames: Int)
  | backward

Refusal is Shown {
  fn text(self) -> Text {
    match self {
      :other_kind(other) => "the recording is {other.title}, and has to be WAV or raw samples"
      :partial_pair => "the recording ends partway through a pair of 16-bit samples"
      :bad_wav(problem) => problem.text()
      :other_rate(asked, actual) => "--rate is {asked}, but the WAV file's rate is {actual}"
      :past_the_end(to, frames) => "--to is at sample pair {to}, but the recording ends at {frames}"
      :backward => "the stretch is backward: --from is after --to, or after the recording's end"
    }
  }
}

// Whether the recording is the file's sound from --from up to --to, pair for pair, at its rate.
pub spec fn is_stretch_of(
  stretch: Recording,
  file: [u8],
  rate: Rate?,
  from: Position?,
  to: Position?,
) -> Bool {
  any sound: Sound {
    is_sound_of(sound, file, rate) and is_cut_from(stretch, sound, file, from, to)
  }
}

spec fn is_sound_of(sound: Sound, file: [u8], rate: Rate?) -> Bool {
  if file.starts_with("RIFF") and file.slice(8, 12) == "WAVE".bytes {
    return wav.is_sound_of(sound, file) and (rate is none or rate == sound.rate)
  }

  sound.format.encoding is :int16
    and sound.format.channels == 2
    and sound.rate == (rate else 44_100)
    and sound.start == 0
    and 4 * sound.frames == file.size
}

spec fn is_cut_from(
  stretch: Recording,
  sound: Sound,
  file: [u8],
  from: Position?,
  to: Position?,
) -> Bool {
  first = if from is some(time) { nearest_frame(time, sound.rate) } else { 0 }
  end = if to is some(time) { nearest_frame(time, sound.rate) } else { sound.frames }
  stretch.rate == sound.rate
    and end <= sound.frames
    and stretch.samples.size == 4 * (end - first)
    and every at in 0..end - first {
      audio.pair(stretch.samples, at)
        == sound.format.pair(file, sound.start + (first + at) * sound.format.block_size())
    }
}

spec fn nearest_frame(time: Position, rate: Int) -> Int {
  (2 * time.micros * rate + 1_000_000) / 2_000_000
}

pub fn recording(take file: List<u8>, rate: Rate?, from: Position?, to: Position?) -> Recording
    fails Refusal {
  claim if succeeds { is_stretch_of(result, old file, rate, from, to) }

  sound = match kind.of_file(file) {
    :raw => raw_sound(file, rate else 44_100)
    :wav => wav.find_sound(file, plays_to_end: to is none) catch problem { fail :bad_wav(problem) }
    other => fail :other_kind(other)
  }

  if rate is some(asked) and asked != sound.rate { fail :other_rate(asked, sound.rate) }

  first = from?.frame(sound.rate) else 0
  after_last = to?.frame(sound.rate) else sound.frames
  if after_last > sound.frames { fail :past_the_end(after_last, sound.frames) }
  if first > after_last { fail :backward }

  block_size = sound.format.block_size()
  (start, end) = (sound.start + first * block_size, sound.start + after_last * block_size)
  if sound.format != pcm.raw {
    return Recording { samples: pcm.to_raw(file[start..end], sound.format), rate: sound.rate }
  }

  // These samples need no converting, so a long recording isn't held in memory twice.
  if start > 0 { file.copy_items(start, 0, end - start) }
  file.truncate(end - start)
  Recording { samples: file, rate: sound.rate }
}

fn raw_sound(file: [u8], rate: Rate) -> Sound fails Refusal {
  if file.size % frame_size != 0 { fail :partial_pair }
  Sound { format: pcm.raw, rate, start: 0, frames: frame_count(file) }
}
