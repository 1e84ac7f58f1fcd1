// Tells what kind of file a recording is from its first bytes. Its name is no guide, and a pipe has
// none.

pub table Kind | title: Str {
  raw          | "raw"
  wav          | "WAV"
  rifx         | "RIFX"
  rf64         | "RF64"
  bw64         | "BW64"
  wave64       | "Wave64"
  aiff         | "AIFF"
  caf          | "CAF"
  au           | "AU"
  flac         | "FLAC"
  ogg          | "Ogg"
  mp3          | "MP3"
  m4a          | "M4A"
}

pub fn of_file(file: [u8]) -> Kind {
  // These come first, since a WAV's outer size may be anything, even "ftyp".
  if has_at(file, 8, "WAVE") {
    if file.starts_with("RIFF") { return :wav }
    if file.starts_with("RIFX") { return :rifx }
    if file.starts_with("RF64") { return :rf64 }
    if file.starts_with("BW64") { return :bw64 }
  }

  if file.starts_with("riff") and has_at(file, 24, "wave") { return :wave64 }
  if file.starts_with("FORM") and (has_at(file, 8, "AIFF") or has_at(file, 8, "AIFC")) {
    return :aiff
  }

  if file.starts_with("caff") { return :caf }
  if file.starts_with(".snd") { return :au }
  if file.starts_with("fLaC") { return :flac }
  if file.starts_with("OggS") { return :ogg }
  if file.starts_with("ID3") { return :mp3 }
  if has_at(file, 4, "ftyp") { return :m4a }
  :raw
}

fn has_at(file: [u8], at: Size, mark: [u8]) -> Bool { file.slice(at, at + mark.size) == mark }

expect of_file("RIFFftypWAVE") == :wav
