import ./helpers { noise, to_bytes }

// Each kind of file that README.md lists, with the marks that it has and where they are.
const marked_kinds: List<(Text, List<(Size, Text)>)> = [
  ("WAV", [(0, "RIFF"), (8, "WAVE")]),
  ("RIFX", [(0, "RIFX"), (8, "WAVE")]),
  ("RF64", [(0, "RF64"), (8, "WAVE")]),
  ("BW64", [(0, "BW64"), (8, "WAVE")]),
  ("Wave64", [(0, "riff"), (24, "wave")]),
  ("AIFF", [(0, "FORM"), (8, "AIFF")]),
  ("AIFF", [(0, "FORM"), (8, "AIFC")]),
  ("CAF", [(0, "caff")]),
  ("AU", [(0, ".snd")]),
  ("FLAC", [(0, "fLaC")]),
  ("Ogg", [(0, "OggS")]),
  ("MP3", [(0, "ID3")]),
  ("M4A", [(4, "ftyp")]),
]

test "a file with all of a kind's marks is that kind, and one that's a byte off is raw" (
  seed: u64,
) {
  for (title, marks) in marked_kinds {
    var file = to_bytes(noise(10, seed)), marked = List<Int>()
    for (start, mark) in marks {
      for at, byte in mark.bytes {
        file[start + at] = byte
        marked.push(start + at)
      }
    }

    last = marked[marked.size - 1]
    for size in 0..=file.size {
      expect of_file(file[..size]).title == if size > last { title } else { "raw" }
    }

    for at in marked {
      var other = copy file
      other[at] ^= 0x20  // This changes a letter's case.
      expect of_file(other) == :raw
    }
  }
}
