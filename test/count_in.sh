#!/bin/sh
# Runs count-ins at their real size through the built program, $PROGRAM. It runs in an empty folder.
set -eu

python3 "$(dirname "$0")/drums.py" > drums

# A beat at 97 BPM is 27,278.35 pairs. One rounds down and so do 4, but 5 round up, so the count-in
# gets the extra pair.
"$PROGRAM" drums -b 8 -p '2 1r 3s4 8' -t 97 -o plain -s sheet
"$PROGRAM" drums -b 8 -p '2 1r 3s4 8' -t 97 --count-in 1 -o mix.wav -s sheet
grep -q '1   0:00.619      27279  slice 2' sheet
python3 - <<'END'
import struct
import wave

click = (struct.pack("<h", 16000) * 40 + struct.pack("<h", -16000) * 40) * 10
with wave.open("mix.wav") as mix:
    assert mix.getnframes() == 136_392
    assert mix.readframes(27_279) == click.ljust(4 * 27_279, b"\0")
    assert mix.readframes(136_392) == open("plain", "rb").read()
END

# The longest count-in that --tempo allows, which is 1.9 GB.
"$PROGRAM" drums -b 8 -p 1 -t 1 --rate 1000000 --count-in 8 -o /dev/null -s sheet
grep -q '9:00.000 long, 540000000 sample pairs' sheet
grep -q '1   8:00.000  480000000  slice 1' sheet
