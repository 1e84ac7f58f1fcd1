#!/bin/sh
# Runs practice-length mixes through the built program, $PROGRAM, and so through its real vector
# instructions. It runs in an empty folder.
set -eu

python3 "$(dirname "$0")/drums.py" > drums

# After an hour, the loop is still where it began, to the byte.
"$PROGRAM" drums -b 8 -p '1 2 3 4 | 5 6 7 8' --loops 720 -o mix -s sheet
for _ in $(seq 720); do cat drums; done | cmp - mix

# 5,820 beats at 97 BPM are exactly an hour, though no beat is a whole number of samples.
"$PROGRAM" drums -b 8 -p '1r 2h 3d | 4s3 5rh 6rd | 7s16 . 8x2' -t 97 --loops 485 -o mix -s sheet
[ "$(wc -c < mix)" -eq $((3600 * 44100 * 4)) ]
tail -n 1 sheet | grep -q '4  59:59.381  158732722  slice 8'

# The hour-long mix serves as a large recording.
"$PROGRAM" mix -b 1 -p 1r -o backward -s sheet
"$PROGRAM" backward -b 1 -p 1r -o forward -s sheet
cmp mix forward
rm mix backward forward

# Each shuffle moves whole pairs, and the right ones.
for step in 1 1r 1h 1rh 1d 1rd; do "$PROGRAM" drums -b 1 -p $step -o $step -s sheet; done
python3 - <<'END'
def pairs(name):
    data = open(name, "rb").read()
    return [data[at:at + 4] for at in range(0, len(data), 4)]

drums = pairs("drums")
half = [pair for pair in drums for _ in range(2)]
for letter, forward in [("", drums), ("h", half), ("d", drums[::2] * 2)]:
    assert pairs("1" + letter) == forward, letter
    assert pairs("1r" + letter) == forward[::-1], letter
END
