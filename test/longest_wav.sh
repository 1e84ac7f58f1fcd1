#!/bin/sh
# Saves the longest WAV that there can be with the built program, $PROGRAM. It runs in an empty
# folder.
set -eu

if [ "$(df -Pk . | awk 'NR == 2 { print $4 }')" -lt 8000000 ]; then
  echo 'it needs 8 GB of free disk, beside the other scripts' > "$SKIP_FILE"
  exit 0
fi

printf 'LLRR' > drums
"$PROGRAM" drums -b 1 -p 1 --tempo 21 --loops 1115 --rate 337049 -o mix.wav -s sheet
python3 - <<'END'
import os
import wave

with wave.open("mix.wav") as mix:
    assert mix.getparams()[:4] == (2, 2, 337_049, 1_073_741_814)
    assert mix.readframes(1) == b"LLRR"
assert os.path.getsize("mix.wav") == 44 + 4 * 1_073_741_814
END
rm mix.wav
