#!/usr/bin/env python3
"""Sends the built $PROGRAM's messages to its recording. It runs in an empty folder."""
import os
import subprocess
from pathlib import Path

DRUMS = b"AAaaBBbbCCccDDdd"

# A run for each stage that can refuse or fail, with its recording and its exit code.
FAILURES = [
    (DRUMS, "-p 1 -p 2 -o mix", 2),
    (DRUMS[:-1], "-p 1 -o mix", 2),
    (b"fLaC" + DRUMS, "-p 1 -o mix", 2),
    (b"RIFF....WAVE", "-p 1 -o mix", 2),
    (DRUMS, "-p 1 -o mix --to 9", 2),
    (DRUMS, "-p 1 -o mix --to 0", 2),
    (DRUMS, "-p 9 -o mix", 2),
    (DRUMS, "-p 1s64 -o mix", 2),
    (DRUMS, "-p 1x18 -t 1 --rate 1000000 -o mix.wav", 2),
    (DRUMS, "-p 1 -o drums", 2),
    (DRUMS, "-p 1 -o mix -s drums", 2),
    (DRUMS, "-p 1 -o mix -s mix", 2),
    (DRUMS, "-p 1 -o mix >> drums", 2),
    (DRUMS, "-p 1 -o no/mix", 3),
    (DRUMS, "-p 1 -o mix -s no/sheet", 3),
    (DRUMS, "-p 1 -o loop", 3),
    (DRUMS, "-p 1 -o links", 3),
    (DRUMS, "-p 1 -o /dev", 3),
    (DRUMS, "-p 1 -o /dev/null >&-", 3),
]


def chop(arguments):
    return subprocess.run(f'"$PROGRAM" {arguments} < drums', shell=True).returncode


drums, log = Path("drums"), Path("log")
drums.touch()
os.link("drums", "hard")
os.mkdir("links")
os.symlink("../drums", "links/soft")
os.symlink("loop", "loop")

for contents, options, exit_code in FAILURES:
    drums.write_bytes(contents)
    for start in ["drums -b 2", "-b 2 drums", "links/soft -b 2", "hard -b 2", "/dev/stdin -b 2"]:
        for redirect in ["2>> drums", "2<> drums", "2>> links/soft", "2>> hard", "2> log"]:
            arguments = f"{start} {options} {redirect}"
            assert chop(arguments) == exit_code, arguments
            assert drums.read_bytes() == contents, arguments

        assert log.read_text().startswith("chop: "), arguments

# Standard error may follow the printed sheet there.
drums.write_bytes(DRUMS)
assert chop("drums -b 2 -p 2r -o mix >> drums 2>&1") == 2
assert drums.read_bytes() == DRUMS

# A name that leads to no recording still gets its message.
for name in ["missing", "loop", "drums/inside", "x" * 300]:
    assert chop(f"{name} -b 2 -p 1 -o mix 2> log") == 2, name
    assert log.read_text().startswith("chop: "), name

# A run that has no message to write works as usual.
assert chop("drums -b 2 -p '1 2' -o mix -s sheet 2>> drums") == 0
assert Path("mix").read_bytes() == drums.read_bytes() == DRUMS
