#!/usr/bin/env python3
"""Tries the built program, $PROGRAM, against Python's wave module. It runs in an empty folder."""
import array
import os
import random
import struct
import subprocess
import wave
from pathlib import Path


def chop(*arguments, piped=None):
    """Plays the whole stretch once, so that the mix is the converted take."""
    command = [os.environ["PROGRAM"], *arguments, "-b", "1", "-p", "1", "-s", "sheet"]
    subprocess.run(command, input=piped, check=True)


def write_take(channels, width, sound):
    with wave.open("take", "wb") as take:
        take.setparams((channels, width, 48_000, 0, "NONE", ""))
        take.writeframes(sound)


def read_mix(name="mix.wav"):
    with open(name, "rb") as file, wave.open(file) as mix:
        assert mix.getparams()[:3] == (2, 2, 48_000)
        assert os.path.getsize(name) == 44 + 4 * mix.getnframes()
        return mix.readframes(mix.getnframes())


# A take can come through a pipe, with or without its sizes.
sound = random.Random(1).randbytes(70 * 48_000 * 4)
write_take(2, 2, sound)
take = Path("take").read_bytes()
unsized = take[:4] + b"\xff" * 4 + take[8:40] + b"\xff" * 4 + take[44:]
for piped in [take, unsized]:
    chop("/dev/stdin", "--from", "1:02.5", "-o", "mix.wav", piped=piped)
    assert read_mix() == sound[3_000_000 * 4:]

# A name needn't be UTF-8 to end in .wav.
chop("take", "--to", "1", "-o", b"caf\xe9.wav")
assert read_mix(b"caf\xe9.wav") == sound[:48_000 * 4]

# Every 24-bit sample, in mono.
levels = range(-(1 << 23), 1 << 23)
sound = bytearray(array.array("i", levels))
del sound[3::4]
write_take(1, 3, sound)
chop("take", "-o", "mix.wav")
mix = array.array("h", read_mix())
assert mix[0::2] == mix[1::2] == array.array("h", (min((n + 128) // 256, 32_767) for n in levels))

# Floats at every quarter step, to beyond both limits. The right falls as the left rises.
quarters = [n * side for n in range(-140_000, 140_000) for side in (1, -1)]
write_take(2, 4, struct.pack(f"<{len(quarters)}f", *(n / (4 * 32_768) for n in quarters)))
with open("take", "r+b") as file:
    file.seek(20)
    file.write(b"\3")  # The wave module only writes the tag for integers.
chop("take", "-o", "mix.wav")
expected = [max(-32_768, min((n + 2) // 4, 32_767)) for n in quarters]
assert list(array.array("h", read_mix())) == expected
