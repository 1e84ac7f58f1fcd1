"""Prints a two-bar drum loop at 96 BPM as raw samples, for README.md, count_in.sh and long_mix.sh."""
import math
import random
import struct
import sys

RATE = 44_100
FRAMES = 220_500
noise = random.Random(1)


def kick(t):
    level = 0.6 * math.exp(-9 * t) * math.sin(2 * math.pi * (50 * t + 3 * (1 - math.exp(-30 * t))))
    return level, level


def snare(t):
    level = math.exp(-18 * t) * (0.3 * noise.uniform(-1, 1) + 0.2 * math.sin(2 * math.pi * 190 * t))
    return level, 0.7 * level


def hat(t):
    level = 0.15 * math.exp(-60 * t) * noise.uniform(-1, 1)
    return 0.3 * level, level


frames = [[0.0, 0.0] for _ in range(FRAMES)]
for drum, eighths in [(kick, [0, 3, 4, 8, 11, 13]), (snare, [2, 6, 10, 14]), (hat, range(16))]:
    for eighth in eighths:
        for at in range(RATE):
            left, right = drum(at / RATE)
            frame = frames[(round(eighth * FRAMES / 16) + at) % FRAMES]
            frame[0] += left
            frame[1] += right

for left, right in frames:
    sys.stdout.buffer.write(struct.pack("<hh", round(left * 32767), round(right * 32767)))
