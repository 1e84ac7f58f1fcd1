#!/usr/bin/env python3
"""Interrupts the built program, $PROGRAM, as it saves. It runs in an empty folder."""
import os
import signal
import subprocess
import time
from pathlib import Path

FILES = {"drums": b"LLRR" * 44_100, "mix": b"old mix", "sheet": b"old sheet"}
for name, contents in FILES.items():
    Path(name).write_bytes(contents)


def interrupt(options, sign):
    """Sends the signal once a save has begun, and expects the folder to be as it was."""
    chop = subprocess.Popen(
        [os.environ["PROGRAM"], "drums", "--beats", "1", *options.split()],
        stdout=subprocess.DEVNULL,
        stderr=subprocess.PIPE,
        preexec_fn=lambda: signal.signal(sign, signal.SIG_DFL),
    )
    try:
        while chop.poll() is None and len(os.listdir()) == len(FILES):
            time.sleep(0.001)

        chop.send_signal(sign)
        _, errors = chop.communicate(timeout=30)
    finally:
        chop.kill()

    assert (chop.returncode, errors) == (-sign, b""), (options, chop.returncode, errors)
    assert sorted(os.listdir()) == sorted(FILES), (options, os.listdir())
    assert all(Path(name).read_bytes() == FILES[name] for name in FILES), options


for sign in [signal.SIGINT, signal.SIGTERM, signal.SIGHUP]:
    interrupt("--pattern 1 --loops 20000 --out mix", sign)
    interrupt("--pattern 1 --loops 20000 --out mix --sheet sheet", sign)

# It stops in the middle of a mix, and doesn't finish it first. This one would be 15 TB.
interrupt("-p 1x64 --loops 1000 --tempo 1 --rate 1000000 --out /dev/null -s sheet", signal.SIGINT)
