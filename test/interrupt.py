#!/usr/bin/env python3
"""Interrupts the built program, $PROGRAM, as it saves. It runs in an empty folder."""
import os
import signal
import subprocess
import time
from pathlib import Path

FILES = {"drums": b"LLRR" * 44_100, "mix": b"old mix", "sheet": b"old sheet"}
for name, contents in FILES.items():
    Path(name).write_bytes(contents)


def interrupt(options, sign):
    """Sends the signal once a save has begun, and expects the folder to be as it was."""
    chop = subprocess.Popen(
        [os.environ["PROGRAM"], "drums", "--beats", "1", *options.split()],
        stdout=subprocess.DEVNULL,
        stderr=subprocess.PIPE,
        preexec_fn=lambda: signal.signal(sign, signal.SIG_DFL),
    )
    try:
        while chop.poll() is None and len(os.listdir()) == len(FILES):
            time.sleep(0.001)

        chop.send_signal(sign)
        _, errors = chop.communicate(timeout=30)
    finally:
        chop.kill()

    assert (chop.returncode, errors) == (-sign, b""), (options, chop.returncode, errors)
    assert sorted(os.listdir()) == sorted(FILES), (options, os.listdir())
    assert all(Path(name).read_bytes() == FILES[name] for name in FILES), options


interrupt("--pattern 1 --loops 20000 --out mix", signal.SIGINT)
