#!/usr/bin/env python3
"""Makes the longest film that --seconds allows, from a trip of 1,000 stops."""
import os
import subprocess

from helpers import local_time

trip = f"postcard Home\nat 0 0\nposted {local_time(0)}\n"
for i in range(1000):
    trip += f"stop Town {i}\nat {i * 37 % 161 - 80} {i * 101 % 360 - 180}\nmail 4d\n"
    trip += f"arrive {local_time(i * 96)}\nleave {local_time(i * 96 + 80)}\n"

# The film is too large to be worth putting on a disk, so it's only counted.
command = [os.environ["PROGRAM"], "--seconds", "3600"]
with subprocess.Popen(command, stdin=subprocess.PIPE, stdout=subprocess.PIPE) as program:
    program.stdin.write(trip.encode())
    program.stdin.close()
    size, ending = 0, b""
    while piece := program.stdout.read(1_000_000):
        size += len(piece)
        ending = ending[-1_000_000:] + piece

assert program.returncode == 0
assert ending.endswith(b"</svg>\n") and b"dur='3600s'" in ending
assert size < 3600 * 300_000, size
