#!/usr/bin/env python3
"""Checks the size of films whose closing view has many long legs, all in view as the globe turns."""
import os
import subprocess

from helpers import local_time


def film_size(stops):
    trip = f"postcard Home\nat 0 0\nposted {local_time(0)}\n"
    for i in range(stops):
        trip += f"stop Town {i}\nat {i * 37 % 41 - 20} {i % 2 * 130 - 65}\nmail 1h\n"
        trip += f"arrive {local_time(i * 4)}\nleave {local_time(i * 4 + 2)}\n"

    command = [os.environ["PROGRAM"], "--seconds", str(2 * stops + 8)]
    with subprocess.Popen(command, stdin=subprocess.PIPE, stdout=subprocess.PIPE) as program:
        program.stdin.write(trip.encode())
        program.stdin.close()
        line_sizes = [len(line) for line in program.stdout]

    assert program.returncode == 0
    assert max(line_sizes) < 10_000_000, "some XML readers refuse such a long attribute"
    return sum(line_sizes)


bytes_per_stop = film_size(60) / 60
for stops in [120, 900]:
    assert film_size(stops) / stops < 1.1 * bytes_per_stop, stops
