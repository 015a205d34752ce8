#!/usr/bin/env python3
"""Measures the built program's memory and disk use, for the largest jobs of finds."""
import os
import subprocess
from pathlib import Path


def run(folder, finds, options):
    """Returns the reports, the peak memory in MB, and the size of the trace in bytes."""
    command = [os.environ["PROGRAM"], folder, "--grid", "coarse"]
    if finds:
        Path("finds.txt").write_text("\n".join(finds))
        command += ["--finds", "finds.txt"]
    process = subprocess.Popen(command + options.split(), stdout=subprocess.PIPE, text=True)
    output = process.stdout.read()
    _, status, usage = os.wait4(process.pid, 0)
    assert status == 0, status
    return output, usage.ru_maxrss / 1024, Path(folder, "trace").stat().st_size


# The most finds, with the most drifters in all. The last has the map that it would have alone.
finds = [f"find-{n} {200 + 10 * n} 480 {1 + n % 2} 1 {1 + n % 2}" for n in range(100)]
reports, memory, _ = run("most", finds, "--drifters 100000")
assert len(os.listdir("most")) == 102
assert reports.endswith("\n\n" + run("alone", finds[-1:], "--drifters 100000")[0])
assert Path("most/origins-find-99.svg").read_text() == Path("alone/origins-find-99.svg").read_text()

# They take no more room than as many drifters without finds do, but for their tallies. There's no
# fixed figure, since the build that scripts get makes a copy that an optimized one leaves out.
_, lone_memory, _ = run("lone", [], "--steps 1 --drifters 10000000")
assert memory < lone_memory + 30, (memory, lone_memory)

# One age and 300 take the same room, but for the digits of the ages themselves.
_, narrow_memory, narrow_size = run("narrow", ["net 300 480 300 1 1"], "--drifters 5000")
_, wide_memory, wide_size = run("wide", ["net 300 480 300 1 300"], "--drifters 5000")
assert abs(wide_size - narrow_size) <= 8, (narrow_size, wide_size)
assert wide_memory < narrow_memory + 5, (narrow_memory, wide_memory)
