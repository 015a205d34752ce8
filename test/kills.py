#!/usr/bin/env python3
"""Kills the built program again and again, while inotify records every change to its folder."""
import ctypes
import os
import random
import re
import struct
import subprocess
import time
from pathlib import Path

LIMIT = 4
MODIFY, MOVED_FROM, MOVED_TO, CREATE, DELETE, OVERFLOW = 0x2, 0x40, 0x80, 0x100, 0x200, 0x4000


def command(folder, job, limit=LIMIT):
    options = f"{folder} {job} --drifters 2000 --verbose"
    if limit:
        options += f" --snapshots {limit}"
    return [os.environ["PROGRAM"], *options.split()]


class Watcher:
    """Makes a folder, and follows the snapshots in it by inotify.

    Any file counts as a snapshot, unless its name has one of the words in `others`.
    """

    def __init__(self, folder, others=("trace", "origins")):
        self.others, self.snapshots, self.trace_saves = others, set(), 0
        os.mkdir(folder)
        libc = ctypes.CDLL(None)
        self.queue = libc.inotify_init1(os.O_NONBLOCK)
        wanted = MODIFY | MOVED_FROM | MOVED_TO | CREATE | DELETE
        assert self.queue >= 0 and libc.inotify_add_watch(self.queue, folder.encode(), wanted) >= 0

    def events(self):
        while True:
            try:
                data = os.read(self.queue, 65536)
            except BlockingIOError:
                return
            while data:
                _, kind, _, size = struct.unpack_from("iIII", data)
                assert kind != OVERFLOW
                yield kind, data[16 : 16 + size].rstrip(b"\0").decode()
                data = data[16 + size :]

    def replay(self):
        """Returns each new change to the snapshots, as its kind and the number that it left."""
        changes = []
        for kind, name in self.events():
            assert not (name == "snapshot-0" and name in self.snapshots), "the start was touched"
            self.trace_saves += name == "trace" and kind == MOVED_TO
            if any(word in name for word in self.others):
                continue
            if kind in (CREATE, MOVED_TO):
                self.snapshots.add(name)
            if kind in (DELETE, MOVED_FROM):
                self.snapshots.remove(name)
            changes.append((kind, len(self.snapshots)))
        return changes


def run_with_kills(folder, job, last_step):
    """Returns the map, the log of all the runs, and the number of kills."""
    delays, log, kills = random.Random(1), "", 0
    while True:
        run = subprocess.Popen(
            command(folder, job), stdout=subprocess.PIPE, stderr=subprocess.PIPE, bufsize=0
        )

        # Most runs get as far as consuming a step, so that even a slow machine finishes.
        if kills % 4 != 0:
            for line in run.stderr:
                log += line.decode()
                if line.startswith(b"consumed"):
                    break
        time.sleep(delays.uniform(0, 0.02))
        run.kill()
        output, rest = run.communicate()
        log += rest.decode()
        if run.returncode == 0:
            return output, log, kills
        assert run.returncode == -9, log
        kills += 1
        if f"consumed step {last_step}\n" in log or "steps to trace: 0;" in log:
            last = subprocess.run(command(folder, job), check=True, capture_output=True)
            return last.stdout, log + last.stderr.decode(), kills


def check(label, job, steps, pictures):
    unbroken, killed = f"{label}-unbroken", f"{label}-killed"
    expected = subprocess.run(command(unbroken, job), check=True, capture_output=True).stdout
    watcher = Watcher(killed)
    output, log, kills = run_with_kills(killed, job, steps[0])

    assert kills >= 5, kills
    assert output == expected
    assert sorted(os.listdir(killed)) == [*pictures, "snapshot-0", "trace"]
    for name in os.listdir(killed):
        assert Path(killed, name).read_bytes() == Path(unbroken, name).read_bytes(), name

    consumed = [int(step) for step in re.findall(r"consumed step (\d+)\n", log)]
    assert consumed == sorted(set(consumed), reverse=True), consumed
    assert set(consumed) <= set(steps), consumed

    most = max(count for _, count in watcher.replay())
    assert most == LIMIT, most
    assert watcher.trace_saves == len(steps), watcher.trace_saves
    print(f"{label}: the same maps after {kills} kills")


def remembered(folder):
    refusal = subprocess.run(command(folder, "--seed 2"), capture_output=True, text=True)
    assert refusal.returncode == 2, refusal
    return int(re.search(r"--snapshots (\d+)", refusal.stderr)[1])


def check_changing(label, job, steps, pictures):
    """Gives each run another number or none, and compares with the unbroken run that check made."""
    unbroken, folder = f"{label}-unbroken", f"{label}-changed"
    expected = subprocess.run(command(unbroken, job), check=True, capture_output=True).stdout
    watcher = Watcher(folder, others=("trace", "origins", "limit"))
    choices, limit = random.Random(2), None

    for turn in range(41):
        given = LIMIT if turn == 0 else choices.choice([None, None, 1, 2, 3, 7, 30])
        if turn == 40:
            given = 9
        run = subprocess.Popen(
            command(folder, job, given), stdout=subprocess.PIPE, stderr=subprocess.PIPE, bufsize=0
        )

        # Some runs are killed as they change the number, and the rest soon after their forecast.
        log = b""
        while turn % 3 != 2 and b"steps to trace" not in log:
            log += (line := run.stderr.readline())
            assert line, log
        if turn < 40:
            time.sleep(choices.uniform(0, 0.01))
            run.kill()
        output, rest = run.communicate()

        allowed = {given or limit} if b"steps to trace" in log + rest else {given, limit}
        limit = remembered(folder)
        assert limit in allowed, (limit, allowed)

        # A run may begin with more than its limit, but can't make another until it's below that.
        changes = watcher.replay()
        assert all(count <= limit for kind, count in changes if kind == CREATE), (changes, limit)
        assert len(watcher.snapshots) <= limit, (watcher.snapshots, limit)

    assert run.returncode == 0 and output == expected
    assert watcher.trace_saves == len(steps), watcher.trace_saves
    assert sorted(os.listdir(folder)) == ["limit", *pictures, "snapshot-0", "trace"]
    for name in pictures:
        assert Path(folder, name).read_bytes() == Path(unbroken, name).read_bytes(), name


def check_late(limit):
    """Kills a job of late finds soon after every fourth snapshot on its way to step 14,560."""
    Path("late.txt").write_text("net 300 480 14600 1 40\n")
    job, folder = "--finds late.txt --grid coarse", f"late-{limit}"
    unbroken = subprocess.run(command(f"{folder}-unbroken", job, limit), capture_output=True)
    cost = int(unbroken.stderr.split()[-1])
    assert cost == {3: 14760, 50: 14599}[limit], cost
    watcher, delays, reached = Watcher(folder), random.Random(3), 0

    while reached < 14560:
        args = command(folder, job, limit)
        run = subprocess.Popen(args, stdout=subprocess.DEVNULL, stderr=subprocess.PIPE, bufsize=0)
        log = b""
        while log.count(b"kept") < 4 and (line := run.stderr.readline()):
            log += line
        time.sleep(delays.uniform(0, 0.005))
        run.kill()
        log += run.communicate()[1]
        assert int(re.search(rb"needed: (\d+)", log)[1]) <= cost - reached, log

        reached = max(int(step) for step in re.findall(rb"kept step (\d+) in slot \d+\n", log))

    last = subprocess.run(command(folder, job, None), check=True, capture_output=True)
    assert last.stdout == unbroken.stdout
    assert int(last.stderr.split()[-1]) == int(re.search(rb"needed: (\d+)", last.stderr)[1])
    assert sorted(os.listdir(folder)) == ["origins-net.svg", "snapshot-0", "trace"]

    most = max(count for _, count in watcher.replay())
    assert most <= limit, most


check_late(3)
check_late(50)

Path("finds.txt").write_text("net 300 480 250 40 220\nraft 620 380 330 1 150\n")
for case in [
    ("lone", "--steps 500", range(500), ["origins.svg"]),
    ("finds", "--finds finds.txt", range(30, 330), ["origins-net.svg", "origins-raft.svg"]),
]:
    check(*case)
    check_changing(*case)
