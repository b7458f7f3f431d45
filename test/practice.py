#!/usr/bin/env python3
"""Checks every strike and click of the built program's practice tracks against exact fractions."""
import array
import math
import os
import random
import subprocess
import wave
from fractions import Fraction

STRIKE_FRAMES, CLICK_FRAMES = 8820, 1100


def nearest(beats, tempo):
    return math.floor(Fraction(beats) * 60 * 44100 / tempo + Fraction(1, 2))


def erase(samples, frame, length):
    sound = samples[frame:frame + length]
    assert len(sound) == length and sound[0] > 1000, f"no whole sound on frame {frame}"
    samples[frame:frame + length] = array.array("h", bytes(2 * length))
    return sound


def check(size, bars, passes, count_in, clicks, tempos, nonstop=False):
    # Each bar has a swung pickup on the right foot, and a triplet on the left. Up to a tempo of 100,
    # no sound overlaps another on its side.
    with open("r.tap", "w") as file:
        file.write(f"swing 3:2\ncounts {size}\nphrase p\n&1trip: R ball! rest L ball!\n")
        file.write(f"{size}: rest\nroutine\np x5\n")
    command = [os.environ["PROGRAM"], "r.tap", "--wav", "r.wav", "--bars", f"2-{1 + bars}"]
    command += ["--loop", str(passes), "--tempo", ",".join(map(str, tempos))]
    command += ["--count-in", str(count_in)] * (count_in > 0) + ["--click"] * clicks
    command += ["--nonstop"] * nonstop
    subprocess.run(command, check=True, stdout=subprocess.DEVNULL)
    with wave.open("r.wav") as file:
        samples = array.array("h", file.readframes(file.getnframes()))
    left, right = samples[0::2], samples[1::2]

    lead_in, counts, origin = max(count_in, 1), passes * bars * size, 0
    for number, tempo in enumerate(tempos):
        # A round that's run into has no count-in, and the round before has its first pickup.
        is_run_into, runs_on = nonstop and number > 0, nonstop and number < len(tempos) - 1
        if is_run_into:
            lead_in = count_in = 0
        for beat in range(-count_in, counts if clicks else 0):
            frame = origin + nearest(lead_in + beat, tempo)
            click = erase(left, frame, CLICK_FRAMES)
            assert click == erase(right, frame, CLICK_FRAMES)
            crossings = sum((a < 0) != (b < 0) for a, b in zip(click[:500], click[1:]))
            assert crossings == (40 if beat % size == 0 else 20)
        for beat in range(lead_in + is_run_into, lead_in + counts + runs_on):
            if (beat - lead_in) % size == 0:
                erase(right, origin + nearest(beat - Fraction(2, 5), tempo), STRIKE_FRAMES)
        for beat in range(lead_in, lead_in + counts, size):
            erase(left, origin + nearest(beat + Fraction(1, 3), tempo), STRIKE_FRAMES)
        end = origin + nearest(lead_in + counts, tempo)
        origin = end if nonstop else origin + nearest(lead_in + counts + size, tempo)

    # With all of those erased, nothing else is left on either side.
    assert len(left) == end and left.count(0) == end and right.count(0) == end


check(3, 1, 100, 4, True, [97, 89])  # about seven minutes long
check(2, 1, 1, 16, True, range(81, 101))
check(3, 2, 5, 4, True, range(81, 101), nonstop=True)  # about seven minutes long
rng = random.Random(1)
for _ in range(10):
    tempos = [rng.randint(50, 100) for _ in range(rng.randint(1, 3))]
    size, bars, passes = rng.randint(2, 8), rng.randint(1, 3), rng.randint(1, 3)
    count_in, clicks = rng.choice([0, 1, 5]), rng.random() < 0.5
    for nonstop in (False, True):
        check(size, bars, passes, count_in, clicks, tempos, nonstop)
