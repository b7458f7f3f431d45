#!/usr/bin/env python3
"""Checks the built program's WAVs against exact fractions, using Python's own WAV reader."""
import array
import math
import os
import random
import subprocess
import wave
from fractions import Fraction

OFFBEATS = {
    "": Fraction(0), "e": Fraction(1, 4), "&": Fraction(1, 2), "a": Fraction(3, 4),
    "trip": Fraction(1, 3), "let": Fraction(2, 3), "(3/7)": Fraction(3, 7), "(5/8)": Fraction(5, 8),
    "(2/4)": Fraction(1, 2), "(3/6)": Fraction(1, 2), "(3/12)": Fraction(1, 4),
}
SWUNG = {"e", "&", "a", "(5/8)", "(2/4)"}


def swung(word, before, after):
    part = OFFBEATS[word]
    if word not in SWUNG:
        return part
    half, middle = Fraction(1, 2), Fraction(before, before + after)
    return part / half * middle if part <= half else middle + (part - half) / half * (1 - middle)


def check(tempo, before, after, repeats, rng):
    # A phrase of eight steps from foot to foot, far enough apart for each sound to die away.
    steps = [(1 + 2 * i, rng.choice(list(OFFBEATS))) for i in range(8)]
    lines = [f"tempo {tempo}", f"swing {before}:{after}", "phrase walk"]
    for beat, word in steps:
        lines.append(f"{beat} {word}: rest ball!" if word else f"{beat}: ball!")
    lines += ["16: rest", "routine", f"walk x{repeats}", f"{16 * repeats + 1}: rest"]
    with open("walk.tap", "w") as file:
        file.write("\n".join(lines))
    command = [os.environ["PROGRAM"], "walk.tap", "--wav", "walk.wav"]
    subprocess.run(command, check=True, stdout=subprocess.DEVNULL)

    with wave.open("walk.wav") as file:
        assert (file.getnchannels(), file.getsampwidth(), file.getframerate()) == (2, 2, 44100)
        samples = array.array("h", file.readframes(file.getnframes()))
    left, right = samples[0::2], samples[1::2]

    for repeat in range(repeats):
        for i, (beat, word) in enumerate(steps):
            beats = 16 * repeat + beat - 1 + swung(word, before, after)
            frame = math.floor(beats * 60 * 44100 / tempo + Fraction(1, 2))
            own = left if i % 2 else right
            assert own[frame] > 1000, f"no strike on frame {frame} at tempo {tempo}"
            own[frame:frame + 8820] = array.array("h", bytes(2 * 8820))

    # With those strikes erased, nothing else is left on either side.
    assert left.count(0) == len(left) and right.count(0) == len(right)


rng = random.Random(1)
check(137, 2, 1, 85, rng)  # about ten minutes long
for _ in range(10):
    check(rng.randint(40, 260), rng.randint(1, 9), rng.randint(1, 9), 3, rng)
