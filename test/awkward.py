#!/usr/bin/env python3
"""Times the built program on images that are hard to search, at the spec's size and the largest."""
import os
import random
import subprocess

LOWER, RAISE, INPUT, DROP, HALT = b"\x21", b"\x22", b"\x20", b"\x04", b"\x45"
PUSH_WORD, STASH, JUMP_IF_ZERO = b"\x02", b"\x30", b"\x41"
rng = random.Random(1)


def word(number):
    return number.to_bytes(2, "little")


def noise(size):
    return b"".join(rng.choice([LOWER, RAISE]) for _ in range(size))


def one_instruction(size):
    return LOWER * size


def repeats_within_repeats(size):
    shorter, longer = LOWER, LOWER + RAISE
    while len(longer) < size:
        shorter, longer = longer, longer + shorter
    return longer[:size]


def overlapping_jumps(size):
    chain = b"".join(INPUT + JUMP_IF_ZERO + word(4 * n + 8) for n in range(size // 8))
    return chain + noise(size - len(chain))


def a_round_for_each_pair(size):
    runs = [(PUSH_WORD + word(n) + DROP) * 2 for n in range(size // 16)]
    return b"".join(runs + rng.sample(runs, len(runs)))


def two_halves_alike(size):
    return noise(size // 2) * 2


def short_stutters(size):
    return b"".join((PUSH_WORD + word(n) + DROP) * 8 for n in range(size // 32))


def nearly_full_stack(size):
    return (INPUT + STASH) * 7 + noise(size - 14)


def movements(path):
    inputs = [str(n % 3) for n in range(9000)]
    command = [os.environ["PROGRAM"], "run", path, *inputs]
    return subprocess.run(command, stdout=subprocess.PIPE, check=True).stdout


SHAPES = [
    noise, one_instruction, repeats_within_repeats, overlapping_jumps, a_round_for_each_pair,
    two_halves_alike, short_stutters, nearly_full_stack,
]

# The limits leave room for a slow, busy machine.
for size, seconds in [(12_288, 2), (65_535, 40)]:
    for shape in SHAPES:
        print(size, shape.__name__, flush=True)
        with open("big.bin", "wb") as file:
            file.write(shape(size - 1) + HALT)
        command = [os.environ["PROGRAM"], "shrink", "big.bin", "small.bin"]
        code = subprocess.run(command, stdout=subprocess.DEVNULL, timeout=seconds).returncode
        assert code == (0 if os.path.getsize("small.bin") <= 8192 else 1)
        assert os.path.getsize("small.bin") < os.path.getsize("big.bin")
        assert movements("small.bin") == movements("big.bin")
