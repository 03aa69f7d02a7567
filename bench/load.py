#!/usr/bin/env python3
"""Times builds of the shrinker on a batch of firmware, and checks that they all give the same answers.

Usage: bench/load.py [--odd] PROGRAM...

Each image is shrunk by a run of its own. With --odd, the images are tiny and awkward ones instead.
"""
import os
import random
import statistics
import subprocess
import sys
import tempfile
import time

PUSH_BYTE, PUSH_WORD, DUP, DROP, LOAD, STORE = 0x01, 0x02, 0x03, 0x04, 0x07, 0x08
ARITHMETIC, INPUT, LOWER, RAISE, MOVE = range(0x10, 0x14), 0x20, 0x21, 0x22, 0x23
STASH, UNSTASH, JUMP_IF_ZERO, COUNT_DOWN, HALT = 0x30, 0x31, 0x41, 0x42, 0x45
PASSES = 5


def word(number):
    return list(number.to_bytes(2, "little"))


def statement(rng, is_varied):
    def push():
        if rng.random() < 0.4:
            return [PUSH_WORD] + word(rng.randrange(256, 65536 if is_varied else 300))
        return [PUSH_BYTE, rng.randrange(256 if is_varied else 24)]

    def cell():
        return rng.randrange(256 if is_varied else 8)

    return rng.choice([
        push() + push() + [MOVE],
        [LOAD, cell()] + push() + [rng.choice(ARITHMETIC), STORE, cell()],
        push() + [STORE, cell()],
        [LOAD, cell(), LOAD, cell(), MOVE],
        [rng.choice([LOWER, RAISE])],
        push() + [DUP, MOVE],
    ])


def irregular(seed, size):
    """Short runs with two to ten copies each. Half of the seeds add branches and loops."""
    rng = random.Random(seed)
    is_varied, has_jumps = seed % 2 == 0, seed % 4 >= 2
    parts = []
    for _ in range(rng.randint(220, 330) * size // 12_000):
        copies, run = min(rng.randint(2, 10) for _ in range(3)), []
        while len(run) < (8 if copies == 2 else 6):
            run += statement(rng, is_varied)
        if sum(map(len, parts)) + copies * len(run) <= size:
            parts += [run] * copies
    room = size - sum(map(len, parts))
    while room > 0:
        parts.append(statement(rng, is_varied))
        room -= len(parts[-1])
    rng.shuffle(parts)

    code = []
    while parts:
        if not has_jumps or rng.random() > 0.04:
            code += parts.pop()
            continue
        body = sum((parts.pop() for _ in range(min(rng.randint(1, 8), len(parts)))), [])
        if rng.random() < 0.6:
            code += [LOAD, 0, JUMP_IF_ZERO] + word(len(code) + 5 + len(body)) + body
        else:
            code += [PUSH_BYTE, 2, STASH] + body + [COUNT_DOWN] + word(len(code) + 3) + [UNSTASH, DROP]
    return bytes(code + [HALT])


def sample(program, seed, styles):
    command = [program, "sample", "sample.bin", "--seed", str(seed), "--styles", str(styles)]
    subprocess.run(command, stdout=subprocess.DEVNULL, check=True)
    with open("sample.bin", "rb") as file:
        image = file.read()
    os.remove("sample.bin")
    return image


def batch(program):
    return {
        "100 samples, 12 KB": [sample(program, seed, 6) for seed in range(1, 101)],
        "20 irregular, 12 KB": [irregular(seed, 12_000) for seed in range(20)],
        "2 samples, 60 KB": [sample(program, seed, 29) for seed in (1, 2)],
        "2 irregular, 60 KB": [irregular(seed, 59_000) for seed in (0, 3)],
    }


def odd_images():
    rng, size = random.Random(1), 65_534
    shorter, longer = [LOWER], [LOWER, RAISE]
    while len(longer) < size:
        shorter, longer = longer, longer + shorter
    noise = [rng.choice([LOWER, RAISE]) for _ in range(size)]
    runs = [([PUSH_WORD] + word(n) + [DROP]) * 2 for n in range(size // 16)]
    jumps = [byte for n in range(size // 8) for byte in [INPUT, JUMP_IF_ZERO] + word(4 * n + 8)]
    shapes = {
        "just a halt": [],
        "one instruction": [LOWER] * size,
        "repeats within repeats": longer[:size],
        "noise": noise,
        "noise, full stack": [INPUT, STASH] * 7 + noise[14:],
        "two halves alike": noise[:size // 2] * 2,
        "overlapping jumps": jumps + noise[len(jumps):],
        "a round for each pair": sum(runs + rng.sample(runs, len(runs)), []),
        "short stutters": sum((([PUSH_WORD] + word(n) + [DROP]) * 8 for n in range(size // 32)), []),
        "shortest stutters": sum((([PUSH_WORD] + word(n) + [DROP]) * 4 for n in range(size // 16)), []),
    }
    return {name: [bytes(code + [HALT])] for name, code in shapes.items()}


def shrink(program, image):
    """Returns the time that one run took, and all that it wrote."""
    start = time.perf_counter()
    done = subprocess.run([program, "shrink", image, "small.bin"], stdout=subprocess.PIPE)
    seconds = time.perf_counter() - start
    with open("small.bin", "rb") as file:
        return seconds, (done.returncode, done.stdout, file.read())


def main():
    programs = [os.path.abspath(argument) for argument in sys.argv[1:] if argument != "--odd"]
    with tempfile.TemporaryDirectory() as folder:
        os.chdir(folder)
        totals = [0] * len(programs)
        for kind, images in (odd_images() if "--odd" in sys.argv else batch(programs[0])).items():
            sums = [0] * len(programs)
            for image in images:
                with open("big.bin", "wb") as file:
                    file.write(image)
                passes = [[shrink(program, "big.bin") for program in programs] for _ in range(PASSES)]
                assert len({answer for runs in passes for _, answer in runs}) == 1, f"{kind}: answers differ"
                for n in range(len(programs)):
                    sums[n] += statistics.median(runs[n][0] for runs in passes)
            totals = [total + seconds for total, seconds in zip(totals, sums)]
            print(f"{kind:24}", *(f"{1000 * seconds:9.1f} ms" for seconds in sums), flush=True)
        print(f"{'in all':24}", *(f"{1000 * seconds:9.1f} ms" for seconds in totals))


if __name__ == "__main__":
    main()
