#!/usr/bin/env python3
# Copies a triangle that has shrunk from 10,000 candidates to ten, and checks the limits on time and
# memory.
import subprocess, tempfile


def resident_kib(run):
    return int(subprocess.check_output(["ps", "-o", "rss=", "-p", str(run.pid)]))


with tempfile.TemporaryDirectory() as folder:
    program = f"{folder}/copies"
    subprocess.run(["stet", "build", "bench/copies.stet", "-o", program], check=True)
    run = subprocess.Popen([program], stdin=subprocess.PIPE, stdout=subprocess.PIPE, text=True)
    assert run.stdout.readline() == "compacted\n"
    before = resident_kib(run)
    print(file=run.stdin, flush=True)
    micros = int(run.stdout.readline().removesuffix(" us\n"))
    copies = resident_kib(run) - before
    report, _ = run.communicate("\n")

print(f"ten copies took {micros} us and {copies} KiB")
assert run.returncode == 0 and report == (
    "a copy has 10000\n10000 is at 10, 10 missing\n" * 10
    + "the original has 10, 0 missing\nthe original has 10000, 49994955 missing\n"
)
assert micros <= 300_000 and copies <= 100 << 10
