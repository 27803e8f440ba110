#!/usr/bin/env python3
# Saves and loads 10,000 candidates, and checks the limits on size, time and memory.
import os, re, subprocess, tempfile

with tempfile.TemporaryDirectory() as folder:
    program = f"{folder}/save_and_load"
    subprocess.run(["stet", "build", "bench/save_and_load.stet", "-o", program], check=True)
    run = subprocess.Popen([program, "10000", f"{folder}/save"], stdout=subprocess.PIPE, text=True)
    report = run.stdout.read()
    _, status, usage = os.wait4(run.pid, 0)

print(report, usage.ru_maxrss, "KiB")
assert status == 0 and report.endswith("every record is right\n")

times = [int(ms) for ms in re.findall(r"(\d+) ms", report)]
assert len(times) == 3 and max(times) <= 2000

unscored, scored = (int(size) for size in re.findall(r"(\d+) bytes", report))
assert unscored <= 7_000_000 and scored <= 260_000_000

# Each tile has 64 records of 5 bytes, and a mask.
triangle = 1250 * 1251 // 2 * (64 * 5 + 8)
assert usage.ru_maxrss * 1024 <= triangle + (16 << 20)
