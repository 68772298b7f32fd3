#!/usr/bin/env python3
"""Runs bench/catalogs with and without boundaries, and checks its time and memory.

It goes by each run's processor time, which a busy machine changes little.
"""

import os
import subprocess
import sys
import tempfile


def measure(program, order, marking):
    """Returns a run's seconds and its peak memory."""
    child = subprocess.Popen([program, order, marking], stdout=subprocess.DEVNULL)
    _, status, usage = os.wait4(child.pid, 0)
    if status != 0:
        sys.exit(f"{order}, {marking}: the program failed")
    return usage.ru_utime + usage.ru_stime, usage.ru_maxrss


def problems_with(program, order):
    marked_time, marked_memory = measure(program, order, "marked")
    time, memory = measure(program, order, "unmarked")
    limit = 8 if order == "boxes" else 5 * marked_time
    if max(time, marked_time) > limit:
        yield f"{order}: {time:.1f} s with no boundaries, and {marked_time:.1f} s with them"
    if memory > 2 * marked_memory:
        yield f"{order}: {memory / marked_memory:.1f} times the memory with no boundaries"


with tempfile.TemporaryDirectory() as folder:
    program = os.path.join(folder, "catalogs")
    subprocess.run(["stet", "build", "bench/catalogs/main.stet", "-o", program], check=True)
    orders = ["boxes", "shirts", "letters"]
    problems = [problem for order in orders for problem in problems_with(program, order)]

if problems:
    sys.exit("\n".join(problems))
