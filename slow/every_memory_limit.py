#!/usr/bin/env python3
"""Tables cost nobody her connection, whichever rounds they're of and however little memory is left.

    stet build && PROGRAM=tmp/main PORT=7000 slow/every_memory_limit.py
"""
import os, sys

sys.path.insert(0, os.path.join(os.path.dirname(__file__), "..", "test"))
from helpers.memory_limits import check_ended_round, check_many_rounds, check_open_round

for memory in "384M", "512M", "1G", "4G":
    check_open_round(memory)
    check_ended_round(memory)

# With no tables, 192 MB is just enough for these rounds.
for memory in "208M", "224M", "256M", "320M", "512M", "1G":
    print(f"with {memory}, {check_many_rounds(memory)} of 30 stalled readers were refused", flush=True)
