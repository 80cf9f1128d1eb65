#!/usr/bin/env python3
"""The largest round takes seconds to publish, whatever the class takes and however many lines the
teacher sends before she waits. Run it on a quiet machine.

    stet build && PROGRAM=tmp/main PORT=7000 slow/every_pace.py
"""
import os, sys

sys.path.insert(0, os.path.join(os.path.dirname(__file__), "..", "test"))
from helpers.pacing import check_pace, wall_time

MIXED = ["systematic 10", "cluster 5%", "stratified low=1% middle=5% high=25%", None]

for lines_at_a_time in 10, 3, 1:
    for methods in ["random 0.01%"], ["random 10%"], ["random 50%"], MIXED:
        check_pace(methods * (500 // len(methods)), lines_at_a_time, wall_time)
