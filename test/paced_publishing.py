#!/usr/bin/env python3
"""The largest round takes seconds to publish, even if the teacher waits for each reply.

Work takes no time in Stet's scenes, so this needs the built broker. The other scripts run beside
this one, so it goes by the broker's processor time. slow/every_pace.py goes by the wall clock.
"""
from helpers.pacing import check_pace, processor_time

check_pace(["random 10%"] * 500, lines_at_a_time=1, clock=processor_time)
