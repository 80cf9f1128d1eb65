#!/usr/bin/env python3
"""The largest round takes seconds to publish, even if the teacher waits for each reply.

Work takes no time in Stet's scenes, so this needs the built broker.
"""
from pacing import check_pace

check_pace(["random 10%"] * 500, lines_at_a_time=1)
