#!/usr/bin/env python3
"""Tables cost nobody her connection when memory is short.

A scene has no memory limit, so this needs the built broker.
"""
from helpers.memory_limits import check_ended_round, check_many_rounds

check_ended_round("512M")
for memory in "224M", "320M":
    assert check_many_rounds(memory) < 30
