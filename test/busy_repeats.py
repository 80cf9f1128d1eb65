#!/usr/bin/env python3
"""The costliest repeats hold up neither the class nor their askers' own samples.

Work takes no time in Stet's scenes, so this needs the built broker.
"""
import socket, time

from helpers.broker import TOKEN, ask, connect, hold_round, read_around, running, send_promptly
from helpers.towns import SMALL_SAMPLE, SMALL_TOWN, large_town, publish_lines

TOWN = large_town()
REPEAT = b"repeat random 50% round=1\n"


def start_repeats(name, count, line=REPEAT):
    """Returns students who have subscribed to the open round, and then all asked at once."""
    students = [connect(f"join {name}{i}", "subscribe systematic 2 seed=1") for i in range(count)]
    for connection, _ in students:
        connection.sendall(line)
    time.sleep(0.1)
    return students


def check_next_round_goes_on(teacher, reply):
    students = start_repeats("a", 30, b"repeat random 50%\n")
    for line in publish_lines(SMALL_TOWN):
        send_promptly(teacher, line, seconds=1)
    results = send_promptly(teacher, "end", seconds=1)

    # Nor does a short question wait for the long ones.
    started = time.monotonic()
    assert ask(teacher, "explain a0")[-1] == "done explain"
    assert ask(teacher, "repeat random 50%")[-1] == "done repeat"
    assert time.monotonic() - started < 1

    expected = SMALL_SAMPLE + results
    kept_up = 0
    for _, reader in students:
        before, after = read_around(reader, reply, len(expected))
        assert before + after == expected
        kept_up += not after
    assert kept_up > 0, "no student was sent her sample while she waited"


def check_half_closed_asker(reply):
    """As with `nc -N`, a client that closes its sending side gets all its replies, in order."""
    connection, reader = connect("join piped")
    connection.sendall(b"explain eve\n" + REPEAT + REPEAT + b"explain eve\n")
    connection.shutdown(socket.SHUT_WR)
    first, *middle, last = reader.read().splitlines()
    assert first == last and first.startswith("error not_subscribed:") and middle == reply * 2


def check_rounds_pass_by(teacher, reply):
    """More rounds end than are kept, the one that's being repeated among them."""
    students = start_repeats("b", 30, REPEAT + b"status\n")
    expected = SMALL_SAMPLE[:1]
    first, second = publish_lines(SMALL_TOWN[:2])
    send_promptly(teacher, first, seconds=1)
    for _ in range(12):
        send_promptly(teacher, second, seconds=1)
        expected += send_promptly(teacher, "end", seconds=1)

    for _, reader in students:
        before, after = read_around(reader, reply, len(expected) + 1)
        assert sum(line.startswith("ok status ") for line in after) == 1
        assert [line for line in before + after if not line.startswith("ok status ")] == expected


with running():
    teacher = connect(f"teach {TOKEN}")
    hold_round(teacher, TOWN)
    [refusal] = ask(teacher, "repeat random 50% times=101")
    assert refusal.startswith("error too_many_times: ") and refusal.endswith(" 100")
    reply = ask(teacher, "repeat random 50%")
    assert reply[0].startswith("ok repeat round=1 random 50% seed=1 times=100 ") and len(reply) == 26

    check_next_round_goes_on(teacher, reply)
    check_half_closed_asker(reply)
    check_rounds_pass_by(teacher, reply)

# A shutdown doesn't wait long for the work, and everyone is told why they're cut off.
with running():
    hold_round(connect(f"teach {TOKEN}"), TOWN)
    waiting = start_repeats("c", 200)
    stopping = time.monotonic()
assert time.monotonic() - stopping < 3
for _, reader in waiting:
    assert reader.read().splitlines() in (["bye the broker is shutting down"],
                                          reply + ["bye the broker is shutting down"])
