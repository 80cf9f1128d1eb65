#!/usr/bin/env python3
"""The largest tables come in one piece, and hold up neither the class nor their askers' samples.

Work takes no time in Stet's scenes, so this needs the built broker.
"""
import socket, time

from helpers.broker import (TOKEN, ask, connect, hold_round, publish, read_around, read_lines,
                            running, send_promptly, subscribe_and_leave)
from helpers.model import model_sample, model_table
from helpers.readme import save_table
from helpers.towns import SMALL_SAMPLE, SMALL_TOWN, large_town, publish_lines

HALF, NEARLY_ALL = "systematic 2", "random 99.99%"
TOWN = large_town()
SAMPLES = {method: model_sample(method, 1, TOWN) for method in (HALF, NEARLY_ALL)}
ROWS = {method: model_table(1, "", method, 1, sample)[1:] for method, sample in SAMPLES.items()}


def table(student, method):
    size = len(SAMPLES[method])
    return [f"ok sample round=1 student={student} {method} seed=1 size={size}", *ROWS[method]]


def check_open_round(teacher, students):
    """They all ask at once, and the round ends before any of them has read her table."""
    publish(teacher, TOWN)
    for _, reader in students.values():
        assert read_lines(reader, 50_000) == SAMPLES[HALF]

    for connection, _ in students.values():
        connection.sendall(b"sample\n")
    time.sleep(0.05)
    send_promptly(teacher, "status", seconds=2)
    results = send_promptly(teacher, "end", seconds=2)
    for name, (_, reader) in students.items():
        before, after = read_around(reader, table(name, HALF), len(results))
        assert before + after == results


def check_next_round_goes_on(teacher, students):
    for connection, reader in students.values():
        connection.sendall(f"subscribe {HALF} seed=1\n".encode())
        assert reader.readline().startswith("ok subscribed round=2 ")
    for connection, _ in students.values():
        connection.sendall(b"sample round=1\n")
    for line in publish_lines(SMALL_TOWN):
        send_promptly(teacher, line, seconds=2)

    expected = SMALL_SAMPLE + send_promptly(teacher, "end", seconds=2)
    for name, (_, reader) in students.items():
        before, after = read_around(reader, table(name, HALF), len(expected))
        assert before + after == expected


def check_saving_to_a_file():
    """The lesson's command, in which `nc -N` closes its sending side."""
    assert save_table(code="") == (True, "", {"ann.csv": "\n".join(ROWS[NEARLY_ALL][:-1]) + "\n"})


def start_reading(name):
    """Returns the reader of a table that has begun, and is too large for the system's buffers."""
    connection, reader = connect(f"join {name}")
    connection.setsockopt(socket.SOL_SOCKET, socket.SO_RCVBUF, 1 << 16)
    connection.sendall(b"sample ann round=1\n")
    assert reader.readline() == table("ann", NEARLY_ALL)[0] + "\n"
    return reader


def check_rounds_pass_by(teacher):
    """A slow reader gets all of her table, though its round goes and she falls too far behind."""
    reader = start_reading("slow")
    for _ in range(9):
        hold_round(teacher, TOWN[:1])
    assert ask(teacher, "sample ann round=1")[0].startswith("error no_results:")
    assert read_lines(reader, len(ROWS[NEARLY_ALL])) == ROWS[NEARLY_ALL]
    assert reader.read() == "bye you fell too far behind\n"


with running("--max-rate", "100%"):
    subscribe_and_leave("ann", f"{NEARLY_ALL} seed=1")
    teacher = connect(f"teach {TOKEN}")
    students = {f"s{i}": connect(f"join s{i}", f"subscribe {HALF} seed=1") for i in range(30)}
    check_open_round(teacher, students)
    check_next_round_goes_on(teacher, students)
    assert ask(teacher, "sample ann round=1") == table("ann", NEARLY_ALL)
    check_saving_to_a_file()
    check_rounds_pass_by(teacher)

# A shutdown cuts a stalled table short, but writes nothing else inside it.
with running("--max-rate", "100%"):
    subscribe_and_leave("ann", f"{NEARLY_ALL} seed=1")
    hold_round(connect(f"teach {TOKEN}"), TOWN)
    reader = start_reading("stalled")
received = ""
try:
    while piece := reader.buffer.read1():
        received += piece.decode()
except ConnectionResetError:
    pass
assert "bye" not in received and "done" not in received
