#!/usr/bin/env python3
"""One machine can't take every connection, but a whole class can share one address.

Each machine is a loopback address of its own, and the broker has the usual 1,024 descriptors.
"""
from helpers.broker import TOKEN, connect, read_round, running

FEW_DESCRIPTORS = ["sh", "-c", 'ulimit -n 1024 && exec "$@"', "sh"]


def hog_connections():
    """Joins from one machine until it's turned away, and returns the connections that it got."""
    held = []
    for i in range(1024):
        connection, reader = connect(source="127.0.0.2")
        connection.sendall(f"join hog{i}\n".encode())
        reply = reader.readline()
        if not reply.startswith("ok "):
            assert reply == "bye the broker is full\n", reply
            return held
        held.append(connection)
    raise AssertionError("the broker never filled up")


def hold_lesson(sources):
    """A student joins from each address, the teacher comes last, and all get the results."""
    students = [connect(f"join s{i}", "subscribe random 10%", source=source)
                for i, source in enumerate(sources)]
    teacher = connect(f"teach {TOKEN}", "publish elm low 7", "end")
    for _, reader in students + [teacher]:
        _, results = read_round(reader)
        assert sum(line.startswith("  student ") for line in results) == len(sources)


with running(under=FEW_DESCRIPTORS):
    hogged = hog_connections()
    hold_lesson([f"127.0.1.{i + 1}" for i in range(100)])
    hogged.clear()

with running(under=FEW_DESCRIPTORS):
    hold_lesson(["127.0.0.1"] * 500)
