#!/usr/bin/env python3
"""A student whose laptop drops off the network gets her name back in about three minutes.

That has to hold whether or not the broker has something on its way to her. If it's a teacher's
laptop, the next `end` is warned. Stet's simulated network ignores the socket options that decide
it, so this uses the built broker, on Linux:

    stet build && PROGRAM=tmp/main PORT=7000 slow/vanished_student.py
"""
import ctypes, os, socket, struct, sys, time

sys.path.insert(0, os.path.join(os.path.dirname(__file__), "..", "test"))
from helpers.broker import TOKEN, connect, running

SO_ATTACH_FILTER = 26
DEADLINE = 210


def vanish(connection):
    """From now on, this socket drops every packet, and so doesn't acknowledge or refuse any."""
    drop_all = ctypes.create_string_buffer(struct.pack("HBBI", 6, 0, 0, 0))
    program = struct.pack("HP", 1, ctypes.addressof(drop_all))
    connection.setsockopt(socket.SOL_SOCKET, SO_ATTACH_FILTER, program)


def is_free(name):
    connection, reader = connect()
    connection.sendall(f"join {name}\n".encode())
    return reader.readline() == f"ok joined name={name}\n"


with running("--max-rate", "100%"):
    teacher, replies = connect(f"teach {TOKEN}")
    listener, heard = connect("join listener")
    gone = {
        "sent-nothing": connect("join sent-nothing"),
        "sent-at-once": connect("join sent-at-once",
                                "subscribe stratified low=100% middle=0.01% high=0.01% seed=1"),
        "sent-later": connect("join sent-later",
                              "subscribe stratified low=0.01% middle=0.01% high=100% seed=1"),
    }
    assistant = connect(f"teach {TOKEN}")
    time.sleep(1)
    for connection, _ in [assistant, *gone.values()]:
        vanish(connection)
    started = time.monotonic()

    teacher.sendall(b"publish elm low 1\n")
    time.sleep(80)
    teacher.sendall(b"publish elm high 3\n")

    held = set(gone)
    while held and time.monotonic() - started < DEADLINE:
        time.sleep(2)
        for name in filter(is_free, sorted(held)):
            print(f"{name} was freed after {time.monotonic() - started:.0f} s")
            held.remove(name)
    assert not held, f"still taken after {DEADLINE} s: {sorted(held)}"

    teacher.sendall(b"end\n")
    assert [replies.readline() for _ in range(3)][-1].startswith("error cut_short: ")

    # A student who was only silent for all that time is still there.
    teacher.sendall(b"end\n")
    assert heard.readline() == "results round=1 households=2 true_average=2.00\n"
