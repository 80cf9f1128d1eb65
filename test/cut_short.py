#!/usr/bin/env python3
"""A teacher whose town was cut short is warned. The system decides what's a reset and what's an
orderly close, so this needs the built broker."""
import socket, struct, subprocess, time
from pathlib import Path

from helpers.broker import PORT, TOKEN, as_bytes, ask, close, connect, publish, running, send
from helpers.model import fields
from helpers.towns import SMALL_TOWN, demo_town, publish_lines

TOWN = demo_town()


def check_replies_left_unread():
    Path("town.txt").write_bytes(as_bytes(publish_lines(TOWN)))
    subprocess.run(["bash", "-c", f'{{ echo "teach {TOKEN}"; cat town.txt; }} > /dev/tcp/127.0.0.1/{PORT}'])
    time.sleep(1)

    connection, reader = teacher = connect(f"teach {TOKEN}")
    connection.sendall(b"status\n")
    count = int(fields(reader.readline())["households"])
    reply = ask(teacher, "end")
    if reply[0].startswith("error cut_short: "):
        assert f" households={count}," in reply[0]
        publish(teacher, TOWN[count:], first=count + 1)
        reply = ask(teacher, "end")
    assert reply[:2] == ["ok ended round=1", "results round=1 households=1000 true_average=62421.57"]


def reset(client):
    client[0].setsockopt(socket.SOL_SOCKET, socket.SO_LINGER, struct.pack("ii", 1, 0))
    close(client)


def teacher_who_published():
    return connect(f"teach {TOKEN}", *publish_lines(SMALL_TOWN))


def close_in_order():
    close(teacher_who_published())


def close_sending_side():
    connection, reader = teacher = connect()
    send(teacher, [f"teach {TOKEN}", *publish_lines(SMALL_TOWN)])
    connection.shutdown(socket.SHUT_WR)
    assert len(reader.readlines()) == 5


def reset_before_publishing():
    reset(connect(f"teach {TOKEN}"))
    time.sleep(1)
    close_in_order()


def reset_a_student():
    close_in_order()
    reset(connect("join ann"))


def reset_two_teachers():
    for teacher in teacher_who_published(), connect(f"teach {TOKEN}"):
        reset(teacher)


def check_end_after(leave, is_warned):
    leave()
    time.sleep(1)
    assert ask(connect("join bob"), "end")[0].startswith("error teacher_only: ")
    teacher = connect(f"teach {TOKEN}")
    if is_warned:
        assert ask(teacher, "end")[0].startswith("error cut_short: ")
    assert ask(teacher, "end")[:2] == ["ok ended round=1", "results round=1 households=4 true_average=50.00"]


with running():
    check_replies_left_unread()

for leave in (close_sending_side, close_in_order, reset_before_publishing, reset_a_student,
              reset_two_teachers):
    with running():
        check_end_after(leave, is_warned=leave is reset_two_teachers)
