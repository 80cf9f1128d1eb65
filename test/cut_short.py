#!/usr/bin/env python3
"""A teacher whose town was cut short is warned. The system decides what's a reset and what's an
orderly close, so this needs the built broker."""
import socket, struct, subprocess, time
from pathlib import Path

from helpers.broker import PORT, TOKEN, ask, connect, running
from helpers.readme import demo_town
from helpers.model import fields

TOWN = demo_town()
SMALL_TOWN = [f"publish {household}"
              for household in ["elm low 10", "elm low 20", "oak middle 60", "oak high 110"]]


def check_replies_left_unread():
    Path("town.txt").write_text("".join(TOWN))
    subprocess.run(["bash", "-c", f'{{ echo "teach {TOKEN}"; cat town.txt; }} > /dev/tcp/127.0.0.1/{PORT}'])
    time.sleep(1)

    connection, reader = teacher = connect(f"teach {TOKEN}")
    connection.sendall(b"status\n")
    count = int(fields(reader.readline())["households"])
    reply = ask(teacher, "end")
    if reply[0].startswith("error cut_short: "):
        assert f" households={count}," in reply[0]
        reply = ask(teacher, "".join(TOWN[count:]) + "end")[-3:]
    assert reply[:2] == ["ok ended round=1", "results round=1 households=1000 true_average=62421.57"]


def close(client):
    for end in client:
        end.close()


def reset(client):
    client[0].setsockopt(socket.SOL_SOCKET, socket.SO_LINGER, struct.pack("ii", 1, 0))
    close(client)


def publish():
    return connect(f"teach {TOKEN}", *SMALL_TOWN)


def close_sending_side():
    connection, reader = connect()
    connection.sendall("\n".join([f"teach {TOKEN}", *SMALL_TOWN, ""]).encode())
    connection.shutdown(socket.SHUT_WR)
    assert len(reader.readlines()) == 5


def reset_before_publishing():
    reset(connect(f"teach {TOKEN}"))
    time.sleep(1)
    close(publish())


def reset_a_student():
    close(publish())
    reset(connect("join ann"))


def reset_two_teachers():
    for teacher in publish(), connect(f"teach {TOKEN}"):
        reset(teacher)


def check_end_after(leave, is_warned):
    leave()
    time.sleep(1)
    assert ask(connect("join bob"), "end")[0].startswith("error teacher_only: ")
    teacher = connect(f"teach {TOKEN}")
    if is_warned:
        assert ask(teacher, "end")[0].startswith("error cut_short: ")
    assert ask(teacher, "end")[:2] == ["ok ended round=1", "results round=1 households=4 true_average=50.00"]


with running():
    check_replies_left_unread()

for leave in (close_sending_side, lambda: close(publish()), reset_before_publishing, reset_a_student,
              reset_two_teachers):
    with running():
        check_end_after(leave, is_warned=leave is reset_two_teachers)
