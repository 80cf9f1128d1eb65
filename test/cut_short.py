#!/usr/bin/env python3
"""A teacher whose town was cut short is warned. The system decides what's a reset and what's an
orderly close, so this needs the built broker."""
import subprocess, time
from pathlib import Path

from broker import PORT, TOKEN, ask, connect, running
from lesson import demo_town
from model import fields

TOWN = demo_town()


def check_replies_left_unread(round):
    Path("town.txt").write_text("".join(TOWN))
    subprocess.run(["bash", "-c", f'{{ echo "teach {TOKEN}"; cat town.txt; }} > /dev/tcp/127.0.0.1/{PORT}'])
    time.sleep(1)

    connection, reader = teacher = connect(f"teach {TOKEN}")
    connection.sendall(b"status\n")
    count = int(fields(reader.readline())["households"])
    reply = ask(teacher, "end")
    if reply[0].startswith("error cut_short: "):
        assert reply[0].endswith(f" {count}")
        reply = ask(teacher, "".join(TOWN[count:]) + "end")[-3:]
    assert reply == [f"ok ended round={round}",
                     f"results round={round} households=1000 true_average=62421.57",
                     f"done round={round}"], reply


with running():
    check_replies_left_unread(1)
