#!/usr/bin/env python3
"""The largest tables come in one piece, and hold up neither the class nor their askers' samples.

Work takes no time in Stet's scenes, so this needs the built broker.
"""
import random, socket, time

from helpers.broker import TOKEN, ask, connect, hold_round, read_round, running
from helpers.readme import save_table
from helpers.model import model_sample, model_table

SMALL_TOWN = ["elm low 10", "elm low 20", "oak middle 60", "oak high 110"]
HALF, NEARLY_ALL = "systematic 2", "random 99.99%"

rng = random.Random(1)
TOWN = [(f"{rng.randrange(400):032}", rng.choice(["low", "middle", "high"]),
         rng.randrange(10**9 + 1)) for _ in range(100_000)]
SAMPLES = {method: model_sample(method, 1, TOWN) for method in (HALF, NEARLY_ALL)}
ROWS = {method: model_table(1, "", method, 1, sample)[1:] for method, sample in SAMPLES.items()}


def table(student, method):
    size = len(SAMPLES[method])
    return [f"ok sample round=1 student={student} {method} seed=1 size={size}", *ROWS[method]]


def read_lines(reader, count):
    return [reader.readline().removesuffix("\n") for _ in range(count)]


def read_around(reader, reply, other_count):
    """Reads the reply, which has to come in one piece, and returns the other lines."""
    lines = read_lines(reader, len(reply) + other_count)
    at = lines.index(reply[0])
    assert lines[at:at + len(reply)] == reply
    return lines[:at] + lines[at + len(reply):]


def send_promptly(teacher, line):
    connection, reader = teacher
    started = time.monotonic()
    connection.sendall(f"{line}\n".encode())
    assert reader.readline().startswith("ok ")
    results = read_round(reader)[1] if line == "end" else None
    assert time.monotonic() - started < 2, line
    return results


def check_open_round(teacher, students):
    """They all ask at once, and the round ends before any of them has read her table."""
    teacher[0].sendall("".join(f"publish {n} {g} {i}\n" for n, g, i in TOWN).encode())
    read_lines(teacher[1], len(TOWN))
    for _, reader in students.values():
        assert read_lines(reader, 50_000) == SAMPLES[HALF]

    for connection, _ in students.values():
        connection.sendall(b"sample\n")
    time.sleep(0.05)
    send_promptly(teacher, "status")
    results = send_promptly(teacher, "end")
    for name, (_, reader) in students.items():
        assert read_around(reader, table(name, HALF), len(results)) == results


def check_next_round_goes_on(teacher, students):
    for connection, reader in students.values():
        connection.sendall(f"subscribe {HALF} seed=1\n".encode())
        assert reader.readline().startswith("ok subscribed round=2 ")
    for connection, _ in students.values():
        connection.sendall(b"sample round=1\n")
    for household in SMALL_TOWN:
        send_promptly(teacher, f"publish {household}")

    expected = ["household number=2 neighborhood=elm group=low income=20 weight=2",
                "household number=4 neighborhood=oak group=high income=110 weight=2",
                *send_promptly(teacher, "end")]
    for name, (_, reader) in students.items():
        assert read_around(reader, table(name, HALF), len(expected)) == expected


def check_saving_to_a_file():
    """The lesson's command, in which `nc -N` closes its sending side."""
    assert save_table(code="") == (True, "", {"ann.csv": "\n".join(ROWS[NEARLY_ALL][:-1]) + "\n"})


def start_reading(name):
    """Returns the reader of a table that has begun, and is too large for the system's buffers."""
    connection, reader = connect(f"join {name}")
    connection.setsockopt(socket.SOL_SOCKET, socket.SO_RCVBUF, 1 << 16)
    connection.sendall(b"sample ann round=1\n")
    assert reader.readline() == table("ann", NEARLY_ALL)[0] + "\n"
    return reader


def check_rounds_pass_by(teacher):
    """A slow reader gets all of her table, though its round goes and she falls too far behind."""
    reader = start_reading("slow")
    for _ in range(9):
        hold_round(teacher, TOWN[:1])
    assert ask(teacher, "sample ann round=1")[0].startswith("error no_results:")
    assert read_lines(reader, len(ROWS[NEARLY_ALL])) == ROWS[NEARLY_ALL]
    assert reader.read() == "bye you fell too far behind\n"


def subscribe_and_leave():
    for end in connect("join ann", f"subscribe {NEARLY_ALL} seed=1"):
        end.close()


with running("--max-rate", "100%"):
    subscribe_and_leave()
    teacher = connect(f"teach {TOKEN}")
    students = {f"s{i}": connect(f"join s{i}", f"subscribe {HALF} seed=1") for i in range(30)}
    check_open_round(teacher, students)
    check_next_round_goes_on(teacher, students)
    assert ask(teacher, "sample ann round=1") == table("ann", NEARLY_ALL)
    check_saving_to_a_file()
    check_rounds_pass_by(teacher)

# A shutdown cuts a stalled table short, but writes nothing else inside it.
with running("--max-rate", "100%"):
    subscribe_and_leave()
    hold_round(connect(f"teach {TOKEN}"), TOWN)
    reader = start_reading("stalled")
received = ""
try:
    while piece := reader.buffer.read1():
        received += piece.decode()
except ConnectionResetError:
    pass
assert "bye" not in received and "done" not in received
