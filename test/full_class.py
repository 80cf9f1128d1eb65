#!/usr/bin/env python3
"""Runs the largest round through the built broker: 100,000 households and 500 students, who are
on a roster with the longest names and codes.

The samples of some students are compared with a plain model that follows README.md, and every
student's estimate is worked out again, in exact fractions, from the lines that they were sent.
"""
import os, socket, time
from fractions import Fraction

from helpers.broker import TOKEN, ask, connect, end_round, expect_published, read_round, running, send
from helpers.model import decimal, fields, model_explain, model_sample
from helpers.towns import large_town, publish_lines

HOUSEHOLDS, STUDENTS = 100_000, 500
NAMES = [f"s{i}".ljust(32, "_") for i in range(STUDENTS)]
CODES = [os.urandom(32).hex() for _ in NAMES]


def run():
    town = large_town()
    modeled = ["random 99.99%", "systematic 10", "cluster 30%",
               "stratified low=0.07% middle=15% high=100%"]
    others = ["random 1%", "systematic 100", "cluster 0.5%", "stratified low=1% middle=1% high=2%"]
    methods = modeled + [others[i % 4] for i in range(STUDENTS - len(modeled))]
    seeds = [2**63 - 1 - i for i in range(STUDENTS)]
    students = [connect(f"join {NAMES[i]} {CODES[i]}", f"subscribe {methods[i]} seed={seeds[i]}")
                for i in range(STUDENTS)]

    # The teacher sends everything before she reads a reply, and no student reads until she's done.
    started = time.monotonic()
    _, replies = teacher = connect(f"teach {TOKEN}")
    send(teacher, publish_lines(town + town[:1]))
    expect_published(replies, HOUSEHOLDS)
    assert replies.readline().startswith("error round_full:")
    published = time.monotonic()
    send(teacher, ["status"])
    assert replies.readline() == (f"ok status round=1 households={HOUSEHOLDS} "
                                  f"connected={STUDENTS} subscribed={STUDENTS}\n")
    results = end_round(teacher, 1)
    print(f"publishing took {published - started:.1f} s, ending {time.monotonic() - published:.1f} s")

    truth = decimal(Fraction(sum(income for _, _, income in town), HOUSEHOLDS), 2)
    assert results[0] == f"results round=1 households={HOUSEHOLDS} true_average={truth}"
    entries = [line for line in results if line.startswith("  student ")]
    assert len(entries) == STUDENTS
    entries = {line.split()[1]: fields(line) for line in entries}

    # Everyone reads before anything is checked, since a student who stalls for long is dropped.
    received = [read_round(reader) for _, reader in students]
    for i, (sample, own_results) in enumerate(received):
        assert own_results == results
        if i < len(modeled):
            assert sample == model_sample(methods[i], seeds[i], town), methods[i]
        records = [(Fraction(f["weight"]), int(f["income"])) for f in map(fields, sample)]
        weights = sum(weight for weight, _ in records)
        total = sum(weight * income for weight, income in records)
        assert entries[NAMES[i]]["size"] == str(len(records))
        assert entries[NAMES[i]]["estimate"] == (decimal(total / weights, 2) if records else "none")

    # The whole class asks for the results again, all at once.
    for connection, _ in students:
        connection.sendall(b"results\nresults 1\n")
    for _, reader in students * 2:
        assert read_round(reader) == (["ok results round=1"], results)

    # They all have their samples explained at once. A blank line asks for nothing more.
    for connection, _ in students:
        connection.sendall(b"explain\n")
    for i, reply in enumerate([ask(student, "") for student in students]):
        assert reply[1].startswith(f"  student {NAMES[i]} ") and reply[1] in results
        if i < len(modeled):
            sample, _ = received[i]
            assert reply == model_explain(1, town, NAMES[i], methods[i], seeds[i], sample), methods[i]

    # As with `nc -N`, a client that closes its sending side gets all its replies, and is let go.
    send(teacher, ["publish elm low 7", "end"])
    teacher[0].shutdown(socket.SHUT_WR)
    assert replies.read() == ("ok published number=1\nok ended round=2\n"
                              "results round=2 households=1 true_average=7.00\ndone round=2\n")


with running("--max-rate", "100%", STUDENTS=",".join(map(":".join, zip(NAMES, CODES)))):
    run()
