#!/usr/bin/env python3
"""Runs the largest round through the built broker: 100,000 households and 500 students, who are
on a roster with the longest names and codes.

The samples of some students are compared with a plain model that follows README.md, and every
student's estimate is worked out again, in exact fractions, from the lines that they were sent.
"""
import os, random, socket, time
from fractions import Fraction

from broker import TOKEN, connect, read_round, running

HOUSEHOLDS, STUDENTS = 100_000, 500
NAMES = [f"s{i}".ljust(32, "_") for i in range(STUDENTS)]
CODES = [os.urandom(32).hex() for _ in NAMES]
MASK = 2**64 - 1


def siphash13(data):
    """SipHash-1-3 with a key of zeros."""
    v = [0x736F6D6570736575, 0x646F72616E646F6D, 0x6C7967656E657261, 0x7465646279746573]

    def mix():
        for a, b, bits, turn in (0, 1, 13, 32), (2, 3, 16, 0), (0, 3, 21, 0), (2, 1, 17, 32):
            v[a] = (v[a] + v[b]) & MASK
            v[b] = (v[b] << bits | v[b] >> 64 - bits) & MASK ^ v[a]
            v[a] = (v[a] << turn | v[a] >> 64 - turn) & MASK

    data += bytes(7 - len(data) % 8) + bytes([len(data)])
    for at in range(0, len(data), 8):
        word = int.from_bytes(data[at:at + 8], "little")
        v[3] ^= word
        mix()
        v[0] ^= word
    v[2] ^= 0xFF
    mix(), mix(), mix()
    return v[0] ^ v[1] ^ v[2] ^ v[3]


def decimal(value, places):
    units = int(value * 10**places + Fraction(1, 2))
    return f"{units // 10**places}.{units % 10**places:0{places}}"


def model_sample(method, seed, town):
    def draw(subject):
        return siphash13(seed.to_bytes(8, "little") + subject)

    kind, *rates = method.split()
    chances = [Fraction(rate.split("=")[-1].rstrip("%")) / 100 for rate in rates] * 3
    lines = []
    for number, (neighborhood, group, income) in enumerate(town, 1):
        if kind == "systematic":
            step = int(rates[0])
            chance, is_picked = Fraction(1, step), (number - 1) % step == draw(b"") % step
        else:
            chance = chances[["low", "middle", "high"].index(group)]
            subject = neighborhood.encode() if kind == "cluster" else number.to_bytes(8, "little")
            is_picked = draw(subject) % 10_000 < chance * 10_000
        if is_picked:
            weight = decimal(1 / chance, 4).rstrip("0").rstrip(".")
            lines.append(f"household number={number} neighborhood={neighborhood} group={group} "
                         f"income={income} weight={weight}")
    return lines


def fields(line):
    return dict(word.split("=") for word in line.split() if "=" in word)


def run():
    rng = random.Random(1)
    town = [(f"{rng.randrange(400):032}", rng.choice(["low", "middle", "high"]),
             rng.randrange(10**9 + 1)) for _ in range(HOUSEHOLDS)]
    modeled = ["random 99.99%", "systematic 10", "cluster 30%",
               "stratified low=0.07% middle=15% high=100%"]
    others = ["random 1%", "systematic 100", "cluster 0.5%", "stratified low=1% middle=1% high=2%"]
    methods = modeled + [others[i % 4] for i in range(STUDENTS - len(modeled))]
    seeds = [2**63 - 1 - i for i in range(STUDENTS)]
    students = [connect(f"join {NAMES[i]} {CODES[i]}", f"subscribe {methods[i]} seed={seeds[i]}")
                for i in range(STUDENTS)]

    # The teacher sends everything before she reads a reply, and no student reads until she's done.
    started = time.monotonic()
    teacher, replies = connect(f"teach {TOKEN}")
    teacher.sendall("".join(f"publish {n} {g} {i}\n" for n, g, i in town + town[:1]).encode())
    for number in range(1, HOUSEHOLDS + 1):
        assert replies.readline() == f"ok published number={number}\n"
    assert replies.readline().startswith("error round_full:")
    published = time.monotonic()
    teacher.sendall(b"status\n")
    assert replies.readline() == (f"ok status round=1 households={HOUSEHOLDS} "
                                  f"connected={STUDENTS} subscribed={STUDENTS}\n")
    teacher.sendall(b"end\n")
    before, results = read_round(replies)
    print(f"publishing took {published - started:.1f} s, ending {time.monotonic() - published:.1f} s")

    assert before == ["ok ended round=1"]
    truth = decimal(Fraction(sum(income for _, _, income in town), HOUSEHOLDS), 2)
    assert results[0] == f"results round=1 households={HOUSEHOLDS} true_average={truth}"
    entries = [line for line in results if line.startswith("  student ")]
    assert len(entries) == STUDENTS
    entries = {line.split()[1]: fields(line) for line in entries}

    # Everyone reads before anything is checked, since a student who stalls for long is dropped.
    received = [read_round(reader) for _, reader in students]
    for i, (sample, own_results) in enumerate(received):
        assert own_results == results
        if i < len(modeled):
            assert sample == model_sample(methods[i], seeds[i], town), methods[i]
        records = [(Fraction(f["weight"]), int(f["income"])) for f in map(fields, sample)]
        weights = sum(weight for weight, _ in records)
        total = sum(weight * income for weight, income in records)
        assert entries[NAMES[i]]["size"] == str(len(records))
        assert entries[NAMES[i]]["estimate"] == (decimal(total / weights, 2) if records else "none")

    # The whole class asks for the results again, all at once.
    for connection, _ in students:
        connection.sendall(b"results\nresults 1\n")
    for _, reader in students * 2:
        assert read_round(reader) == (["ok results round=1"], results)

    # As with `nc -N`, a client that closes its sending side gets all its replies, and is let go.
    teacher.sendall(b"publish elm low 7\nend\n")
    teacher.shutdown(socket.SHUT_WR)
    assert replies.read() == ("ok published number=1\nok ended round=2\n"
                              "results round=2 households=1 true_average=7.00\ndone round=2\n")


with running("--max-rate", "100%", STUDENTS=",".join(map(":".join, zip(NAMES, CODES)))):
    run()
