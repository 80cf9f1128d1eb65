"""A full class that asks for large tables at once, with a limit on the broker's memory."""
import socket, time, zlib

from helpers.broker import (TOKEN, as_bytes, ask, connect, end_round, hold_round, publish,
                            read_from_all, running, subscribe_and_leave)
from helpers.model import model_sample, model_table

METHOD, STUDENTS = "systematic 2", 500
TOWN = [(f"{n % 400:032}", "middle", 10**9 - n) for n in range(100_000)]
SAMPLE = model_sample(METHOD, 1, TOWN)


def expect_tables(students, news):
    """Each gets the whole table in one piece, on either side of the news, and stays connected."""
    table = as_bytes(model_table(1, "s0", METHOD, 1, SAMPLE))
    checksums = read_from_all(students, len(table + news))
    assert set(checksums) <= {zlib.crc32(table + news), zlib.crc32(news + table)}
    for connection, reader in students:
        connection.sendall(b"status\n")
        assert reader.readline().startswith("ok status ")


def check_ended_round(memory):
    """They begin reading 15 seconds later, and meanwhile the teacher ends another full round."""
    with running(STET_MEMORY=memory):
        for i in range(STUDENTS):
            subscribe_and_leave(f"s{i}", f"{METHOD} seed=1")
        teacher = connect(f"teach {TOKEN}")
        hold_round(teacher, TOWN)
        publish(teacher, TOWN)

        students = [connect(f"join s{i}") for i in range(STUDENTS)]
        for connection, _ in students:
            connection.sendall(b"sample s0 round=1\n")
        time.sleep(8)
        results = as_bytes(end_round(teacher, 2))
        time.sleep(7)
        expect_tables(students, results)


def check_open_round(memory):
    """They begin reading once the round has ended."""
    with running(STET_MEMORY=memory):
        students = [connect(f"join s{i}", f"subscribe {METHOD} seed=1") for i in range(STUDENTS)]
        teacher = connect(f"teach {TOKEN}")
        publish(teacher, TOWN)
        lines = as_bytes(SAMPLE)
        assert set(read_from_all(students, len(lines))) == {zlib.crc32(lines)}

        for connection, _ in students:
            connection.sendall(b"sample s0\n")
        time.sleep(8)
        expect_tables(students, as_bytes(end_round(teacher, 1)))


def check_many_rounds(memory):
    """In each full round one more student asks, before or after its end, and then stops reading.

    She gets her whole table, though its round has long gone, or else one error line. Returns how
    many got the error.
    """
    rows, begun, refused = as_bytes(model_table(1, "", METHOD, 1, SAMPLE)[1:]).decode(), [], 0
    with running(STET_MEMORY=memory):
        teacher = connect(f"teach {TOKEN}")
        for round in range(1, 31):
            student = connection, reader = connect(f"join s{round}", f"subscribe {METHOD} seed=1")
            connection.setsockopt(socket.SOL_SOCKET, socket.SO_RCVBUF, 1 << 16)
            publish(teacher, TOWN)
            news = as_bytes(SAMPLE + (end_round(teacher, round) if round % 2 else []))
            assert reader.read(len(news)) == news.decode()

            connection.sendall(b"sample\n")
            if (reply := reader.readline()).startswith("error no_memory: "):
                refused += 1
                connection.sendall(b"status\n")
                assert reader.readline().startswith("ok status ")
            else:
                assert reply.startswith(f"ok sample round={round} "), reply
                begun.append(student)
            if round % 2 == 0:
                end_round(teacher, round)

        for _, reader in begun:
            assert reader.read(len(rows)) == rows

        # Now that they have finished, there's room again.
        assert ask(teacher, "sample s30")[1:] == rows.splitlines()
    return refused
