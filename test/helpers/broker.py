"""Starts the built broker and talks to it. A client is a connection and its reader."""
import contextlib, os, selectors, socket, subprocess, time, zlib

from helpers.towns import publish_lines

TOKEN = os.urandom(16).hex()
PORT = int(os.environ["PORT"])


@contextlib.contextmanager
def running(*options, under=(), **settings):
    """Runs the broker for the length of a `with` block, and checks that it then stops cleanly.

    `under` is a command that starts it, such as one that sets a limit. `settings` are more
    environment variables.
    """
    command = [*under, os.environ["PROGRAM"], "--listen", f"127.0.0.1:{PORT}", *options]
    server = subprocess.Popen(command,
                              env={**os.environ, "TEACHERS": f"teacher:{TOKEN}", **settings},
                              stdout=subprocess.PIPE)
    try:
        assert server.stdout.readline().startswith(b"listening on ")
        yield server
        server.terminate()
        assert server.wait(10) == 0
    finally:
        server.kill()


def connect(*lines, source="127.0.0.1"):
    """Sends each line, which has to be accepted, and returns the connection and its reader."""
    connection = socket.create_connection(("127.0.0.1", PORT), 120, (source, 0))
    reader = connection.makefile()
    for line in lines:
        connection.sendall(f"{line}\n".encode())
        reply = reader.readline()
        assert reply.startswith("ok "), reply
    return connection, reader


def close(client):
    for half in client:
        half.close()


def subscribe_and_leave(student, subscription, code=""):
    close(connect(f"join {student} {code}".strip(), f"subscribe {subscription}"))


def as_bytes(lines):
    return "".join(f"{line}\n" for line in lines).encode()


def send(client, lines):
    """Sends the lines in one write, and reads nothing."""
    client[0].sendall(as_bytes(lines))


def read_lines(reader, count):
    return [reader.readline().removesuffix("\n") for _ in range(count)]


def read_around(reader, reply, other_count):
    """Reads the reply, which has to come in one piece, and returns the lines before and after it."""
    lines = read_lines(reader, len(reply) + other_count)
    at = lines.index(reply[0])
    assert lines[at:at + len(reply)] == reply
    return lines[:at], lines[at + len(reply):]


def read_from_all(students, size):
    """Everyone reads that many bytes at once. Returns a checksum for each."""
    selector = selectors.DefaultSelector()
    checksums, left = [0] * len(students), [size] * len(students)
    for i, (connection, _) in enumerate(students):
        selector.register(connection, selectors.EVENT_READ, i)
    while selector.get_map():
        ready = selector.select(120)
        assert ready, "a student was left waiting"
        for key, _ in ready:
            i = key.data
            piece = key.fileobj.recv(min(left[i], 1 << 18))
            assert piece, "a student's connection ended"
            checksums[i], left[i] = zlib.crc32(piece, checksums[i]), left[i] - len(piece)
            if not left[i]:
                selector.unregister(key.fileobj)
    return checksums


def read_round(reader):
    """Returns the lines before the results, and the results."""
    before, results = [], []
    for line in reader:
        (results if results or line.startswith("results ") else before).append(line.rstrip("\n"))
        if line.startswith("done "):
            return before, results
    raise EOFError("the connection ended before the results")


def ask(client, line):
    """Sends a command whose reply ends with a `done` line, and returns the reply's lines."""
    connection, reader = client
    connection.sendall(f"{line}\n".encode())
    lines = []
    while not lines or not lines[-1].startswith(("done ", "error ")):
        lines.append(reader.readline().removesuffix("\n"))
        assert lines[-1], "the connection ended before the reply did"
    return lines


def send_promptly(teacher, line, seconds):
    """The line has to be accepted within that time. Returns the results, if it's `end`."""
    _, reader = teacher
    started = time.monotonic()
    send(teacher, [line])
    assert reader.readline().startswith("ok ")
    results = read_round(reader)[1] if line == "end" else None
    assert time.monotonic() - started < seconds, line
    return results


def expect_published(reader, count, first=1):
    for number in range(first, first + count):
        assert reader.readline() == f"ok published number={number}\n"


def publish(teacher, town, first=1):
    """Sends the whole town, and only then reads the replies. Its numbers begin at `first`."""
    send(teacher, publish_lines(town))
    expect_published(teacher[1], len(town), first)


def end_round(teacher, number):
    """Returns the results."""
    send(teacher, ["end"])
    before, results = read_round(teacher[1])
    assert before == [f"ok ended round={number}"]
    return results


def hold_round(teacher, town):
    """Sends the town and `end` in one write. Returns the results."""
    send(teacher, publish_lines(town) + ["end"])
    return read_round(teacher[1])[1]
