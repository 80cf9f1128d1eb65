"""Starts the built broker and connects to it, for the scripts in test/ and slow/."""
import contextlib, os, socket, subprocess

TOKEN = os.urandom(16).hex()
PORT = int(os.environ["PORT"])


@contextlib.contextmanager
def running(*options, under=(), **settings):
    """Runs the broker for the length of a `with` block, and checks that it then stops cleanly.

    `under` is a command that starts it, such as one that sets a limit. `settings` are more
    environment variables.
    """
    command = [*under, os.environ["PROGRAM"], "--listen", f"127.0.0.1:{PORT}", *options]
    server = subprocess.Popen(command,
                              env={**os.environ, "TEACHERS": f"teacher:{TOKEN}", **settings},
                              stdout=subprocess.PIPE)
    try:
        assert server.stdout.readline().startswith(b"listening on ")
        yield server
        server.terminate()
        assert server.wait(10) == 0
    finally:
        server.kill()


def connect(*lines, source="127.0.0.1"):
    """Sends each line, which has to be accepted, and returns the connection and its reader."""
    connection = socket.create_connection(("127.0.0.1", PORT), 120, (source, 0))
    reader = connection.makefile()
    for line in lines:
        connection.sendall(f"{line}\n".encode())
        reply = reader.readline()
        assert reply.startswith("ok "), reply
    return connection, reader


def read_round(reader):
    """Returns the lines before the results, and the results."""
    before, results = [], []
    for line in reader:
        (results if results or line.startswith("results ") else before).append(line.rstrip("\n"))
        if line.startswith("done "):
            return before, results
    raise EOFError("the connection ended before the results")


def ask(client, line):
    """Sends a command whose reply ends with a `done` line, and returns the reply's lines."""
    connection, reader = client
    connection.sendall(f"{line}\n".encode())
    lines = []
    while not lines or not lines[-1].startswith(("done ", "error ")):
        lines.append(reader.readline().removesuffix("\n"))
        assert lines[-1], "the connection ended before the reply did"
    return lines


def hold_round(teacher, town):
    """Publishes each (neighborhood, group, income), and ends the round."""
    connection, reader = teacher
    connection.sendall("".join(f"publish {n} {g} {i}\n" for n, g, i in town).encode() + b"end\n")
    read_round(reader)
