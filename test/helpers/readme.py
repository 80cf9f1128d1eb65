"""Reads the lesson from README.md, and runs its shell commands."""
import os, re, subprocess, sys, tempfile, textwrap
from pathlib import Path

from helpers.broker import PORT
from helpers.towns import TOP

README = (TOP / "README.md").read_text()

# Not every machine has `nc`, so this does what `nc -N` would.
NC = f"""#!{sys.executable}
import socket, sys
connection = socket.create_connection(("127.0.0.1", {PORT}))
connection.sendall(sys.stdin.buffer.read())
connection.shutdown(socket.SHUT_WR)
while piece := connection.recv(1 << 16):
    sys.stdout.buffer.write(piece)
"""


def block_with(text):
    """Returns the one indented block that has this text."""
    [block] = [block for block in re.findall(r"(?:^    .*\n)+", README, re.M) if text in block]
    return textwrap.dedent(block)


def run_shell(commands, folder, nc=NC, **variables):
    """Returns whether the commands succeeded, and what they showed."""
    with tempfile.TemporaryDirectory() as tools:
        Path(tools, "nc").write_text(nc)
        Path(tools, "nc").chmod(0o755)
        run = subprocess.run(["sh", "-c", commands], cwd=folder, text=True,
                             env={**os.environ, "PATH": f"{tools}:{os.environ['PATH']}", **variables},
                             stdout=subprocess.PIPE, stderr=subprocess.STDOUT)
        return run.returncode == 0, run.stdout


def save_table(code, files=None, nc=NC):
    """Runs the command that saves Ann's table, with her code, in a folder that has these files.

    Returns whether it succeeded, what it showed, and the folder's files afterward.
    """
    with tempfile.TemporaryDirectory() as folder:
        for name, text in (files or {}).items():
            Path(folder, name).write_text(text)
        is_saved, shown = run_shell(block_with("ann.csv"), folder, nc, CODE=code)
        return is_saved, shown, {path.name: path.read_text() for path in Path(folder).iterdir()}
