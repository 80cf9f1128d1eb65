"""Runs the lesson's command for saving a table, straight from README.md."""
import os, re, subprocess, sys, tempfile, textwrap
from pathlib import Path

from helpers.broker import PORT
from helpers.towns import TOP

[SAVE_COMMAND] = [textwrap.dedent(block)
                  for block in re.findall(r"(?:^    .*\n)+", (TOP / "README.md").read_text(), re.M)
                  if "ann.csv" in block]

# Not every machine has `nc`, so this does what `nc -N` would.
NC = f"""#!{sys.executable}
import socket, sys
connection = socket.create_connection(("127.0.0.1", {PORT}))
connection.sendall(sys.stdin.buffer.read())
connection.shutdown(socket.SHUT_WR)
while piece := connection.recv(1 << 16):
    sys.stdout.buffer.write(piece)
"""


def save_table(code, files=None, nc=NC):
    """Runs the command as README.md has it, with Ann's code, in a folder that has these files.

    Returns whether it succeeded, what it showed, and the folder's files afterward.
    """
    with tempfile.TemporaryDirectory() as tools, tempfile.TemporaryDirectory() as folder:
        Path(tools, "nc").write_text(nc)
        Path(tools, "nc").chmod(0o755)
        for name, text in (files or {}).items():
            Path(folder, name).write_text(text)
        run = subprocess.run(["sh", "-c", SAVE_COMMAND.replace("CODE", code)], cwd=folder, text=True,
                             env={**os.environ, "PATH": f"{tools}:{os.environ['PATH']}"},
                             stdout=subprocess.PIPE, stderr=subprocess.STDOUT)
        after = {path.name: path.read_text() for path in Path(folder).iterdir()}
        return run.returncode == 0, run.stdout, after
