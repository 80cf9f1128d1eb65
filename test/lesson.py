#!/usr/bin/env python3
"""README.md's lesson runs as it's shown, from the students' joining to Ann's saved table."""
import re, time

from helpers.broker import TOKEN, ask, close, connect, read_round, running
from helpers.readme import README, block_with, run_shell, save_table
from helpers.towns import TOP


def expect_shown(lines, text):
    """The lines are those of the block that has this text, where `...` stands for any others."""
    pattern = "".join(r"(?:.*\n)+" if line == "..." else re.escape(line) + "\n"
                      for line in block_with(text).splitlines())
    assert re.fullmatch(pattern, "\n".join(lines) + "\n"), lines


with running():
    students = [connect(*lines) for lines in re.findall(r"`(join .*)` \| `(subscribe .*)`", README)]
    has_succeeded, shown = run_shell(block_with("demo/town.sh"), TOP, TOKEN=TOKEN)
    assert has_succeeded, shown

    (sample, results), *classmates = [read_round(reader) for _, reader in students]
    expect_shown(sample + results, "done round=1")
    assert [own_results for _, own_results in classmates] == [results] * 2
    assert results[0].endswith(" true_average=62421.57")
    assert re.findall(r"estimate=(\S+)", "\n".join(results)) == ["54228.41", "65126.63", "53443.79"]

    ann = students[0]
    for command in "explain", "repeat systematic 10 times=1000", "sample":
        expect_shown(ask(ann, command), f"ok {command.split()[0]} round=1")

    table = ask(ann, "sample")[1:-1]
    close(ann)
    time.sleep(1)
    assert save_table(code="") == (True, "", {"ann.csv": "\n".join(table) + "\n"})
