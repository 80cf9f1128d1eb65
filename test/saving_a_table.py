#!/usr/bin/env python3
"""The lesson's command saves the whole table of the round that it names, or else nothing."""
from helpers.broker import TOKEN, ask, connect, hold_round, publish, running, subscribe_and_leave
from helpers.model import model_sample, model_table
from helpers.readme import save_table
from helpers.towns import demo_town

CODE = "plum"
EARLIER = {"ann.csv": "last week's table\n"}
TOWN = demo_town()


def check_during_the_next_round():
    subscribe_and_leave("ann", "random 10% seed=1", CODE)
    teacher = connect(f"teach {TOKEN}")
    assert hold_round(teacher, TOWN)[-1] == "done round=1"
    subscribe_and_leave("ann", "random 10% seed=1", CODE)
    publish(teacher, TOWN[:100])
    assert ask(teacher, "results")[-1] == "done round=1"

    sample = model_sample("random 10%", 1, TOWN)
    table = model_table(1, "ann", "random 10%", 1, sample)[1:-1]
    assert (len(table), table[1], table[-1]) == (114, "1,mill,low,10950,10", "979,manor,middle,76836,10")
    assert save_table(CODE, EARLIER) == (True, "", {"ann.csv": "\n".join(table) + "\n"})

    is_saved, shown, files = save_table("pear", EARLIER)
    assert not is_saved and "bad_code" in shown and files == EARLIER


def check_every_ending():
    """Wherever a reply stops, and whatever is around the table, it's saved only if it's whole."""
    news = "household number=2 neighborhood=ash group=low income=7 weight=2\n"
    rows = "number,neighborhood,group,income,weight\n2,error,low,20,2\n4,done,high,110,2\n"
    whole = (f"ok joined name=ann\n{news}results round=2 households=2 true_average=6.00\n"
             f"done round=2\nok sample round=1 student=ann systematic 2 seed=1 size=2\n{rows}done sample")

    def save(reply, files):
        return save_table(CODE, files, nc=f"#!/bin/sh\ncat > /dev/null\nprintf %s '{reply}'\n")

    for before in {}, EARLIER:
        for size in range(len(whole)):
            is_saved, shown, files = save(whole[:size], before)
            assert not is_saved and shown and files == before, whole[:size]

        for reason in "error no_results: ask about another\n", "bye the broker is shutting down\n":
            is_saved, shown, files = save(f"ok joined name=ann\n{news}{reason}", before)
            assert not is_saved and reason in shown and files == before, reason

        for size in range(len(news) + 2):
            assert save(whole + f"\n{news}"[:size], before) == (True, "", {"ann.csv": rows})


check_every_ending()
with running(STUDENTS=f"ann:{CODE}"):
    check_during_the_next_round()
