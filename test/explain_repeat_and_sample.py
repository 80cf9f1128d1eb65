#!/usr/bin/env python3
"""`explain`, `repeat` and `sample` give the lesson's figures for the demo town, and agree with a
plain model on random towns."""
import random
from fractions import Fraction

from helpers.broker import TOKEN, ask, connect, hold_round, running, subscribe_and_leave
from helpers.model import decimal, estimate, model_explain, model_repeat, model_sample, model_table
from helpers.towns import demo_town

STRATIFIED = "stratified low=5% middle=5% high=25%"


def bands(reply):
    rows = [line.split() for line in reply if line.startswith("band ")]
    return {int(row[1].rstrip("%")): int(row[2]) for row in rows if row[2] != "0"}


def check_demo_town(teacher):
    subscribe_and_leave("ann", f"{STRATIFIED} seed=1")
    subscribe_and_leave("bob", "stratified low=3% middle=5% high=30% seed=1")
    hold_round(teacher, demo_town())

    assert ask(teacher, "explain ann") == """\
ok explain round=1 true_average=62421.57
  student ann stratified low=5% middle=5% high=25% seed=1 size=93 estimate=56831.62 error=-5589.95
group low town=367 sampled=24 town_share=36.70% weighted_share=42.11% town_average=23457.53 sample_average=22378.92
group middle town=427 sampled=24 town_share=42.70% weighted_share=42.11% town_average=59290.31 sample_average=63658.13
group high town=206 sampled=45 town_share=20.60% weighted_share=15.79% town_average=138328.61 sample_average=130501.47
neighborhoods town=20 sampled=20
why mix=-5739.01 within=+149.06 unweighted=85348.98
done explain""".splitlines()

    reply = ask(teacher, f"repeat {STRATIFIED}")
    assert reply[:4] == """\
ok repeat round=1 stratified low=5% middle=5% high=25% seed=1 times=100 true_average=62421.57
sizes lowest=69 mean=91.56 highest=111 empty=0
weighted mean=62590.02 bias=+168.45 standard_error=4666.59 p5=54570.96 p95=70143.95
unweighted mean=95970.51 bias=+33548.94 standard_error=6296.06 p5=84912.04 p95=106282.85""".splitlines()
    assert bands(reply) == dict(zip(range(-15, 21, 5), [5, 12, 25, 18, 23, 13, 1, 3]))

    reply = ask(teacher, "repeat systematic 10 times=1000")
    assert reply[2] == ("weighted mean=63789.44 bias=+1367.87 standard_error=27314.86 "
                        "p5=53013.06 p95=139177.45")
    assert bands(reply) == {-15: 701, -10: 183, 50: 116}

    # This is exactly the limit of 10,000,000 households in all.
    assert sum(bands(ask(teacher, "repeat systematic 10 times=10000")).values()) == 10_000

    # Bob was offline for the whole round.
    bob = connect("join bob")
    reply = ask(bob, "sample")
    assert reply[:4] + reply[-2:] == """\
ok sample round=1 student=bob stratified low=3% middle=5% high=30% seed=1 size=90
number,neighborhood,group,income,weight
10,mill,middle,54513,20
17,mill,low,23748,33.3333
999,manor,high,142978,3.3333
done sample""".splitlines()
    rows = [(n, g, int(i), Fraction(w)) for _, n, g, i, w in (row.split(",") for row in reply[2:-1])]
    assert len(rows) == 90 and decimal(estimate(rows), 2) == "56752.22"
    assert any(line.startswith("  student bob ") and " estimate=56752.22 " in line
               for line in ask(bob, "results"))


def check_random_town(teacher, number, rng):
    """Small incomes make for ties and halves, and large ones for long sums."""
    groups = rng.sample(["low", "middle", "high"], rng.randint(1, 3))
    richest = rng.choice([0, 1, 3, 100, 10**9])
    town = [(f"n{rng.randrange(6)}", rng.choice(groups), rng.randint(0, richest))
            for _ in range(rng.randint(1, 32))]

    def rate():
        return rng.choice(["0.01%", "5.12%", "15%", "30%", "50%", "99.99%"])

    methods = [f"random {rate()}", f"systematic {rng.randint(2, 9)}", f"cluster {rate()}",
               f"stratified low={rate()} middle={rate()} high={rate()}"]
    seed = rng.choice([0, rng.randrange(2**62)])
    for i, method in enumerate(methods):
        subscribe_and_leave(f"s{number}-{i}", f"{method} seed={seed}")
    hold_round(teacher, town)

    for i, method in enumerate(methods):
        student, times = f"s{number}-{i}", rng.randint(1, 45)
        sample = model_sample(method, seed, town)
        assert (ask(teacher, f"explain {student}")
                == model_explain(number, town, student, method, seed, sample)), (town, method, seed)
        assert (ask(teacher, f"sample {student}")
                == model_table(number, student, method, seed, sample)), (town, method, seed)
        assert (ask(teacher, f"repeat {method} times={times} seed={seed}")
                == model_repeat(number, town, method, seed, times)), (town, method, seed, times)


with running():
    check_demo_town(connect(f"teach {TOKEN}"))

with running("--max-rate", "100%"):
    teacher, rng = connect(f"teach {TOKEN}"), random.Random(1)
    for number in range(1, 151):
        check_random_town(teacher, number, rng)
