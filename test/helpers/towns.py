"""The towns that several scripts publish. A town is a list of (neighborhood, group, income)."""
import random, subprocess
from pathlib import Path

TOP = Path(__file__).resolve().parents[2]

SMALL_TOWN = [("elm", "low", 10), ("elm", "low", 20), ("oak", "middle", 60), ("oak", "high", 110)]

# What `systematic 2 seed=1` is sent of it.
SMALL_SAMPLE = ["household number=2 neighborhood=elm group=low income=20 weight=2",
                "household number=4 neighborhood=oak group=high income=110 weight=2"]


def demo_town():
    lines = subprocess.check_output([TOP / "demo" / "town.sh"], text=True).splitlines()
    return [(n, g, int(i)) for _, n, g, i in map(str.split, lines)]


def large_town():
    """As many households as a round takes, with the longest names and any income."""
    rng = random.Random(1)
    return [(f"{rng.randrange(400):032}", rng.choice(["low", "middle", "high"]),
             rng.randrange(10**9 + 1)) for _ in range(100_000)]


def publish_lines(town):
    return [f"publish {neighborhood} {group} {income}" for neighborhood, group, income in town]
