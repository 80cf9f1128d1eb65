"""Times a full round that a teacher publishes at some pace."""
import multiprocessing, os, random, selectors, time, zlib

from helpers.broker import TOKEN, connect, end_round, publish, running

rng = random.Random(1)
TOWN = [(f"n{rng.randrange(400)}", rng.choice(["low", "middle", "high"]), rng.randrange(200_000))
        for _ in range(100_000)]


def listen(connections, results):
    """Reads all that each student is sent in the round, and sends back a checksum for each."""
    selector = selectors.DefaultSelector()
    checksums, tails = [0] * len(connections), [b""] * len(connections)
    for i, connection in enumerate(connections):
        selector.register(connection, selectors.EVENT_READ, i)
    while selector.get_map():
        for key, _ in selector.select():
            piece, i = key.fileobj.recv(1 << 18), key.data
            checksums[i], tails[i] = zlib.crc32(piece, checksums[i]), (tails[i] + piece)[-20:]
            if not piece or tails[i].endswith(b"done round=1\n"):
                selector.unregister(key.fileobj)
    results.send(checksums)


def wall_time(_server):
    return time.monotonic()


def processor_time(server):
    """What the broker has used so far, on Linux."""
    with open(f"/proc/{server.pid}/stat") as stat:
        return sum(map(int, stat.read().split()[13:15])) / os.sysconf("SC_CLK_TCK")


def time_round(methods, lines_at_a_time, clock):
    """Each student has a method, or None if she only joins. The teacher reads the replies to some
    lines before she sends more. Returns the seconds that it took, and each student's checksum."""
    with running() as server:
        students = [connect(f"join s{i}", *([f"subscribe {method} seed={i}"] if method else []))
                    for i, method in enumerate(methods)]
        checksums, results = multiprocessing.Pipe()
        multiprocessing.get_context("fork").Process(
            target=listen, args=([connection for connection, _ in students], results), daemon=True
        ).start()

        teacher = connect(f"teach {TOKEN}")
        started = clock(server)
        for start in range(0, len(TOWN), lines_at_a_time):
            publish(teacher, TOWN[start:start + lines_at_a_time], first=start + 1)
        end_round(teacher, 1)
        assert checksums.poll(120), "a student never got her results"
        return clock(server) - started, checksums.recv()


def check_pace(methods, lines_at_a_time, clock):
    """Waiting takes at most twice as long as sending at once, plus the time with no students, and
    each student is sent the same lines."""
    alone, _ = time_round([], lines_at_a_time, clock)
    waiting, checksums = time_round(methods, lines_at_a_time, clock)
    at_once, expected = time_round(methods, len(TOWN), clock)
    mix = " / ".join(method or "unsubscribed" for method in dict.fromkeys(methods))
    print(f"{mix}, {lines_at_a_time} at a time: {waiting:.1f} s, against {at_once:.1f} s "
          f"at once and {alone:.1f} s with no students", flush=True)
    assert checksums == expected
    assert waiting <= 2 * at_once + alone
