"""A slow, plain model of the broker, in exact fractions. It shares no code with it.

A town is a list of (neighborhood, group, income).
"""
import decimal as exact, math
from fractions import Fraction

MASK = 2**64 - 1


def siphash13(data):
    """SipHash-1-3 with a key of zeros."""
    v = [0x736F6D6570736575, 0x646F72616E646F6D, 0x6C7967656E657261, 0x7465646279746573]

    def mix():
        for a, b, bits, turn in (0, 1, 13, 32), (2, 3, 16, 0), (0, 3, 21, 0), (2, 1, 17, 32):
            v[a] = (v[a] + v[b]) & MASK
            v[b] = (v[b] << bits | v[b] >> 64 - bits) & MASK ^ v[a]
            v[a] = (v[a] << turn | v[a] >> 64 - turn) & MASK

    data += bytes(7 - len(data) % 8) + bytes([len(data)])
    for at in range(0, len(data), 8):
        word = int.from_bytes(data[at:at + 8], "little")
        v[3] ^= word
        mix()
        v[0] ^= word
    v[2] ^= 0xFF
    mix(), mix(), mix()
    return v[0] ^ v[1] ^ v[2] ^ v[3]


def decimal(value, places):
    units = int(value * 10**places + Fraction(1, 2))
    return f"{units // 10**places}.{units % 10**places:0{places}}"


def model_sample(method, seed, town):
    def draw(subject):
        return siphash13(seed.to_bytes(8, "little") + subject)

    kind, *rates = method.split()
    chances = [Fraction(rate.split("=")[-1].rstrip("%")) / 100 for rate in rates] * 3
    lines = []
    for number, (neighborhood, group, income) in enumerate(town, 1):
        if kind == "systematic":
            step = int(rates[0])
            chance, is_picked = Fraction(1, step), (number - 1) % step == draw(b"") % step
        else:
            chance = chances[["low", "middle", "high"].index(group)]
            subject = neighborhood.encode() if kind == "cluster" else number.to_bytes(8, "little")
            is_picked = draw(subject) % 10_000 < chance * 10_000
        if is_picked:
            weight = decimal(1 / chance, 4).rstrip("0").rstrip(".")
            lines.append(f"household number={number} neighborhood={neighborhood} group={group} "
                         f"income={income} weight={weight}")
    return lines


def fields(line):
    return dict(word.split("=") for word in line.split() if "=" in word)


def model_table(number, student, method, seed, sample_lines):
    return [f"ok sample round={number} student={student} {method} seed={seed} "
            f"size={len(sample_lines)}",
            "number,neighborhood,group,income,weight",
            *(",".join(fields(line).values()) for line in sample_lines),
            "done sample"]


def rounded(value):
    return Fraction(decimal(value, 2))


def signed(amount):
    return ("+" if amount > 0 else "-" if amount < 0 else "") + decimal(abs(amount), 2)


def ratio(total, count, unit=""):
    return decimal(Fraction(total) / count, 2) + unit if count else "none"


def average(amounts):
    return rounded(Fraction(sum(amounts)) / len(amounts))


def read_sample(lines):
    """Reads the lines of a sample as (neighborhood, group, income, weight)."""
    return [(f["neighborhood"], f["group"], int(f["income"]), Fraction(f["weight"]))
            for f in map(fields, lines)]


def estimate(sample):
    return rounded(sum(w * income for _, _, income, w in sample) / sum(w for *_, w in sample))


def model_explain(number, town, student, method, seed, sample_lines):
    truth, sample = average([income for *_, income in town]), read_sample(sample_lines)
    error = estimate(sample) - truth if sample else None
    lines = [f"ok explain round={number} true_average={decimal(truth, 2)}",
             f"  student {student} {method} seed={seed} size={len(sample)} estimate="
             + (f"{decimal(estimate(sample), 2)} error={signed(error)}" if sample else "none")]
    printed = {}
    for group in "low", "middle", "high":
        everyone = [income for _, g, income in town if g == group]
        drawn = [income for _, g, income, _ in sample if g == group]
        weight = sum(w for _, g, _, w in sample if g == group)
        printed[group] = ratio(sum(everyone), len(everyone))
        lines.append(f"group {group} town={len(everyone)} sampled={len(drawn)} "
                     f"town_share={ratio(100 * len(everyone), len(town), '%')} "
                     f"weighted_share={ratio(100 * weight, sum(w for *_, w in sample), '%')} "
                     f"town_average={printed[group]} sample_average={ratio(sum(drawn), len(drawn))}")
    lines.append(f"neighborhoods town={len({h[0] for h in town})} "
                 f"sampled={len({h[0] for h in sample})}")
    if sample:
        mix = estimate([(n, g, Fraction(printed[g]), w) for n, g, _, w in sample]) - truth
        lines.append(f"why mix={signed(mix)} within={signed(error - mix)} "
                     f"unweighted={ratio(sum(h[2] for h in sample), len(sample))}")
    return lines + ["done explain"]


def spread(label, values, truth):
    n = len(values)
    exact_mean = sum(values) / n
    variance = sum((value - exact_mean)**2 for value in values) / n
    with exact.localcontext() as context:
        context.prec = 80
        root = Fraction((exact.Decimal(variance.numerator) / variance.denominator).sqrt())
    p5, p95 = (sorted(values)[math.ceil(Fraction(p, 100) * n) - 1] for p in (5, 95))
    return (f"{label} mean={decimal(exact_mean, 2)} bias={signed(rounded(exact_mean) - truth)} "
            f"standard_error={decimal(root, 2)} p5={decimal(p5, 2)} p95={decimal(p95, 2)}")


def model_repeat(number, town, method, seed, times):
    truth = average([income for *_, income in town])
    samples = [read_sample(model_sample(method, seed + i, town)) for i in range(times)]
    sizes = [len(sample) for sample in samples]
    lines = [f"ok repeat round={number} {method} seed={seed} times={times} "
             f"true_average={decimal(truth, 2)}",
             f"sizes lowest={min(sizes)} mean={ratio(sum(sizes), times)} highest={max(sizes)} "
             f"empty={sizes.count(0)}"]
    estimates = [estimate(sample) for sample in samples if sample]
    if estimates:
        lines.append(spread("weighted", estimates, truth))
        lines.append(spread("unweighted", [average([h[2] for h in s]) for s in samples if s], truth))
    if estimates and truth:
        bands = range(-50, 51, 5)
        nearest = [min(bands, key=lambda band: (abs(100 * (e - truth) / truth - band), -abs(band)))
                   for e in estimates]
        for band in bands:
            count = nearest.count(band)
            bar = "#" * math.ceil(Fraction(count, len(estimates)) / Fraction(2, 100))
            lines.append(f"band {f'{band:+}' if band else '0':>3}% {count:5} {bar}".rstrip())
    return lines + ["done repeat"]
