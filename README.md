# Classroom Sampling Broker

A TCP broker that shows a statistics class why their samples disagree. The teacher publishes one made-up population. Each student subscribes with a sampling method, and is sent the households that it selects, with their weights. When the teacher ends the round, everyone gets the true average income and the class's estimates, grouped by method.

## A lesson
Build it with `stet build`, and start it with a secret token for the teacher. For students on other machines, listen on `0.0.0.0:7000`.

    TOKEN=$(openssl rand -hex 16)
    TEACHERS=rivera:$TOKEN tmp/main --listen 127.0.0.1:7000 &

Each student connects with `nc 127.0.0.1 7000`, types two lines, and stays connected:

    join ann
    subscribe random 10% seed=1

The teacher publishes a town of 1,000 households, and ends the round when she's ready:

    { echo "teach $TOKEN"; demo/town.sh; } | nc -N 127.0.0.1 7000
    printf 'teach %s\nend\n' "$TOKEN" | nc -N 127.0.0.1 7000

Ann sees her sample arrive, and then the results. Here two classmates chose other methods:

    household number=1 neighborhood=mill group=low income=10950 weight=10
    household number=3 neighborhood=mill group=low income=19729 weight=10
    ...
    results round=1 households=1000 true_average=62421.57
    method random students=1 mean=54228.41 lowest=54228.41 highest=54228.41 typical_error=8193.16
      student ann random 10% seed=1 size=113 estimate=54228.41 error=-8193.16
    method cluster students=2 mean=59285.21 lowest=53443.79 highest=65126.63 typical_error=5841.42
      student eve cluster 20% seed=5 size=200 estimate=65126.63 error=+2705.06
      student fay cluster 20% seed=6 size=200 estimate=53443.79 error=-8977.78
    done round=1

An estimate is Σ(weight × income) / Σ weight over the lines that the student was sent. `typical_error` is the average distance of a method's estimates from the true average. An empty sample has `estimate=none`, and is left out of its method's figures.

## The protocol
Each command is a line, and gets one line back: `ok …` or `error CODE: advice`. `bye …` says why the broker is closing the connection.

| Who | Line | What it does |
|-|-|-|
| student | `join NAME` | Signs in, as the first line |
| student | `subscribe random 10%` | Takes each household by chance |
| student | `subscribe systematic 10` | Takes every tenth household, from a random start |
| student | `subscribe cluster 25%` | Takes each whole neighborhood by chance |
| student | `subscribe stratified low=5% middle=10% high=50%` | Takes each household by its income group's chance |
| teacher | `teach TOKEN` | Signs in, as the first line |
| teacher | `publish NEIGHBORHOOD GROUP INCOME` | Adds a household. The group is `low`, `middle` or `high` |
| teacher | `end` | Sends the results, and opens the next round |
| anyone | `status` | Counts the round's households and students |

End a subscription with `seed=N` to choose its seed. Otherwise the broker picks one, and tells you. A subscription lasts for one round, and a student who subscribes late gets the whole sample all the same.

A draw is the SipHash-1-3, with a key of zeros, of the seed and then the household's number (eight little-endian bytes each). A household is taken if that, modulo 10,000, is below its rate in hundredths of a percent. A cluster sample hashes the neighborhood's name in place of the number. A systematic sample skips as many households at first as the hash of the seed alone, modulo the step.

A round takes up to 100,000 households and 500 subscribers. At that size, publishing takes 3 to 15 seconds, and `end` pauses the broker for one or two. Nothing is saved across a restart, and nothing is encrypted, including the teacher's token.

## What's proved, and what's tested
Proved, for every input:
- A sample has each household that its subscription selects, once, in order and unchanged, and no others.
- A cluster sample never splits a neighborhood, and the households of a systematic sample are exactly a step apart.
- A sample is worked out from its subscription and the households alone. Another student's joining, leaving or subscribing changes neither.
- The true average is worked out only in ending a round. A student's command can't end one or publish, and a client that's reading the open round is handed no results.
- A subscription that's sure to take every household is refused, and so is a change to one whose sample has begun.
- A weight is one over the method's chance, to the nearest 0.0001. The true average and each estimate are right to the nearest cent, for the households and the sample that they're given.
- Grouping the estimates leaves nobody out, and puts nobody under another method.

Only tested:
- That households are picked as often as the rates say.
- Parsing, the wording of each line, signing in, the limits, and each method's summary figures.
- Delivery: that the right households reach the sampler, and the right records and results reach each connection, even one that's late, slow, reconnected or racing with `end`.
- The largest class. test/full_class.py runs it through the built program, compares four samples with a model in Python, and works out all 500 estimates again from what was sent.
