# Classroom Sampling Broker

This is a TCP server that shows a statistics class why their samples disagree. The teacher publishes one made-up population. Each student subscribes with a sampling method, and is sent the households that it selects, with their weights. When the teacher ends the round, everyone gets the true average income and the class's estimates, grouped by method.

## A lesson
Build the broker with `stet build`, and start it with a secret token for the teacher. For students on other machines, listen on `0.0.0.0:7000`.

    TOKEN=$(openssl rand -hex 16)
    TEACHERS=rivera:$TOKEN tmp/main --listen 127.0.0.1:7000 &

Each student connects with `nc 127.0.0.1 7000`, types two lines, and stays connected. This class has three.

| Student | First line | Second line |
|-|-|-|
| Ann | `join ann` | `subscribe random 10% seed=1` |
| Eve | `join eve` | `subscribe cluster 20% seed=5` |
| Fay | `join fay` | `subscribe cluster 20% seed=6` |

In the shell that has her token, the teacher publishes a town of 1,000 households, and ends the round when she's ready:

    { echo "teach $TOKEN"; demo/town.sh; } | nc -N 127.0.0.1 7000
    printf 'teach %s\nend\n' "$TOKEN" | nc -N 127.0.0.1 7000

Ann sees her sample arrive, and then the results. Eve and Fay see their own samples, and the same results.

    household number=1 neighborhood=mill group=low income=10950 weight=10
    household number=3 neighborhood=mill group=low income=19729 weight=10
    ...
    results round=1 households=1000 true_average=62421.57
    method random students=1 mean=54228.41 lowest=54228.41 highest=54228.41 typical_error=8193.16
      student ann random 10% seed=1 size=113 estimate=54228.41 error=-8193.16
    method cluster students=2 mean=59285.21 lowest=53443.79 highest=65126.63 typical_error=5841.42
      student eve cluster 20% seed=5 size=200 estimate=65126.63 error=+2705.06
      student fay cluster 20% seed=6 size=200 estimate=53443.79 error=-8977.78
    done round=1

An estimate is Σ(weight × income) / Σ weight over the lines that the student was sent. `typical_error` is the average distance of a method's estimates from the true average. An empty sample has `estimate=none`, and is left out of its method's figures.

**A teacher has to read her replies,** as `nc -N` does. Hanging up with some unread resets the connection, and the rest of the town is lost. If a teacher's connection breaks while the open round has households, the next `end` gets `error cut_short` with their count, and the round stays open. She can then publish the rest, or just send `end` again.

### Why did my sample miss?
Once the round has ended, Ann types `explain`, and anyone else can type `explain ann`:

    ok explain round=1 true_average=62421.57
      student ann random 10% seed=1 size=113 estimate=54228.41 error=-8193.16
    group low town=367 sampled=45 town_share=36.70% weighted_share=39.82% town_average=23457.53 sample_average=23081.73
    group middle town=427 sampled=50 town_share=42.70% weighted_share=44.25% town_average=59290.31 sample_average=60983.38
    group high town=206 sampled=18 town_share=20.60% weighted_share=15.93% town_average=138328.61 sample_average=113331.28
    neighborhoods town=20 sampled=20
    why mix=-4810.78 within=-3382.38 unweighted=54228.41
    done explain

The `why` line splits her error in two, and the `group` lines show where each part came from.
- **`mix` is from drawing too many or too few of a group.** Compare `town_share` with `weighted_share`, which is the group's part of the sample's total weight. Rich households are 20.60% of the town, but only 15.93% of her sample. Had each of her households earned just its group's `town_average`, she'd still be 4,810.78 low.
- **`within` is the rest, from who was drawn in each group.** Compare `town_average` with `sample_average`. Her rich households were poorer than most rich ones.
- **`unweighted` is the sample's plain average.** It's the same as her estimate, since her weights are all alike. In a stratified sample, it shows what ignoring the weights would do.

`neighborhoods` says how many the sample reached, which matters most for a cluster sample. A figure with no divisor is `none`, and an empty sample has no `why` line.

### Was it the method, or luck?
If eight students used `systematic 10` with seeds 1 to 8, they would all come out 12% to 15% low, so the method would look precise but biased. Ann types `repeat systematic 10 times=1000`, which draws the samples that seeds 1 to 1,000 would have been sent:

    ok repeat round=1 systematic 10 seed=1 times=1000 true_average=62421.57
    sizes lowest=100 mean=100.00 highest=100 empty=0
    weighted mean=63789.44 bias=+1367.87 standard_error=27314.86 p5=53013.06 p95=139177.45
    unweighted mean=63789.44 bias=+1367.87 standard_error=27314.86 p5=53013.06 p95=139177.45
    band -50%     0
    ...
    band -15%   701 ####################################
    band -10%   183 ##########
    ...
    band +50%   116 ######
    done repeat

It's neither. One start in ten hits every corner house, and its large miss makes up for the nine small ones.
- **`bias` says whether the method is right on average.** It's the estimates' `mean` less the true average. Some of it is the luck of these seeds, and that shrinks as `times` grows.
- **`standard_error` says how much samples disagree.** It's the root of the estimates' mean squared distance from their own mean. About nine in ten lie from `p5` to `p95`. `random 10%` has samples of about the same size, but a standard error of only 5,065.13.
- **The chart counts the estimates by their error,** to the nearest 5% of the true average. The end bands take everything beyond them, and each `#` is up to 2% of the estimates. Its 21 bands are always the same, so two methods can be set side by side. A true average of 0.00 has no chart.
- **`unweighted` sums up the plain averages.** For `stratified low=5% middle=5% high=25%`, the bias of 100 samples is +168.45 with the weights, and +33,548.94 without them.

`sizes` covers all of the samples. The lines after it leave out the empty ones, and are omitted if all are empty.

### Doing the sums in a spreadsheet
Ann types `sample` to get her households as a table, even if she was offline when the round ended:

    ok sample round=1 student=ann random 10% seed=1 size=113
    number,neighborhood,group,income,weight
    1,mill,low,10950,10
    3,mill,low,19729,10
    ...
    979,manor,middle,76836,10
    done sample

To save it to a file, she closes her first connection, which frees her name and keeps her subscription. Then she runs this, with the number of the round that she wants. If the class has a roster, she first sets the shell variable `CODE` to her code.

    printf '%s\n' "join ann $CODE" 'sample round=1' | nc -N 127.0.0.1 7000 | awk '
      /^(error|bye) / { print }
      NF == 1 { row[++n] = $0 }
      /^done sample$/ { for (i = 1; i <= n; i++) print row[i] > "ann.csv"; saved = 1 }
      END { if (saved == 0) { print "Not saved: the whole table did not arrive."; exit 1 } }'

It keeps the heading and the rows, which are the only lines with no space in them. Unless the whole table arrives, it shows any error, fails, and doesn't make or change the file.

In the spreadsheet, `=SUMPRODUCT(D2:D114,E2:E114)/SUM(E2:E114)` gives her estimate of 54228.41.

She can start before the round ends, with her households so far. Once it has ended, `sample eve round=1` gets her partner's table, to set beside her own. Until then that gets `still_hidden`, since nobody is told an income outside her own sample.

## Settings
A bad setting stops the start, with exit code 2.

| Setting | What it does |
|-|-|
| `TEACHERS=name:token,name:token` | Lists the teachers. A token has no spaces, and at most 250 bytes |
| `--max-rate RATE` | Sets the greatest chance that a subscription may give any household. It's written like `25%`, and is 50% if left out |
| `STUDENTS=name:code,name:code` | Sets a roster of up to 500 students, who then sign in by `join NAME CODE`. Each has a different code, of 1 to 64 bytes with no spaces |

**The highest rate limits a chance, and not what students can find out.** They can pool their samples, or hunt for a seed that takes everything, and so work out the true average early. At 50%, `systematic 2` with seeds 1 and 2 covers every household between two students, and `cluster 50% seed=305945` takes the whole demo town. A lower rate makes both harder.

**Without a roster, anyone who can reach the port may join under any free name.** They can take the name of a student who is disconnected, read her sample, or replace her subscription before the first household. They can also collect samples under several names, or use up the round's 500 subscriptions under made-up ones.

**With a roster, give out random codes of 16 bytes or more.** Too many wrong tries from one address hold back the shorter codes there, even the right ones. A code of 16 bytes or more can't be held back by a classmate's wrong tries.

## The protocol
Each command is a line, and gets one line back: `ok …` or `error CODE: advice`. After `end`, `results`, `explain`, `repeat` and `sample`, more lines follow an `ok`, up to one that begins with `done`. `bye …` says why the broker is closing the connection.

| Who | Line | What it does |
|-|-|-|
| student | `join NAME` | Signs in, as the first line |
| student | `join NAME CODE` | Signs in instead, if there's a roster |
| student | `subscribe random 10%` | Takes each household by chance |
| student | `subscribe systematic 10` | Takes every tenth household, from a random start |
| student | `subscribe cluster 25%` | Takes each whole neighborhood by chance |
| student | `subscribe stratified low=5% middle=10% high=50%` | Takes each household by its income group's chance |
| teacher | `teach TOKEN` | Signs in, as the first line |
| teacher | `publish NEIGHBORHOOD GROUP INCOME` | Adds a household. The group is `low`, `middle` or `high` |
| teacher | `end` | Sends the results, and opens the next round, unless it gets `cut_short` |
| anyone | `status` | Counts the round's households and students |
| anyone | `results`, `results N` | Gets the results again, of the last round that ended or of any of the last eight |
| anyone | `explain [NAME] [round=N]` | Sets a subscriber's sample beside the town. A student who gives no name means herself |
| anyone | `repeat METHOD [times=T] [seed=S] [round=N]` | Draws T samples (100 if left out), from seed S on (1 if left out), and sums them up |
| anyone | `sample [NAME] [round=N]` | Gets a subscriber's sample as a table. A student who gives no name means herself |

A subscription can end with `seed=N` to choose its seed. Otherwise the broker picks one, and tells the student. A subscription lasts for one round, and a student who subscribes late gets the whole sample all the same.

`explain` and `repeat` use the last round that ended, or with `round=N` any of the last eight. A repeat's method is written as for `subscribe`, and may be a census or above the highest rate.

`sample` uses the latest round that has a household. With `round=N` it uses any of the last eight that ended, or the open one once it has a household. In the open round it gives only the asker's own sample, so a classmate's is refused unless they have the same method and seed. A table comes in one piece, and the broker writes it as she reads it.

A draw is the SipHash-1-3, with a key of zeros, of the seed and then the household's number (eight little-endian bytes each). A household is taken if that, modulo 10,000, is below its rate in hundredths of a percent. A cluster sample hashes the neighborhood's name in place of the number. A systematic sample skips as many households at first as the hash of the seed alone, modulo the step.

## Limits
- **A round takes up to 100,000 households and 500 subscribers.** At that size, publishing takes 3 to 15 seconds, whether or not the teacher waits for each reply. `end` pauses the broker for one second if the rates are low, or up to five if they're all high.
- **A repeat draws at most 10,000 samples,** and that number times the round's households is at most 10,000,000. The largest takes about half a second, while the class carries on. If 500 students all ask for one at once, they wait about a minute on four cores.
- **The largest table is about 6 MB.** If 500 students all ask for one at once, they wait up to about 12 seconds, and they all get it with `STET_MEMORY=512M`. If there isn't memory for one more table, its asker gets `error no_memory` and no rows, and can ask again.
- **Rounds of the largest size need at least 256 MB,** since the broker keeps eight. If they don't fit, it drops connections without saying why, and the teacher's can be one of them.
- **Memory also limits connections.** With 256 MB, only 384 students at one address got in, and their teacher at that address didn't. With `STET_MEMORY=384M`, all 500 and the teacher did.
- **A very slow reader can be cut off.** A client that reads a large sample at about 20 lines a second can lose its connection, like one that has stopped reading.
- **Nothing is saved across a restart, and nothing is encrypted,** including the teacher's token and the students' codes.

## What's proved, and what's only tested
`stet prove` proves these rules for every input, and `stet prove --list-claims` prints their exact wording.

- **A sample has just the households that its subscription selects,** whatever other students do, and a cluster sample never splits a neighborhood. Each weight is one over the method's chance, to four decimals, and no chance is above the round's highest rate. How often households are really picked is only tested.
- **Until a round ends, nothing that a student or a teacher is told depends on its incomes, outside her own sample.** That leaves out `no_memory` and how long a reply takes, and it doesn't stop students from pooling their samples.
- **A connection is handed its sample with no gap or repeat, and then the results.** That it's woken, and writes out all that it's handed, is only tested.
- **The results list each subscriber once, under her own method.** The true average and each estimate are right to the cent.
- **`results`, `explain`, `repeat` and `sample` change nothing, and are about the round that was asked for.** `mix` and `within` add up to the student's error. A table, or a sample in a repeat, is just what that method and seed select. Picking the right student is only tested, and so are a repeat's sizes, bias, percentiles and chart.
- **Only a connection that passed the token check can publish or end a round.** With a roster, a student's name takes her own code.
- **Once a teacher's broken connection has been noted, the round can't end without a warning.** Noticing the break is only tested.

The proofs begin once a line has been read as a command, and stop before the reply is printed. They take on trust that `commands.run` and the six short functions in src/access.stet pass each request to the class's data, and its answer back, unchanged. They don't rule out a panic, which would end that one connection.

Those steps are only tested, and so are the settings, the limit on guesses, the time limits, speed and memory. `stet test --scripts` runs simulated lessons against a plain model, and runs the largest class and this page's lesson through the built broker. The longer scripts in slow/ are run by hand, and each says how.

Nothing checks what happens when the rounds don't fit in memory, when a connected client takes nothing for 90 seconds, or when a client vanishes on a system other than Linux.
