# Classroom Sampling Broker

A TCP broker that shows a statistics class why their samples disagree. The teacher publishes one made-up population. Each student subscribes with a sampling method, and is sent the households that it selects, with their weights. When the teacher ends the round, everyone gets the true average income and the class's estimates, grouped by method.

## A lesson
Build it with `stet build`, and start it with a secret token for the teacher. For students on other machines, listen on `0.0.0.0:7000`.

    TOKEN=$(openssl rand -hex 16)
    TEACHERS=rivera:$TOKEN tmp/main --listen 127.0.0.1:7000 &

Each student connects with `nc 127.0.0.1 7000`, types two lines, and stays connected:

    join ann
    subscribe random 10% seed=1

The teacher publishes a town of 1,000 households, and ends the round when she's ready:

    { echo "teach $TOKEN"; demo/town.sh; } | nc -N 127.0.0.1 7000
    printf 'teach %s\nend\n' "$TOKEN" | nc -N 127.0.0.1 7000

**A teacher has to read her replies,** as `nc -N` does. Hanging up with some unread resets the connection, and the rest of the town is lost. If a teacher's connection breaks while the open round has households, the next `end` is refused, once, and the round stays open:

    error cut_short: a teacher's connection broke, and the round has households=169, so publish the rest or send end again

Ann sees her sample arrive, and then the results. Here two classmates chose other methods:

    household number=1 neighborhood=mill group=low income=10950 weight=10
    household number=3 neighborhood=mill group=low income=19729 weight=10
    ...
    results round=1 households=1000 true_average=62421.57
    method random students=1 mean=54228.41 lowest=54228.41 highest=54228.41 typical_error=8193.16
      student ann random 10% seed=1 size=113 estimate=54228.41 error=-8193.16
    method cluster students=2 mean=59285.21 lowest=53443.79 highest=65126.63 typical_error=5841.42
      student eve cluster 20% seed=5 size=200 estimate=65126.63 error=+2705.06
      student fay cluster 20% seed=6 size=200 estimate=53443.79 error=-8977.78
    done round=1

An estimate is Σ(weight × income) / Σ weight over the lines that the student was sent. `typical_error` is the average distance of a method's estimates from the true average. An empty sample has `estimate=none`, and is left out of its method's figures.

### Doing the sums in a spreadsheet
Ann types `sample` to get her households as a table, even if she was offline when the round ended:

    ok sample round=1 student=ann random 10% seed=1 size=113
    number,neighborhood,group,income,weight
    1,mill,low,10950,10
    3,mill,low,19729,10
    ...
    979,manor,middle,76836,10
    done sample

To save it to a file, she closes her first connection, which frees her name and keeps her subscription. Then she runs this, with the number of the round that she wants. If the class has a roster, her code goes in place of `CODE`, and otherwise she leaves that word out.

    printf '%s\n' 'join ann CODE' 'sample round=1' | nc -N 127.0.0.1 7000 | awk '
      /^(error|bye) / { print }
      NF == 1 { row[++n] = $0 }
      /^done sample$/ { for (i = 1; i <= n; i++) print row[i] > "ann.csv"; saved = 1 }
      END { if (saved == 0) { print "Not saved: the whole table did not arrive."; exit 1 } }'

It keeps the heading and the rows, which are the only lines with no space in them. Unless the whole table arrives, it shows any error, fails, and doesn't make or change the file.

In the spreadsheet, `=SUMPRODUCT(D2:D114,E2:E114)/SUM(E2:E114)` gives her estimate of 54228.41.

She can start before the round ends, with her households so far. Once it has ended, `sample eve round=1` gets her partner's table, to set beside her own. Until then that gets `still_hidden`, since nobody is told an income outside her own sample.

### Why did my sample miss?
Once the round has ended, Ann types `explain`, and anyone else can type `explain ann`:

    ok explain round=1 true_average=62421.57
      student ann random 10% seed=1 size=113 estimate=54228.41 error=-8193.16
    group low town=367 sampled=45 town_share=36.70% weighted_share=39.82% town_average=23457.53 sample_average=23081.73
    group middle town=427 sampled=50 town_share=42.70% weighted_share=44.25% town_average=59290.31 sample_average=60983.38
    group high town=206 sampled=18 town_share=20.60% weighted_share=15.93% town_average=138328.61 sample_average=113331.28
    neighborhoods town=20 sampled=20
    why mix=-4810.78 within=-3382.38 unweighted=54228.41
    done explain

The `why` line splits her error in two, and the `group` lines show where each part came from.
- **`mix` is from drawing too many or too few of a group.** Compare `town_share` with `weighted_share`, which is the group's part of the sample's total weight. Rich households are 20.60% of the town, but only 15.93% of her sample. Had each of her households earned just its group's `town_average`, she'd still be 4,810.78 low.
- **`within` is the rest, from who was drawn in each group.** Compare `town_average` with `sample_average`. Her rich households were poorer than most rich ones.
- **`unweighted` is the sample's plain average.** It's the same as her estimate, since her weights are all alike. In a stratified sample, it shows what ignoring the weights would do.

`neighborhoods` says how many the sample reached, which matters most for a cluster sample. A figure with no divisor is `none`, and an empty sample has no `why` line.

### Was it the method, or luck?
Eight students with `systematic 10` and seeds 1 to 8 all come out 12% to 15% low, so the method looks precise but biased. `repeat systematic 10 times=1000` draws the samples that seeds 1 to 1,000 would have been sent:

    ok repeat round=1 systematic 10 seed=1 times=1000 true_average=62421.57
    sizes lowest=100 mean=100.00 highest=100 empty=0
    weighted mean=63789.44 bias=+1367.87 standard_error=27314.86 p5=53013.06 p95=139177.45
    unweighted mean=63789.44 bias=+1367.87 standard_error=27314.86 p5=53013.06 p95=139177.45
    band -50%     0
    ...
    band -15%   701 ####################################
    band -10%   183 ##########
    ...
    band +50%   116 ######
    done repeat

It's neither. One start in ten hits every corner house, and its large miss makes up for the nine small ones.
- **`bias` says whether the method is right on average.** It's the estimates' `mean` less the true average. Some of it is the luck of these seeds, and that shrinks as `times` grows.
- **`standard_error` says how much samples disagree.** It's the root of the estimates' mean squared distance from their own mean. About nine in ten lie from `p5` to `p95`. `random 10%` has samples of about the same size, but a standard error of only 5,065.13.
- **The chart counts the estimates by their error,** to the nearest 5% of the true average. The end bands take everything beyond them, and each `#` is up to 2% of the estimates. Its 21 bands are always the same, so two methods can be set side by side. A true average of 0.00 has no chart.
- **`unweighted` sums up the plain averages.** For `stratified low=5% middle=5% high=25%`, the bias of 100 samples is +168.45 with the weights, and +33,548.94 without them.

`sizes` covers all of the samples. The lines after it leave out the empty ones, and are omitted if all are empty.

## Settings
A bad setting stops the start, with exit code 2.

| Setting | What it does |
|-|-|
| `TEACHERS=name:token,name:token` | Lists the teachers. A token has no spaces, and at most 250 bytes |
| `--max-rate RATE` | Sets the greatest chance that a subscription may give any household. It's written like `25%`, and is 50% if left out |
| `STUDENTS=name:code,name:code` | Sets a roster of up to 500 students, who then sign in by `join NAME CODE`. Each has a different code, of 1 to 64 bytes with no spaces |

**The highest rate limits a chance, and not what students can find out.** They can pool their samples, or hunt for a seed that takes everything, and so work out the true average early. At 50%, `systematic 2` with seeds 1 and 2 covers every household between two students, and `cluster 50% seed=305945` takes the whole demo town. A lower rate makes both harder.

**Without a roster, anyone who can reach the port may join under any free name.** They can take the name of a student who is disconnected, read her sample, or replace her subscription before the first household. They can also collect samples under several names, or use up the round's 500 subscriptions under made-up ones.

## The protocol
Each command is a line, and gets one line back: `ok …` or `error CODE: advice`. After `end`, `results`, `explain`, `repeat` and `sample`, more lines follow an `ok`, up to one that begins with `done`. `bye …` says why the broker is closing the connection.

| Who | Line | What it does |
|-|-|-|
| student | `join NAME` | Signs in, as the first line |
| student | `join NAME CODE` | Signs in instead, if there's a roster |
| student | `subscribe random 10%` | Takes each household by chance |
| student | `subscribe systematic 10` | Takes every tenth household, from a random start |
| student | `subscribe cluster 25%` | Takes each whole neighborhood by chance |
| student | `subscribe stratified low=5% middle=10% high=50%` | Takes each household by its income group's chance |
| teacher | `teach TOKEN` | Signs in, as the first line |
| teacher | `publish NEIGHBORHOOD GROUP INCOME` | Adds a household. The group is `low`, `middle` or `high` |
| teacher | `end` | Sends the results, and opens the next round, unless it gets `cut_short` |
| anyone | `status` | Counts the round's households and students |
| anyone | `results`, `results N` | Gets the results again, of the last round that ended or of any of the last eight |
| anyone | `explain [NAME] [round=N]` | Sets a subscriber's sample beside the town. A student who gives no name means herself |
| anyone | `repeat METHOD [times=T] [seed=S] [round=N]` | Draws T samples (100 if left out), from seed S on (1 if left out), and sums them up |
| anyone | `sample [NAME] [round=N]` | Gets a subscriber's sample as a table. A student who gives no name means herself |

`explain` and `repeat` use the last round that ended, or with `round=N` any of the last eight. A repeat's method is written as for `subscribe`, and may be a census or above the highest rate. T is at most 10,000, and T times the round's households is at most 10,000,000. The largest repeat takes about half a second, on other threads, so the class carries on. If 500 students all ask for one at once, they wait about a minute on four cores.

`sample` uses the latest round that has a household. With `round=N` it uses any of the last eight that ended, or the open one once it has a household. In the open round it gives only the asker's own sample, so a classmate's is refused unless they have the same method and seed. A table comes in one piece, and the broker writes it as she reads it. The largest is about 6 MB. If 500 students all ask for one that size at once, they wait up to about 12 seconds while the class carries on.

With `STET_MEMORY=512M`, a full class still gets the largest tables. If there isn't memory for one more, its asker gets `error no_memory` and no rows, and can ask again. Leave the broker at least 256 MB for rounds of the largest size, since it keeps eight.

End a subscription with `seed=N` to choose its seed. Otherwise the broker picks one, and tells you. A subscription lasts for one round, and a student who subscribes late gets the whole sample all the same.

A draw is the SipHash-1-3, with a key of zeros, of the seed and then the household's number (eight little-endian bytes each). A household is taken if that, modulo 10,000, is below its rate in hundredths of a percent. A cluster sample hashes the neighborhood's name in place of the number. A systematic sample skips as many households at first as the hash of the seed alone, modulo the step.

A round takes up to 100,000 households and 500 subscribers. At that size, publishing takes 3 to 15 seconds, whether or not the teacher waits for each reply, and `end` pauses the broker for one second if the rates are low, or up to five if they're all high. Nothing is saved across a restart, and nothing is encrypted, including the teacher's token and the students' codes.

## What's proved, and what's tested
### Proved, and where each proof stops
Two gaps apply to all of the rules below.
- The proofs begin once a line has been read as a command. Reading its words, such as a name, a rate or `round=N`, is only tested.
- A connection reaches the class's shared data through seven short functions, which src/main.stet lists. It's proved that there's no other way in. It's only tested that those seven do just what they're asked, and pass the answer back unchanged.

**Samples** (src/sampling.stet, src/method.stet)
- A sample has each household that its subscription selects, once, in order and unchanged, and no others.
- A cluster sample never splits a neighborhood, and a systematic sample starts within its first step and goes on exactly a step at a time.
- A sample is worked out from its subscription and the households alone. Another student's joining, leaving or subscribing changes neither.
- A weight is one over the method's chance, to the nearest 0.0001, with a half rounded up.
- No subscription gives any household a chance above the round's highest rate, which is the same in every round (src/round.stet, src/classroom.stet).

It's only tested that the chance is the rate that the student gave, that the highest rate is the one that the teacher gave, that households are picked that often, and that the draws are the ones described above.

**The hidden average** (src/privacy.stet)
- No reply to a command or to `join`, and no refusal, depends on the open round's households, beyond how many there are. For `explain`, `repeat` and `sample`, that's proved of all that the reply is worked out from. It leaves out `no_memory`, which goes by the broker's free memory.
- The one exception is a table of the open round. Its rows are the asker's own records, and they're the same whatever the incomes outside her sample are.
- Until the round ends, a client is handed the same records whatever the incomes outside its own sample are, and is handed none of that round's results.

A test also runs a lesson twice with different incomes, and compares every byte that's sent. Nothing checks how long a reply takes. None of this limits the size of a sample, so students who try can still work the average out, as Settings describes.

**The comparison** (src/comparison.stet, src/round.stet, src/average.stet)
- An ended round's comparison lists each of its subscribers once and nobody else, with the subscription that they made. Each is under their own method, and no method has two sections.
- The true average is that of the round's whole population, and each estimate is the weighted average of that student's own sample.
- A method's `mean`, `lowest`, `highest` and `typical_error` are right for the estimates and the true average that they're worked out from.
- All of those averages are right to the nearest cent, with a half rounded up.

It's only tested that each figure and each method's name is printed in its right place, with each student's `error`, and in what order the lines come.

**`explain` and `repeat`** (src/commands.stet, src/study.stet, src/explanation.stet, src/repetition.stet)
- Neither changes anything. Each is given the households and the true average of the ended round that was asked for, and nothing of the open one.
- `repeat` is accepted for any of the last eight rounds, unless it's over 10,000,000 households in all. It sums up one sample for each seed. Each is the sample that a subscriber with that method and seed has, with the same size and estimate, and its plain average is right to the cent.
- `explain` is given a subscriber's own entry in the results. Its `mix` and `within` add up to that entry's error, to the cent, and are there whenever she has an estimate.
- `mix`, `unweighted`, and each group's counts, shares and averages are right for the town and her sample, with a half rounded up.
- A standard error is √(n Σx² − (Σx)²) / n to the nearest cent, for the n values that it's given. Each estimate's band is a nearest one of the 21.

It's only tested that `explain` picks the right name, and that `sizes`, `bias`, `p5`, `p95`, the counts of neighborhoods, a tie between two bands, and the chart's counts and bars are right. So is that each line is worked out from the right values, is printed in its place and reaches only the asker, in one piece.

**`sample`** (src/commands.stet, src/sheet.stet, src/pages.stet)
- It changes nothing, and is about the round that was asked for.
- Memory permitting, it's accepted for any subscriber of the last eight rounds. In the open round, it's accepted once there's a household, if the asker has that subscriber's method and seed. Otherwise it's refused.
- A table is written from one subscriber's whole sample, in order and with the same weights, and its `size` is that sample's. It's her sample as it was when the request was accepted, whatever the class does afterward.
- If the round had all of its households by then, that sample gives the size and the estimate that she has in the results.

It's only tested that `sample` picks the right subscriber, whether or not a name is given, which refusal it gives, and when an accepted request gets `no_memory` instead. It's also only tested that each household is printed as its row, and that the table is then sent, in one piece and to the asker alone.

**Delivery** (src/classroom.stet, src/talk.stet)
- Each batch that a connection is handed carries on from the one before, with no gap or repeat, whatever the class does in between. A connection always asks from where it left off.
- A round's results are handed over only after the client's whole sample, and a student's estimate is made from exactly those batches.
- A client is refused its next batch only if its round is no longer kept.
- `results` answers for each of the last eight ended rounds and for no other, so never for the open one, and it changes nothing (src/commands.stet). It gives the comparison that `end` handed out, which never changes.

It's only tested that the two come out as the same lines, that a waiting connection is woken, and that it writes out all that it's handed, even when it's late, slow, reconnected, waiting for a repeat or a table, or racing with `end`.

**Who may do what** (src/commands.stet, src/talk.stet, src/classroom.stet, src/roster.stet, src/main.stet)
- A connection runs commands as a teacher only after Stet's token check has passed, and as a student only after it got that name.
- With a roster, a connection gets a name, or is sent that name's `household` lines, only if it gave the code that the roster has for that student. No code is good for two students.
- The classroom gives out a name if it's free, and not otherwise. Nobody else's joining or leaving frees it.
- A student's command can't publish or end a round. Only a teacher's `end` ends one, and it does whenever the round has a household and no `cut_short` is owed.
- A teacher's household is added as it was given, unless the round is full.
- A subscription is accepted with the method and seed that were asked for, unless its method gives every household a chance of 100%, it's above the highest rate, the student's sample has begun, or the class is full. Then it's refused.

It's only tested that each limit has the right size, which refusal comes first, that the roster and the tokens are the ones in the settings, and that a right code or token is let in.

**A town that's cut short** (src/classroom.stet, src/commands.stet, src/talk.stet)
- Once a break has been noted in a round that has households, the round can't end until a teacher's `end` has been answered with `cut_short` and the round's count. That `end` leaves the round as it was, and uses the warning up.
- No command leaves a warning, and nor does a student's connection. A teacher's is only let off if the listener says that she closed it.

It's only tested that a break is then noted, and that the listener tells a reset from an orderly close (test/cut_short.py).

**Two time limits** (src/talk.stet, src/main.stet)
- Before a client is sent any record, the broker asks the system for keepalive within a minute of silence, and for a user timeout of at most 90 seconds.
- The listener is given a processor limit of at least a minute for each stretch of work, which is twelve times what the costliest `end` was measured to take.

Those are only the settings. That they free a vanished student's name, and get the teacher her results on a slow machine, is only tested, by the scripts in slow/.

### Checked at run time
The proofs don't rule out a panic. A few sums, conversions and preconditions are checked as the broker runs, and `stet review --guards` lists them. If one failed, it would end that connection, and the command would change nothing.

### Only tested
- The wording of each line, and that a name is held for just as long as its connection lasts.
- The limit on wrong tokens and codes, from one local address.
- That a bad setting stops the start without showing a token or a code, and that every token that the broker starts with can sign in.
- Disconnecting a client that takes over a minute to sign in, can't be written to for a minute, sends too long a line or closes its sending side.
- Whole lessons. src/main.tests generates them, and compares what each student is sent with a plain model.
- The largest class. test/full_class.py runs it through the built program with a roster, compares four samples and their explanations with a model in Python, and works out all 500 estimates again from what was sent.
- Whole replies to `explain`, `repeat` and `sample`. test/explain_repeat_and_sample.py checks them on the demo town, and against that model on 150 random towns.
- That repeats don't hold up the class, their askers' samples or a shutdown (test/busy_repeats.py).
- That the largest tables come whole, and don't hold up the class or disturb their askers' samples (test/large_tables.py).
- That tables cost nobody her connection when memory is short, even if a reader stalls in every round (test/short_of_memory.py).
- That the lesson's command saves the right table, and nothing if the reply stops at any byte before its end (test/saving_a_table.py). A few lines of Python stand in for `nc`.
- That each household reaches its student within a tenth of a second at any pace of publishing, and that waiting for each reply costs little (test/paced_publishing.py).
- That one machine can't take every connection (test/shared_address.py).

The scripts in slow/ are run by hand, and each says how. They test that a vanished student's name is freed and a vanished teacher leaves a warning, that publishing is quick for other classes and paces, that a full class can ask for the largest tables at once and at several memory limits, and that the teacher gets the costliest round's results on a slow machine.

### Neither proved nor tested
Dropping a client that is still there, but takes nothing for 90 seconds, is left to the system. So is noticing a vanished client on a system other than Linux, which may take much longer.

Nothing checks what happens if the rounds themselves don't fit in memory. The broker then drops connections without saying why, and the teacher's can be one of them.
