# Reviews

## 2027-01-07, after `sample` (445a41d)
**No bug found.**

### What I tried, on the built broker
- Odd names, rounds, rates, seeds and bytes in commands, and 21 odd values of `TEACHERS`.
- Eight lessons of 14 rounds, in which 12 students subscribed, asked and reconnected at random while the teacher published. Every command got one reply. The estimates, the finished samples, the explanations and about 6,500 tables matched test/model.py. Over 2,000 of those tables were of part of an open round.
- 200 of the largest tables and 21 of the largest rounds on the same two connections, a teacher who sends three such rounds before she reads, and 12 rounds in a burst after one.
- Tables read slowly, with a closed sending side, or after a stall. Hanging up during `sample` and `repeat`, a shutdown during a table, and too little memory.

There's no `nc` or spreadsheet here, so I ran the lesson's save command with a half-closed socket.

### For the owner to decide
1. **The lesson's save command can save the wrong rows, with no warning.** Its `grep` drops the `ok` and `done` lines, which are all that say which round a table is of, and that it's whole.
   - Ann had `random 10% seed=1` in round 1 of the demo town, and subscribed again. After 100 households of round 2, the command saved 16 rows that average 21927.19, and not the 113 that give her estimate of 54228.41. That's the ticket's default round, and `sample round=1` gave the right rows.
   - I stopped the broker while she was slowly reading 99,003 rows. She got about 14,900, the last of them cut off inside its income, and `grep` exited with 0.
   - With a roster, the command as it's written gets `bad_code`, and so saves an empty file.
2. **If memory runs short, tables can cost the teacher her connection.** README.md says that they can take 3 GB, but not what happens with less. 500 students asked for 50,000 rows each, and read them at up to 1.3 MB a second. With `STET_MEMORY=1G`, 119 were reset with no `error` or `bye`. With `512M`, 260 were, and so was the teacher when she sent `end`, which left her round of 100,000 households open. The broker stayed up and kept the round. With `4G` all 500 got their tables.
3. **The teacher can't see a student's table until the round ends.** Her `sample ann` gets `still_hidden`, though the ticket allows it and she published every income herself. This is the open question in NOTES.md.
4. **One student can keep her classmates from signing in, if they share an address and have short codes.** After 30 wrong codes for Ann, Bob's right code of 3 bytes got `try_later`. NOTES.md has this rule, but README.md's Settings don't say that a code of 16 bytes or more avoids it.

The gaps that you've already accepted are as README.md describes them. `cluster 50% seed=305945` gets the whole demo town early, now as a table too. Without a roster, I read an absent student's open table by joining as her, and filled a round with made-up names.

## 2027-01-07, a second look at the same code (4b8d0f3)
**One bug, of speed. No wrong answer found.** The four points above still stand.

### Bug: publishing a large round takes minutes if the teacher waits for each reply
- **Input.** 500 students join, subscribe `random 50%` with seeds 0 to 499, and read all that they're sent. The teacher's script publishes 100,000 households, and reads each `ok published` before it sends the next line, as one that checks for errors would.
- **Right answer.** Seconds. The protocol gives each command one reply and doesn't ask for lines to be sent ahead, and README.md says that at this size "publishing takes 3 to 15 seconds".
- **What it did.** It took 149 seconds, with the broker using a whole core throughout. It takes over a minute even at `random 0.01%`, where the whole class is due only about 5,000 lines. A small class hardly notices.

| Class | Waiting for each reply | The same lines sent at once |
|-|-|-|
| 500 at `random 50%` | 149 s | 6.6 s |
| 500 at `random 10%` | 91 s | 3.9 s |
| 500 at `random 0.01%` | 68 s | 2.1 s |
| 30 at `random 10%` | 4.5 s | 0.3 s |

### What else I tried, on the built broker
- Every line of output in README.md's lesson, and 56 replies to `explain` and `repeat` against test/model.py, on extreme towns with the largest seeds. All matched.
- The three scripts in slow/, which passed, and 21 students who read at 0 to 100 lines a second for up to four minutes.
- One student flooding the broker with each of eight kinds of line, a student's `status` during publishing, 300 joins during a costly `end`, and a whole population sent behind a `repeat`. Nobody was starved or turned away.
- 1,500 silent strangers at a broker with a roster and 1,024 open files. All 500 students and the teacher got in. Padding a short token or code to 16 bytes with junk didn't get it accepted.
- A second broker on the same port, restarts after four kinds of signal, IPv6, and 20,000 reconnections, which leaked nothing. One of those got `name_taken` just after the last connection had closed. So did one of 80 rejoins during a large round, and I couldn't make that happen at will.

### For the owner to decide
1. **A teacher who sends a town and hangs up without reading loses most of it, with no warning.** With the demo town in a file, bash's `{ echo "teach $TOKEN"; cat town.txt; } > /dev/tcp/127.0.0.1/7000` exited with 0, and the broker logged nothing. In all eight tries, `end` then gave `households=169 true_average=22362.73`, and not 1,000 and 62421.57. She never read an `ok` for the rest, so I don't count it as a bug, but neither README.md nor NOTES.md says that she has to read the replies. Closing only the sending side, as the lesson does, loses nothing.
2. **A student who reads steadily but slowly can be cut off, with no `bye`.** With `random 10%` of 100,000 households, a script that took 20 lines a second got 3,509 of its 10,021 and then a reset. At 50 lines a second it got them all, and a sample of 1,002 survived four minutes unread. Rule 4 allows this, but the limit of a minute in NOTES.md reads as if it only caught a client that has stopped.
