# Reviews

## 2027-01-07, after `sample` (445a41d)
**No bug found.**

### What I tried, on the built broker
- Odd names, rounds, rates, seeds and bytes in commands, and 21 odd values of `TEACHERS`.
- Eight lessons of 14 rounds, in which 12 students subscribed, asked and reconnected at random while the teacher published. Every command got one reply. The estimates, the finished samples, the explanations and about 6,500 tables matched test/model.py. Over 2,000 of those tables were of part of an open round.
- 200 of the largest tables and 21 of the largest rounds on the same two connections, a teacher who sends three such rounds before she reads, and 12 rounds in a burst after one.
- Tables read slowly, with a closed sending side, or after a stall. Hanging up during `sample` and `repeat`, a shutdown during a table, and too little memory.

There's no `nc` or spreadsheet here, so I ran the lesson's save command with a half-closed socket.

### For the owner to decide
1. **The lesson's save command can save the wrong rows, with no warning.** Its `grep` drops the `ok` and `done` lines, which are all that say which round a table is of, and that it's whole.
   - Ann had `random 10% seed=1` in round 1 of the demo town, and subscribed again. After 100 households of round 2, the command saved 16 rows that average 21927.19, and not the 113 that give her estimate of 54228.41. That's the ticket's default round, and `sample round=1` gave the right rows.
   - I stopped the broker while she was slowly reading 99,003 rows. She got about 14,900, the last of them cut off inside its income, and `grep` exited with 0.
   - With a roster, the command as it's written gets `bad_code`, and so saves an empty file.
2. **If memory runs short, tables can cost the teacher her connection.** README.md says that they can take 3 GB, but not what happens with less. 500 students asked for 50,000 rows each, and read them at up to 1.3 MB a second. With `STET_MEMORY=1G`, 119 were reset with no `error` or `bye`. With `512M`, 260 were, and so was the teacher when she sent `end`, which left her round of 100,000 households open. The broker stayed up and kept the round. With `4G` all 500 got their tables.
3. **The teacher can't see a student's table until the round ends.** Her `sample ann` gets `still_hidden`, though the ticket allows it and she published every income herself. This is the open question in NOTES.md.
4. **One student can keep her classmates from signing in, if they share an address and have short codes.** After 30 wrong codes for Ann, Bob's right code of 3 bytes got `try_later`. NOTES.md has this rule, but README.md's Settings don't say that a code of 16 bytes or more avoids it.

The gaps that you've already accepted are as README.md describes them. `cluster 50% seed=305945` gets the whole demo town early, now as a table too. Without a roster, I read an absent student's open table by joining as her, and filled a round with made-up names.
