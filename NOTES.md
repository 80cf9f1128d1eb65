# Notes

## Open questions about the spec
None.

## Rules that must always hold
1. My neighborhood sample has every household of a chosen neighborhood, and none from the others.
2. With the same seed, method and population, I get the same sample, in any round and whoever else joins or leaves.
3. Until a round ends, nobody is told its true average, or any income outside her own sample. `results`, `explain` and `repeat` tell nothing of it, and my table goes only to me and to a student with my method and seed. Anyone else gets `still_hidden`, even a teacher.
4. I get my whole sample, once and in order, with no further line from the teacher or me. That holds however she paces her publishing, and even if I subscribe late, read slowly, or ask for a repeat or a table. If the broker can't do that, it ends my connection, and never leaves a gap.
5. A household's weight is one over its chance of being picked, and my estimate is the weighted average of exactly what I was sent.
6. When the round ends, everyone gets the same comparison, with each subscriber once, under their own method. `results` gives just what `end` gave.
7. Only a teacher can publish a household or end a round.
8. No subscription gives a household a greater chance than the teacher allows.
9. With a roster, nobody acts as me without my code.
10. `explain`, `repeat` and `sample` change nothing, and repeats don't hold up the class.
11. Each sample in a repeat is exactly what a student with that method and seed would have been sent, with the same estimate.
12. `mix` and `within` add up to my error, to the cent.
13. A table's rows are exactly the households of that sample, with the same weights, so they give the same estimate as the results do.
14. Asking for a table never costs anyone a connection for lack of memory. I get all of it, or one error line and no rows.
15. If the broker saw a teacher's connection break while a round had households, a teacher is warned before that round ends.

## Other rules
### Lines and signing in
- Names of students and neighborhoods are 1 to 32 of a-z, 0-9, `-` and `_`. Capitals are read as lower case.
- An income is a whole number from 0 to 1,000,000,000, a rate is from 0.01% to 100%, and a line is at most 256 bytes, not counting its ending.
- A step is from 2 to 10,000. `repeat` also allows 1, but `bad_step`'s advice doesn't say so.
- A refused first line closes the connection. A later one doesn't, and a later blank line is ignored. A last line with no ending is ignored.
- A first line that looks like HTTP closes the connection with no reply, unless there's a roster. Then it's read as any other, since a code could make it look so.
- With a roster, an unlisted or impossible name, a missing code and a wrong code all get the same `bad_code`, which comes before `name_taken`. A code has to match byte for byte.
- The start is stopped, and shows no code, if `STUDENTS` is set but lists nobody, has a bad or repeated name, or has a teacher's token for a code. A tab or a line break counts as a space, and nothing around a comma or a colon is trimmed.
- An address gets 30 wrong tokens and codes in all, and then one every 2 seconds, even on the teacher's own network. While it's out of tries, a right one is refused too. One of 16 bytes or more is neither counted nor held back, unless it's a code that isn't UTF-8.
- A name belongs to whoever is connected under it. A name whose connection died silently is freed within about three minutes, whether or not records were on their way. Someone who hangs up during a `repeat` may hold hers until it's worked out.

### Rounds
- A subscription that gives any group a chance above `--max-rate` gets `rate_too_high`. Exactly the limit is allowed, and a systematic chance is exactly one over the step. The checks come in the order `census`, `rate_too_high`, `already_sampling`, `class_full`, and a refusal changes nothing.
- A subscription can be replaced until the round's first household, and not after.
- A subscriber who disconnects stays in the comparison. Joining again during the round sends the sample again from its start. `end` sends the results only to those who are connected.
- Households are gathered for 40 ms before they're sent, so one that's typed by hand arrives within a tenth of a second. A student's next line, her closing her sending side, an `end` or a shutdown brings them at once.
- A refused household isn't in the population, and a round with no households can't be ended. A round stays open if its teacher disconnects, and any teacher can carry on with it.
- A teacher's connection breaks if it ends in any way but her own orderly close, of all of it or its sending side. So it counts if the broker gives up on her, even with a `bye` for too long a line or for falling behind. However many broke, just the next `end` from any teacher gets `cut_short`, and students are sent nothing.
- Averages, shares, weights and `standard_error` round a half up. `mix`, `bias` and the chart go by the true average as it's printed, to the cent.

### Questions about a round
- `results` goes to the asker alone, and doesn't disturb a sample that's arriving. Anything after it but the number of one of the last 8 ended rounds gets `no_results`, and so does `results` before any round has ended.
- An option of `explain`, `repeat` or `sample` may stand anywhere after the command. If it's given twice, the first is read as part of the name or the method, and so is refused.
- `explain` and `sample` get `no_results` before `not_subscribed`. An impossible name, or more than one, gets `not_subscribed`. After those, `sample` gets `still_hidden`, even if the sample is empty so far, and last `no_memory`.
- `repeat` checks its seed, its method, `times`, its last seed, the round and then the limit of 10,000,000, in that order.
- `explain` always gives all three income groups. One that the town doesn't have has `town=0` and `town_average=none`.
- `explain`, `repeat` and `sample` are about the round that was meant when the broker came to the line, as it was then, even if others end before the reply. The asker's later lines wait their turn. While an `explain` or a `repeat` is worked out she's sent her records and any results, and a shutdown gives up on it after about a second.
- `no_memory` is given unless 70% of the memory limit has room for the tables in progress, and for the teacher to hold another round like theirs. Tables of several rounds at once also have to leave room for 8 such rounds to be kept.
- A table begins at once, and the asker's records and results wait for its end. So she can fall too far behind by reading it slowly, but she gets all of it first. A shutdown cuts it off after about two seconds, with no `bye`.

### Connections
- A client is disconnected if it doesn't sign in within a minute, closes its sending side, leaves the broker unable to write to it for a minute, takes none of what has been written for 90 seconds, or is still reading a round when 8 more have ended.
- One address can't take the last quarter of the broker's connections, if it already has 500 or half of them. How many there are depends on memory, as README.md says, and on the limit on open files, where 1,024 is enough for a full class at one address.
