# Notes

## Open questions about the spec
- **Must the true average be hidden from a student who tries to get it?** Today it isn't. The broker tells nobody the figure early, and refuses a rate of 100%, but a student can collect every household and work it out exactly. On the demo town, each of these does it:
  - `subscribe cluster 99.99%`, with almost any seed. A highest rate would stop this one.
  - `subscribe cluster 50% seed=305945`, found in seconds by trying seeds against the street names. Stopping this takes a secret in the draw, and then a seed would only repeat its sample under the same secret.
  - `subscribe systematic 2` under two names, with seeds 1 and 2. A roster would stop one student from doing this, but not two friends.
- **Should students have to prove who they are?** Today anyone who can reach the port may join under any free name. So one student can use up a round's 500 subscriptions in a tenth of a second, and the rest get `class_full`. A student can also take the name of a classmate who is disconnected, read her sample, or replace her subscription before the first household. The alternative is a roster with a code for each student. A quota for each address would be simpler, but would turn away a class that shares one.
- **Should a student who is disconnected at `end` get the results later?** Today she doesn't, though she's listed in them. The alternative is a command that sends the last round's results again.
- **Who chooses the neighborhoods?** The student's seed does, at a rate that the student gives, since a hand-picked neighborhood has no sampling weight. So a sample can be empty, and then it has no estimate.
- **Who works out an estimate?** The broker does, as the weighted average of the student's sample. Students don't hand in their own.
- **What are the income groups?** They are low, middle and high, and the teacher says which one each household is in.

## Rules that must always hold
1. My neighborhood sample has every household of a chosen neighborhood, and none from the others.
2. With the same seed, method and population, I get the same sample, whoever else joins or leaves.
3. Nobody is told the true average, or any income outside their own sample, until the round ends.
4. I get my whole sample, once and in order, even if I subscribe late or read slowly. If the broker can't do that, it ends my connection, and never leaves a gap.
5. A household's weight is one over its chance of being picked, and my estimate is the weighted average of exactly what I was sent.
6. When the round ends, everyone gets the same comparison, with each subscriber once, under their own method.
7. Only a teacher can publish a household or end a round.

## Other rules
- A name belongs to whoever is connected under it. A name whose connection died silently is freed within about three minutes, whether or not records were on their way.
- An address gets 30 wrong tokens, and then one every 2 seconds, even on the teacher's own network. While it's out of tries, a right token is refused too, unless it has 16 bytes or more. A token with a space in it, or of over 250 bytes, could never sign in, so it stops the start with exit code 2.
- Names of students and neighborhoods are 1 to 32 of a-z, 0-9, `-` and `_`. Capitals are read as lower case.
- An income is a whole number from 0 to 1,000,000,000, a rate is from 0.01% to 100%, a step is from 2 to 10,000, and a line is at most 256 bytes, not counting its ending.
- A subscription can be replaced until the round's first household, and not after.
- A subscriber who disconnects stays in the comparison. Joining again during the round sends the sample again from its start. Results go only to those who are connected when the round ends.
- Two students with the same method and seed get the same sample, and so does one student in two rounds with the same population.
- A round with no households can't be ended. A round stays open if its teacher disconnects, and any teacher can carry on with it.
- A refused first line closes the connection. A later one doesn't, and a later blank line is ignored. A refused household isn't in the population.
- A client is disconnected if it doesn't sign in within a minute, closes its sending side, leaves the broker unable to write to it for a minute, takes none of what has been written for 90 seconds, or is still reading a round when 8 more have ended.
- One address can't take the last quarter of the broker's connections, if it already has 500 or half of them. How many there are depends on the limit on open files: 1,024 is enough for a full class at one address.
- Averages and weights round a half up.
