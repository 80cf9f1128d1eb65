#!/bin/sh
# Prints the lines that publish a made-up town of 20 streets with 50 households each. The streets
# run from poor to rich, so whole neighborhoods make a poor sample. Every tenth house is a large one
# on a corner, which is a trap for `systematic 10`.
set -e
awk 'BEGIN {
  count = split("mill canal depot foundry market chapel elm birch maple willow " \
    "orchard meadow cedar brook park harbor laurel ridge summit manor", streets)
  state = 1
  for (street = 1; street <= count; street++) {
    for (house = 1; house <= 50; house++) {
      state = state * 48271 % 2147483647
      income = (18000 + 250 * street * street) * (0.6 + 0.8 * state / 2147483647)
      if (house % 10 == 0) income *= 2.5
      group = income < 35000 ? "low" : income < 90000 ? "middle" : "high"
      printf "publish %s %s %d\n", streets[street], group, income
    }
  }
}'
