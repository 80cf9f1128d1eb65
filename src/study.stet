// A question about a round that has ended, with all that it takes to answer it. The answer can take
// long, so it's worked out away from the classroom, and holds even if the round is no longer kept.
import cores
import ./average { Dollars }
import ./comparison { Entry }
import ./explanation
import ./household { Household }
import ./repetition { Plan, Trial }
import ./round { EndedRound }
import ./wording

pub type Question = explain(Entry) | repeat(Plan)

pub data Study {
  round: Int,
  households: Frozen<List<Household>>,
  true_average: Dollars,
  question: Question,
}

pub fn Study.new(ended: EndedRound, take question: Question) -> Study {
  Study {
    round: ended.round.number,
    households: ended.flat_copy,
    true_average: ended.comparison.true_average,
    question,
  }
}

// Works on other threads, so that the class carries on. Returns none if it's canceled.
pub fn Study.reply(self) -> Text? {
  // A repeat sums up one sample for each seed, just as a student would have been sent it.
  claim before wording.repetition_lines(round, truth, plan, trials) {
    round == @round
      and truth == @true_average
      and @question == :repeat(plan)
      and trials.size == plan.times
      and every i, trial in trials { plan.gives(i, @households.value, trial) }
  }

  // An explanation's two parts add up to the error that's printed above them.
  claim before wording.explanation_lines(round, truth, shown) {
    round == @round
      and truth == @true_average
      and @question == :explain(shown.entry)
      and shown.splits_error_from(truth)
  }

  match @question {
    :explain(entry) => cores.compute(
      () => wording.explanation_lines(
        @round,
        @true_average,
        explanation.explain(@households.value, @true_average, entry),
      )
    )
    :repeat(plan) => {
      trials = try draw_trials(plan, @households.value)
      cores.compute(() => wording.repetition_lines(@round, @true_average, plan, trials))
    }
  }
}

// Each batch waits its turn for a thread. If a repeat were one job, a short question would wait for
// all of the repeats that were asked before it.
fn draw_trials(plan: Plan, households: [Household]) -> List<Trial>? {
  claim if result is some(trials) {
    trials.size == plan.times and every i, trial in trials { plan.gives(i, households, trial) }
  }

  var trials = List<Trial>()
  while trials.size < plan.times {
    done = trials.size
    trials.append(try cores.compute(() => plan.next_trials(done, households)))
  }

  trials
}
