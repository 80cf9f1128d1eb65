// A question about a round that has ended, with all that it takes to answer it. The answer can take
// long, so it's worked out away from the classroom, and holds even if the round is no longer kept.
import ./average { Dollars }
import ./comparison { Entry }
import ./explanation
import ./household { Household }
import ./repetition { Plan }
import ./wording

pub type Question = explain(Entry) | repeat(Plan)

pub data Study {
  round: Int,
  households: Frozen<List<Household>>,
  true_average: Dollars,
  question: Question,
}

pub fn Study.reply(self) -> Text uses nothing {
  match @question {
    :explain(entry) => wording.explanation_lines(
      @round,
      @true_average,
      explanation.explain(@households.value, @true_average, entry),
    )
    :repeat(plan) =>
      wording.repetition_lines(@round, @true_average, plan, plan.trials(@households.value))
  }
}
