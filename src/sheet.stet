// One subscriber's sample, as a table for a spreadsheet.
import cores
import shared_state
import server/slots
import ./classroom { Shared }
import ./comparison { Comparison, Subscriber }
import ./household { Household }
import ./name { Name }
import ./refusal { Refusal }
import ./round { Round }
import ./sampling { Record }
import ./wording

// A sample of the open round is copied out on the class's own thread. If a full class's were all
// copied at once, that would hold it up for seconds, and take gigabytes.
const copies_at_once = 4

// An ended round's households are shared, but the open round's never leave the classroom. There the
// rows are the asker's own records, of the households that had been published when she asked.
pub type Source = ended(households: Frozen<List<Household>>) | open(asker: Name, published: Size)

pub data Sheet { round: Int, subscriber: Subscriber, source: Source }

// Whether the sheet is for a subscriber of this round, and covers all of its households so far.
pub spec fn Sheet.is_from(self, round: Round) -> Bool {
  round.subscription_of(@subscriber.student) == @subscriber.subscription and match @source {
    :ended(households) => households.value == round.population
    :open(asker, published) => round.subscription_of(asker) == @subscriber.subscription
      and published == round.population.size > 0
  }
}

// Whether these are the sheet's rows, if its turn comes when its round has become `later`.
spec fn Sheet.has_rows(self, later: Round, rows: [Record]) -> Bool {
  match @source {
    :ended(households) => rows == @subscriber.subscription.selected(0, households.value)
    :open(asker, published) => rows == later.sample_through(asker, published)
  }
}

// Whatever the class does meanwhile, the rows are the subscriber's whole sample as it was.
pub proof fn rows_are_the_sample(sheet: Sheet, round: Round, later: Round, rows: [Record]) {
  require sheet.is_from(round), later.continues(round), sheet.has_rows(later, rows)

  claim rows == round.sample_through(sheet.subscriber.student, round.population.size)
}

// So once a round has all of its households, they give her size and her estimate in the results.
pub proof fn rows_match_the_results(
  sheet: Sheet,
  round: Round,
  rows: [Record],
  comparison: Comparison,
) {
  require sheet.is_from(round), sheet.has_rows(round, rows), round.is_compared_in(comparison)

  claim every section in comparison.sections {
    every entry in section.entries {
      if entry.subscriber.student == sheet.subscriber.student { entry.is_made_from(rows) }
    }
  }
}

// Works on another thread, so that the class carries on. Returns none if it's canceled.
pub fn Sheet.reply(self) -> Text? {
  // The rows are the ones that `has_rows` describes.
  claim before wording.table_lines(round, subscriber, rows) {
    round == @round and subscriber == @subscriber and match @source {
      :ended(households) => rows == @subscriber.subscription.selected(0, households.value)
      :open(_, _) => last own_records returned some(records) and rows == records
    }
  }

  claim before own_records(asker, round, published) {
    round == @round and @source == :open(asker, published)
  }

  match @source {
    :ended(households) => cores.compute(() => {
      wording.table_lines(@round, @subscriber, @subscriber.subscription.sample(0, households.value))
    })
    :open(asker, published) => try slots.run_when_free(
      "tables",
      () => copies_at_once,
      forever,
      () => {
        records = own_records(asker, @round, published) else return Refusal.no_results.line()
        cores.compute(() => wording.table_lines(@round, @subscriber, records))
      },
    )
  }
}

// privacy.stet proves what this may show, so keep it to the one call.
fn own_records(asker: Name, round: Int, published: Size) -> List<Record>? {
  shared_state.read(Shared, room => room.copy_sample(asker, round, published))
}
