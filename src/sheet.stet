// One subscriber's sample, as a table for a spreadsheet. It's never held whole: each page of the
// round's households becomes rows once the asker has taken the ones before.
import cores
import server/listener
import ./comparison { Comparison, Subscriber }
import ./household { Household, max_households }
import ./pages { Snapshot, page_size }
import ./round { Round }
import ./sampling { Record }
import ./wording

// The households may be the open round's, so all that leaves this module is the subscriber's rows.
pub type Sheet {
  pub readonly round: Int,
  pub readonly subscriber: Subscriber,
  households: Snapshot,
}
  claim @households.all.size <= max_households

pub fn Sheet.new(round: Round, subscriber: Subscriber) -> Sheet {
  claim result.round == round.number and result.subscriber == subscriber
  claim result.population() == round.population

  Sheet { round: round.number, subscriber, households: round.snapshot() }
}

pub spec fn Sheet.population(self) -> [Household] { @households.all }

// Whether the sheet is for a subscriber of this round, and covers all of its households so far.
pub spec fn Sheet.is_from(self, round: Round) -> Bool {
  round.subscription_of(@subscriber.student) == @subscriber.subscription
    and @population() == round.population
}

pub spec fn Sheet.rows(self) -> [Record] { @subscriber.subscription.selected(0, @population()) }

// The rows are the subscriber's whole sample as it was.
pub proof fn rows_are_the_sample(sheet: Sheet, round: Round) {
  require sheet.is_from(round)

  claim sheet.rows() == round.sample_through(sheet.subscriber.student, round.population.size)
}

// So once a round has all of its households, they give her size and her estimate in the results.
pub proof fn rows_match_the_results(sheet: Sheet, round: Round, comparison: Comparison) {
  require sheet.is_from(round), round.is_compared_in(comparison)

  claim every section in comparison.sections {
    every entry in section.entries {
      if entry.subscriber.student == sheet.subscriber.student { entry.is_made_from(sheet.rows()) }
    }
  }
}

pub fn Sheet.page_count(self) -> Size { @households.page_count() }

// Passes the table to `write` a piece at a time.
pub fn Sheet.send(self, write: fn(Str) fails listener.EndReason) {
  size = compute(() => @size())
  write(wording.table_heading(@round, @subscriber, size))
  for page in 0..@page_count() { write(compute(() => wording.row_lines(@rows_of(page)))) }

  write("done sample\n")
}

// Lets the class carry on. Only a shutdown cancels it, and no goodbye may go inside a table.
fn compute<T: Copy + Owned>(work: pure fn() -> T) -> T {
  cores.compute(work) else fail listener.EndReason.aborted
}

fn Sheet.size(self) -> Size {
  var size = 0
  for page in 0..@page_count() {
    size += @subscriber.subscription.sample_size(page_size * page, @households.page(page))
  }

  size
}

fn Sheet.rows_of(self, page: Size) -> List<Record> {
  require page < @page_count()

  @subscriber.subscription.sample(page_size * page, @households.page(page))
}
