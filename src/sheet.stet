// One subscriber's sample, as a table for a spreadsheet. It's never held whole: each page of the
// round's households becomes rows once the asker has taken the ones before.
import cores
import server/listener
import ./comparison { Comparison, Subscriber }
import ./household { Household, max_households }
import ./pages { Snapshot, page_size }
import ./round { Round }
import ./sampling { Record, pieces_join_up }
import ./wording

// The households may be the open round's, so all that leaves this module is the subscriber's rows.
pub type Sheet {
  pub readonly round: Int,
  pub readonly subscriber: Subscriber,
  households: Snapshot,
}
  claim @households.all.size <= max_households

pub fn Sheet.new(round: Round, subscriber: Subscriber) -> Sheet {
  claim result.round == round.number and result.subscriber == subscriber
  claim result.population() == round.population()

  Sheet { round: round.number, subscriber, households: round.snapshot() }
}

pub spec fn Sheet.population(self) -> [Household] { @households.all }

// Whether the sheet is for a subscriber of this round, and covers all of its households so far.
pub spec fn Sheet.is_from(self, round: Round) -> Bool {
  round.subscription_of(@subscriber.student) == @subscriber.subscription
    and @population() == round.population()
}

pub spec fn Sheet.rows(self) -> [Record] { @subscriber.subscription.selected(0, @population()) }

spec fn Sheet.rows_before(self, page: Int) -> [Record] {
  @subscriber.subscription.selected(0, @population()[..min(page_size * page, @population().size)])
}

// The rows are the subscriber's whole sample as it was.
pub proof fn rows_are_the_sample(sheet: Sheet, round: Round) {
  require sheet.is_from(round)

  claim sheet.rows() == round.sample_through(sheet.subscriber.student, round.population().size)
}

// So once a round has all of its households, they give her size and her estimate in the results.
pub proof fn rows_match_the_results(sheet: Sheet, round: Round, comparison: Comparison) {
  require sheet.is_from(round), round.is_compared_in(comparison)

  claim every section in comparison.sections {
    every entry in section.entries {
      if entry.subscriber.student == sheet.subscriber.student { entry.is_made_from(sheet.rows()) }
    }
  }
}

pub fn Sheet.page_count(self) -> Size { @households.page_count() }

// Passes the table to `write` a piece at a time.
pub fn Sheet.send(self, write: fn(Str) fails listener.EndReason) {
  claim before wording.table_heading(round, subscriber, size) {
    round == @round and subscriber == @subscriber and size == @rows().size
  }

  // Each page is taken once and in order, and the table only ends after the last row.
  claim before Sheet.piece(_, page) { page == Sheet.piece.calls.size }
  claim if succeeds { @rows_before(Sheet.piece.calls.size) == @rows() }

  write(wording.table_heading(@round, @subscriber, compute(() => @size())))
  for page in 0..@page_count() {
    invariant Sheet.piece.calls.size == page

    write(@piece(page))
  }

  write("done sample\n")
}

fn Sheet.piece(self, page: Size) -> Text {
  require page < @page_count()

  // Its rows carry on from those of the pages before it, with no gap or repeat.
  claim before wording.row_lines(rows) { @rows_before(page) + rows == @rows_before(page + 1) }

  proof pages_join_up(self, page)
  compute(
    () => wording.row_lines(
      @subscriber.subscription.sample(page_size * page, @households.page(page))
    )
  )
}

// Lets the class carry on. Only a shutdown cancels it, and no goodbye may go inside a table.
fn compute<T: Copy + Owned>(work: pure fn() -> T) -> T {
  cores.compute(work) else fail listener.EndReason.aborted
}

fn Sheet.size(self) -> Size {
  claim result == @rows().size

  var size = 0
  for page in 0..@page_count() {
    invariant size == @rows_before(page).size

    proof pages_join_up(self, page)
    size += @subscriber.subscription.sample_size(page_size * page, @households.page(page))
  }

  size
}

proof fn pages_join_up(sheet: Sheet, page: Size) {
  require page < sheet.page_count()

  spec subscription = sheet.subscriber.subscription
  claim sheet.rows_before(page)
      + subscription.selected(page_size * page, sheet.households.page(page))
    == sheet.rows_before(page + 1)

  pieces_join_up(subscription, sheet.population()[..page_size * page], sheet.households.page(page))
}
