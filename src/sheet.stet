// One subscriber's sample, as a table for a spreadsheet.
import cores
import shared_state
import server/slots
import ./classroom { Shared }
import ./comparison { Subscriber }
import ./household { Household }
import ./name { Name }
import ./refusal { Refusal }
import ./sampling { Record }
import ./wording

// A sample of the open round is copied out on the class's own thread. If a full class's were all
// copied at once, that would hold it up for seconds, and take gigabytes.
const copies_at_once = 4

// An ended round's households are shared, but the open round's never leave the classroom. There the
// rows are the asker's own records, of the households that had been published when she asked.
pub type Source = ended(households: Frozen<List<Household>>) | open(asker: Name, published: Size)

pub data Sheet { round: Int, subscriber: Subscriber, source: Source }

// Works on another thread, so that the class carries on. Returns none if it's canceled.
pub fn Sheet.reply(self) -> Text? {
  match @source {
    :ended(households) => cores.compute(() => {
      wording.table_lines(@round, @subscriber, @subscriber.subscription.sample(0, households.value))
    })
    :open(asker, published) => try slots.run_when_free(
      "tables",
      () => copies_at_once,
      forever,
      () => {
        records = own_records(asker, @round, published) else return Refusal.no_results.line()
        cores.compute(() => wording.table_lines(@round, @subscriber, records))
      },
    )
  }
}

// privacy.stet proves what this may show, so keep it to the one call.
fn own_records(asker: Name, round: Int, published: Size) -> List<Record>? {
  shared_state.read(Shared, room => room.copy_sample(asker, round, published))
}
