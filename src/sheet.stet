// One subscriber's sample, as a table for a spreadsheet. It has all that it takes to write the
// rows, so they're the same whatever the class does meanwhile.
import cores
import ./comparison { Subscriber }
import ./household { Household }
import ./sampling { Record }
import ./wording

// An ended round's households are shared, but the open round's never leave the classroom.
pub type Source = ended(households: Frozen<List<Household>>) | open(records: Frozen<List<Record>>)

pub data Sheet { round: Int, subscriber: Subscriber, source: Source }

// Works on another thread, so that the class carries on. Returns none if it's canceled.
pub fn Sheet.reply(self) -> Text? {
  cores.compute(() => match @source {
    :ended(households) =>
      wording.table_lines(@round, @subscriber, @subscriber.subscription.sample(0, households.value))
    :open(records) => wording.table_lines(@round, @subscriber, records.value)
  })
}
