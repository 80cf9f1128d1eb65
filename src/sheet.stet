// One subscriber's sample, as a table for a spreadsheet. It has all that it takes to write the
// rows, so they're the same whatever the class does meanwhile.
import cores
import ./comparison { Subscriber }
import ./household { Household }
import ./wording

pub data Sheet { round: Int, subscriber: Subscriber, households: Frozen<List<Household>> }

// Works on another thread, so that the class carries on. Returns none if it's canceled.
pub fn Sheet.reply(self) -> Text? {
  cores.compute(
    () => wording.table_lines(
      @round,
      @subscriber,
      @subscriber.subscription.sample(0, @households.value),
    )
  )
}
