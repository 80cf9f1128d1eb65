// Decides whether there's memory for one more table. Tables of one round share its pages, but a
// slow reader keeps them in memory after the classroom has let the round go.
import runtime
import server/config
import ./classroom { kept_rounds }
import ./pages { page_size }

// Enough for a page of households with the longest names, or for its rows.
const page_bytes = 80 * page_size

const own_pages = 2       // a table's copy of the last page, and the rows that are on their way
const working_copies = 3  // of a round, which is enough to publish and end one
const kept_copies = 2     // of each round that has ended: its pages and its flat copy

data Need { round: Int, pages: Size }
type InProgress { needs: List<Need> = [] }

shared port Tables = InProgress { load_with, add, remove }
default Tables = InProgress {}

// How many tables are on their way, and the memory that they share.
data Load { tables: Size, pages_per_round: List<Size> }

// What the load would be with one more table.
fn InProgress.load_with(self, need: Need) -> Load {
  needs = @needs + [need]
  var pages = Map<Int, Size>()
  for each in needs {
    pages[each.round] = max(pages.get(each.round) else 0, each.pages)
  }

  Load { tables: needs.size, pages_per_round: pages.values() }
}

fn InProgress.add(edit self, need: Need) { @needs.push(need) }

fn InProgress.remove(edit self, need: Need) {
  if @needs.find(need) is some(at) { @needs.swap_remove(at) }
}

// The teacher has to be able to go on holding rounds like these, for as long as the readers stall.
fn Load.fits(self) -> Bool {
  largest = @pages_per_round.max() else return true
  pages = @pages_per_round.sum() + own_pages * @tables + working_copies * largest
  if not config.has_memory_for_growth(pages * page_bytes) { return false }

  // The classroom may have yet to fill up. One round is let off, or a broker that's too small for a
  // full classroom could never give a table. Stet begins to stop tasks just above 70% of the limit.
  limit = runtime.read(:memory_limit) else return true
  @pages_per_round.size == 1
    or (pages + kept_rounds * kept_copies * largest) * page_bytes <= limit / 100 * 70
}

// A table is counted until this is dropped, however its connection ends.
pub unique type Allowance { need: Need } cleanup Tables.remove(need)

// This never waits, so no other table can take the room between the test and the grant.
pub fn request(round: Int, pages: Size) -> Allowance? {
  need = Need { round, pages }
  if not Tables.load_with(need).fits() { return none }
  Tables.add(need)
  Allowance { need }
}
