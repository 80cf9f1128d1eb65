// A round's households, kept in pages that never change once they're full. So any number of tables
// can share them, while more are published and even after the round has gone.
import shared_state { Queue, Visitor }
import ./household { Household }

pub const page_size = 1024

type Page = Frozen<List<Household>>

pub type Pages {
  full: Frozen<List<Page>> = Frozen.of([]),
  rest: Queue<Household> = Queue(),
  // The households as a plain list, for claims. It takes no memory.
  pub readonly all: ProofOnly<List<Household>> = proof_only([]),
}
  claim @rest.size() < page_size and @all.size == page_size * @full.value.size + @rest.size()
  claim every number, page in @full.value { page.value == page_of(@all, number) }
  claim every index: Int {
    identical(@rest.get(index), @all[page_size * @full.value.size..].get(index))
  }

spec fn page_of(households: [Household], number: Int) -> [Household] {
  households[page_size * number..min(page_size * (number + 1), households.size)]
}

pub fn Pages.new() -> Pages {
  claim result.all.size == 0

  Pages {}
}

pub fn Pages.visit(edit self, edit visitor: Visitor) {
  claim @all == old @all

  @rest.visit(edit visitor)
}

pub fn Pages.size(self) -> Size {
  claim result == @all.size

  page_size * @full.value.size + @rest.size()
}

pub fn Pages.is_empty(self) -> Bool { @size() == 0 }

pub fn Pages.at(self, index: Size) -> Household {
  require index < @size()
  claim result == @all[index]

  page = @full.value.get(index / page_size) else {
    return @rest.get(index % page_size) else panic("it was published")
  }

  page.value[index % page_size]
}

pub fn Pages.push(edit self, household: Household) {
  claim @all == old @all + [household]

  @rest.push_back(household)
  @all = proof_only(@all + [household])
  if @rest.size() == page_size {
    page = to_page(@rest)
    @full.edit_value(full => full.push(page))
    @rest = Queue()
  }
}

fn to_page(households: Queue<Household>) -> Page {
  Frozen.of(
    List.filled_by(households.size(), i => households.get(i) else panic("it was published"))
  )
}

// The households that there were at one time. Only the last page, which isn't full, is a copy.
pub type Snapshot { pages: List<Page>, pub readonly all: ProofOnly<List<Household>> }
  claim @pages.size == @all.size / page_size + 1
  claim every number, page in @pages { page.value == page_of(@all, number) }

pub fn Pages.snapshot(self) -> Snapshot {
  claim result.all == @all

  Snapshot { pages: @full.value + [to_page(@rest)], all: @all }
}

pub fn Snapshot.page_count(self) -> Size { @pages.size }

pub fn Snapshot.page(self, number: Size) -> [Household] {
  require number < @page_count()
  claim result == page_of(@all, number)

  @pages[number].value
}
