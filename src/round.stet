// One round: the households that have been published in it.
import shared_state { Queue, Visitor }
import ./household { Household, Number, max_households }
import ./refusal { Refusal }

pub type Round { pub readonly number: Int, households: Queue<Household> = Queue() }

pub fn Round.new(number: Int) -> Round { Round { number } }

pub fn Round.visit_tables(edit self, edit visitor: Visitor) { @households.visit(edit visitor) }

pub fn Round.household_count(self) -> Size { @households.size() }

pub fn Round.publish(edit self, household: Household) -> Number {
  if @households.size() >= max_households { fail Refusal.round_full }
  @households.push_back(household)
  @households.size()
}
