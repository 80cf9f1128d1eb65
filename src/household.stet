// A made-up household, as the teacher publishes it.
import ./name { Name }

pub const max_households = 100_000  // in one round
pub const max_income = 1_000_000_000

pub type Group = low | middle | high
pub type Income = Int where 0 <= it <= max_income
pub data Household { neighborhood: Name, group: Group, income: Income }

// A household's place in its round. The first one published is number 1.
pub type Number = Int where 1 <= it <= max_households
