// Proves that, until a round ends, nothing that a client is told depends on the incomes outside its
// own sample. Each proof compares two classrooms that differ in those. Nothing calls this code.
import shared_state { Tx }
import ./classroom { Classroom, Client, Cursor, Delivery, FellBehind }
import ./commands { Reply }
import ./household { Household, max_households }
import ./name { Name }
import ./protocol { Command }
import ./refusal { Refusal }
import ./sampling { Seed, Subscription }

type Outcome<T, E> = replied(T) | refused(E)

// A refusal can give a secret away too, so those are compared as well.
fn outcome<T, E>(f: fn() -> T fails E) -> Outcome<T, E> {
  :replied(f() catch failure { return :refused(failure) })
}

// Whether the two are the same, apart from the rows of a table of the open round, which
// `tables_hide_incomes` covers.
spec fn are_alike(one: Outcome<Reply, Refusal>, other: Outcome<Reply, Refusal>, open: Int) -> Bool {
  :replied(:sheet(sheet)) = one else return identical(one, other)
  other is :replied(:sheet(other_sheet))
    and sheet.round == other_sheet.round
    and sheet.subscriber == other_sheet.subscriber
    and sheet.population().size == other_sheet.population().size
    and (sheet.round == open or sheet.population() == other_sheet.population())
}

// No command's reply depends on any household of the open round, but only on how many there are.
// And short of ending the round, none leaves a trace of them that a later reply could show.
pub fn replies_hide_households(
  edit one: Classroom,
  edit other: Classroom,
  edit tx: Tx,
  client: Client,
  command: Command,
  other_household: Household,
  seed: Seed,
) -> ProofOnly<Bool> fails nothing {
  proved require one.differs_only_in_households(other)
  claim result

  other_command = if command is :publish(_) { Command.publish(other_household) } else { command }
  reply = outcome(() => commands.apply(edit one, edit tx, client, command, seed))
  other_reply = outcome(() => commands.apply(edit other, edit tx, client, other_command, seed))
  proof_only(
    are_alike(reply, other_reply, one.open.number)
      and (one.differs_only_in_households(other) or (client is :teacher and command is :end))
  )
}

// Nor does joining, leaving or a broken connection.
pub fn joining_hides_households(
  edit one: Classroom,
  edit other: Classroom,
  joiner: Name,
  leaver: Name,
  has_broken: Bool,
) -> ProofOnly<Bool> fails nothing {
  proved require one.differs_only_in_households(other)
  claim result

  one.leave(leaver)
  other.leave(leaver)
  if has_broken {
    one.note_break()
    other.note_break()
  }

  is_same = outcome(() => one.join(joiner)) == outcome(() => other.join(joiner))
  proof_only(is_same and one.differs_only_in_households(other))
}

// Whether the two have the same households, apart from the incomes of those that the subscription
// doesn't select.
spec fn differ_only_in_unselected_incomes(
  subscription: Subscription,
  one: [Household],
  other: [Household],
) -> Bool {
  one.size == other.size <= max_households and every index, household in one {
    other[index].neighborhood == household.neighborhood
      and other[index].group == household.group
      and if subscription.selects(index + 1, household) { other[index] == household }
  }
}

// A teacher, or a student who hasn't subscribed, may not see any household.
spec fn look_alike_to(client: Client, one: Classroom, other: Classroom) -> Bool {
  one.differs_only_in_households(other)
    and if client is :student(student) and one.open.subscription_of(student) is some(subscription) {
      differ_only_in_unselected_incomes(
        subscription,
        one.open.population(),
        other.open.population(),
      )
    }
}

// A client is woken at the same times and sent the same things, whatever those incomes are.
pub fn deliveries_hide_incomes(
  one: Classroom,
  other: Classroom,
  client: Client,
  cursor: Cursor,
) -> ProofOnly<Bool> fails nothing {
  proved require look_alike_to(client, one, other)
  claim result

  spec households = one.open.population()
  proof if client is :student(student) and one.open.subscription_of(student) is some(subscription) {
    prove every end in cursor.skipped..=households.size {
      subscription.selected(cursor.skipped, households[cursor.skipped..end])
        == subscription.selected(cursor.skipped, other.open.population()[cursor.skipped..end])
    } by {
      // Wherever the next batch ends, its records are the same in both.
      samples_agree(subscription, households, other.open.population(), cursor.skipped, end)
    }
  }

  delivery = outcome(() => one.delivery(client, cursor))
  other_delivery = outcome(() => other.delivery(client, cursor))
  prove one.has_news(client, cursor) == other.has_news(client, cursor)
  prove one.first_cursor() == other.first_cursor()
  prove if cursor.round != one.open.number { identical(delivery, other_delivery) }
  prove if cursor.round == one.open.number { identical(delivery, other_delivery) }
  proof_only(
    identical(delivery, other_delivery)
      and one.has_news(client, cursor) == other.has_news(client, cursor)
      and one.first_cursor() == other.first_cursor()
  )
}

// Nor do they change the rows of a table that she asks for.
pub fn tables_hide_incomes(
  edit one: Classroom,
  edit other: Classroom,
  edit tx: Tx,
  client: Client,
  command: Command,
) -> ProofOnly<Bool> fails nothing {
  proved require look_alike_to(client, one, other), command is :sample(_, _)
  claim result

  proof if client is :student(student) and one.open.subscription_of(student) is some(subscription) {
    spec households = one.open.population()
    samples_agree(subscription, households, other.open.population(), 0, households.size)
  }

  reply = outcome(() => commands.apply(edit one, edit tx, client, command, 0))
  other_reply = outcome(() => commands.apply(edit other, edit tx, client, command, 0))
  proof_only(
    if reply is :replied(:sheet(sheet)) {
      other_reply is :replied(:sheet(other_sheet)) and sheet.rows() == other_sheet.rows()
    }
  )
}

proof fn samples_agree(
  subscription: Subscription,
  one: [Household],
  other: [Household],
  start: Int,
  end: Int,
) {
  require differ_only_in_unselected_incomes(subscription, one, other)
  claim if 0 <= start <= end <= one.size {
    subscription.selected(start, one[start..end]) == subscription.selected(start, other[start..end])
  }

  decreases end

  if 0 <= start < end <= one.size { samples_agree(subscription, one, other, start, end - 1) }
}
