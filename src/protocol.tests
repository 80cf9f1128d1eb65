expect parse_command("publish  Elm middle 1000000000")
  == :publish(Household { neighborhood: "elm", group: :middle, income: 1_000_000_000 })

expect parse_command(
  each("publish", "publish elm low", "publish elm rich 5", "publish a low 5 6")
) fails :bad_household

expect parse_command(
  "publish elm low {each("-1", "1.5", "1000000001", "99999999999999999999")}"
) fails :bad_income

expect parse_command("publish elm=1 low 5") fails :bad_name

test "no line crashes a parser" (line: Text) {
  _ = parse_sign_in(line) catch _ {}
  _ = parse_command(line) catch _ {}
}
