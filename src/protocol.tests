import ./sampling { Subscription }
import ./wording

expect parse_command("publish  Elm middle 1000000000")
  == :publish(Household { neighborhood: "elm", group: :middle, income: 1_000_000_000 })

expect parse_command(
  each("publish", "publish elm low", "publish elm rich 5", "publish a low 5 6")
) fails :bad_household

expect parse_command(
  "publish elm low {each("-1", "1.5", "1000000001", "99999999999999999999")}"
) fails :bad_income

expect parse_command("publish elm=1 low 5") fails :bad_name
expect parse_sign_in("join ann=1") == :join(none, [])

expect parse_command("subscribe random 2.5%") == :subscribe(:random(2.5), none)

expect parse_command("subscribe stratified high=3% low=1% middle=2% seed=0")
  == :subscribe(:stratified(1, 2, 3), 0)

expect parse_command(
  "subscribe cluster {each("0%", "0.001%", "100.01%", "-5%", "0.5", "%")}"
) fails :bad_rate

expect parse_command("subscribe systematic {each("0", "10001", "10%")}") fails :bad_step

expect parse_command(
  "subscribe random 5% seed={each("", "-1", "9223372036854775808")}"
) fails :bad_seed

expect parse_command(
  "subscribe {each("", "seed=1", "lucky 5%", "stratified low=1%", "stratified low=1% low=2% high=3%")}"
) fails :bad_method

expect parse_command(
  "results {each("x", "-1", "+1", "1.0", "2 3", "9223372036854775808", "9".repeat(30))}"
) fails :no_results

expect parse_command("explain") == :explain(none, none)
expect parse_command("explain round=3") == :explain(none, 3)
expect parse_command("explain {each("Ann round=3", "round=3 ann")}") == :explain("ann", 3)
expect parse_command("explain ann round={each("", "x", "-1", "9".repeat(30))}") fails :no_results

test "a subscription reads back as the broker words it" (subscription: Subscription) {
  expect parse_command("subscribe {wording.subscription_text(subscription)}")
    == :subscribe(subscription.method, subscription.seed)
}

test "no line crashes a parser" (line: Text) {
  _ = parse_sign_in(line) catch _ {}
  _ = parse_command(line) catch _ {}
}
