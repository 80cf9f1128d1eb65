import ./sampling { Subscription }
import ./wording

expect parse_command("publish  Elm middle 1000000000")
  == :publish(Household { neighborhood: "elm", group: :middle, income: 1_000_000_000 })

expect parse_command(
  each("publish", "publish elm low", "publish elm rich 5", "publish a low 5 6")
) fails :bad_household

expect parse_command(
  "publish elm low {each("-1", "1.5", "1000000001", "99999999999999999999")}"
) fails :bad_income

expect parse_command("publish elm=1 low 5") fails :bad_name
expect parse_sign_in("join ann=1") == :join(none, [])

expect parse_command("subscribe random 2.5%") == :subscribe(:random(2.5), none)

expect parse_command("subscribe stratified high=3% low=1% middle=2% seed=0")
  == :subscribe(:stratified(1, 2, 3), 0)

expect parse_command(
  "subscribe cluster {each("0%", "0.001%", "100.01%", "-5%", "0.5", "%")}"
) fails :bad_rate

expect parse_command("subscribe systematic {each("0", "10001", "10%")}") fails :bad_step

expect parse_command(
  "subscribe random 5% seed={each("", "-1", "9223372036854775808")}"
) fails :bad_seed

expect parse_command(
  "subscribe {each("", "seed=1", "lucky 5%", "stratified low=1%", "stratified low=1% low=2% high=3%")}"
) fails :bad_method("subscribe")

expect parse_command(
  "results {each("x", "-1", "+1", "1.0", "2 3", "9223372036854775808", "9".repeat(30))}"
) fails :no_results

expect parse_command("explain") == :explain(none, none)
expect parse_command("explain round=3") == :explain(none, 3)
expect parse_command("explain {each("Ann round=3", "round=3 ann")}") == :explain("ann", 3)
expect parse_command("explain ann round={each("", "x", "-1", "9".repeat(30))}") fails :no_results

expect parse_command("sample") == :sample(none, none)
expect parse_command("sample {each("Ann round=3", "round=3 ann")}") == :sample("ann", 3)
expect parse_command("sample ann round={each("", "x", "-1", "9".repeat(30))}") fails :no_results

expect parse_command("repeat cluster 100%")
  == :repeat(Plan { method: :cluster(100), first_seed: 1, times: 100 }, none)

expect parse_command(
  "repeat systematic 1 {each("times=10000 seed=0 round=2", "round=2 seed=0 times=10000")}"
) == :repeat(Plan { method: :systematic(1), first_seed: 0, times: 10_000 }, 2)

expect parse_command(
  "repeat random 5% round=x times={each("", "0", "10001", "-1", "1.0")}"
) fails :bad_times

expect parse_command("repeat random 5% seed=9223372036854775708") succeeds

expect parse_command(
  "repeat random 5% round=x seed={each("", "-1", "9223372036854775709")}"
) fails :bad_seed

expect parse_command("repeat systematic 0 times=0 round=x") fails :bad_step

expect parse_command(
  "repeat random 5% {each("seed=1 seed=2", "times=1 times=2", "time=3")}"
) fails :bad_method("repeat")

test "a subscription reads back as the broker words it" (subscription: Subscription) {
  expect parse_command("subscribe {wording.subscription_text(subscription)}")
    == :subscribe(subscription.method, subscription.seed)
}

test "no line crashes a parser" (line: Text) {
  _ = parse_sign_in(line) catch _ {}
  _ = parse_command(line) catch _ {}
}

type Verb = status | publish | end | subscribe | results | explain | repeat | sample

const arguments: List<Text> = [
  "random", "randm", "systematic", "cluster", "stratified", "10", "10%", "low=5%", "middle=5%",
  "high=5", "seed=1", "times=2", "round=1", "elm", "low",
]

type ArgumentIndex = Int where 0 <= it < arguments.size
type Arguments = List<ArgumentIndex> where it.size <= 5

// Someone who obeys the advice mustn't end up doing something that she never meant to.
test "advice on what to write names the command that was typed" (verb: Verb, drawn: Arguments) {
  _ = parse_command("{verb.name} {drawn.map(index => arguments[index]).join(" ")}") catch refusal {
    if refusal.line().cut_text("write: ").1 is some(advice) {
      expect advice.starts_with("{verb.name} ")
    }
  }
}
