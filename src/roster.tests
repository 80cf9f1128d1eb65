fn read(listed: [u8]) -> Roster { parse(listed, code => code == "t0ken") }

test "a code admits its own student, byte for byte, and nobody else" {
  roster = read("Ann:k7Qm,bob:p2:Xd")
  expect roster.admits("ann", "k7Qm") and roster.admits("bob", "p2:Xd")
  expect not roster.admits("ann", each("", "k7qm", "k7Q", "k7Qmm", "p2:Xd"))
  expect not roster.admits("eve", each("", "k7Qm"))
}

expect read("ann:{"c".repeat(64)}").admits("ann", "c".repeat(64))
expect read("ann:k7Qm,bob:K7qM").admits("bob", "K7qM")

expect read(
  "ann:k7Qm,{each("", ":p2Xd", " bob:p2Xd", "b=b:p2Xd", "{"b".repeat(33)}:p2Xd")}"
) fails Invalid { entry: 2, problem: :bad_name }

expect read(
  "ann{each("", ":", ":k7 Qm", ": k7Qm", ":k7\tQm", ":k7Qm\n", ":{"c".repeat(65)}", ":{"é".repeat(33)}")}"
) fails Invalid { entry: 1, problem: :bad_code }

expect read("ann:k7Qm,Ann:p2Xd") fails Invalid { entry: 2, problem: :repeated_name }
expect read("ann:k7Qm,bob:p2Xd,cat:k7Qm") fails Invalid { entry: 3, problem: :repeated_code }
expect read("ann:k7Qm,bob:t0ken") fails Invalid { entry: 2, problem: :teachers_token }

test "a roster takes 500 students, and no more" {
  listed = List.filled_by(500, i => "s{i}:c{i}").join(",")
  expect read(listed).admits("s499", "c499")
  expect read("{listed},one-more:code") fails Invalid { entry: 501, problem: :too_many }
}
