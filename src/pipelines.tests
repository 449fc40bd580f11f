test "stages keep their order, and comments and blank lines are skipped" {
  expect parse("# chat\ngateway: g1  g2 # two of them\n\n filter :f1\r\n").stages
    == [Stage { name: "gateway", senders: ["g1", "g2"] }, Stage { name: "filter", senders: ["f1"] }]
}

expect parse("push: # they join\n").stages == [Stage { name: "push", senders: [] }]

test "a mistake is reported with its line" {
  (text, reason) = each(
    ("# nothing\n", "no stages"),
    ("a: x\nb", "line 2: expected STAGE: SENDER..."),
    ("a x", "line 1: expected STAGE: SENDER..."),
    ("a: x x", "line 1: a sender is listed twice"),
    ("a: x\n\na: y", "line 3: the stage a is listed twice"),
    ("a: x,y", "line 1: a name has 1 to 64 letters, digits, '-', '_' or '.'"),
  )
  expect parse(text) fails e and e.reason == reason
}

fn file_of(stages: Size, senders_each: Size) -> Text {
  senders = List.filled_by(senders_each, i => "s{i}").join(" ")
  List.filled_by(stages, i => "stage{i}: {senders}").join("\n")
}

expect parse(file_of(32, 1)).stages.size == 32
expect parse(file_of(33, 1)) fails e and e.reason == "more than 32 stages"
expect parse(file_of(2, 500)).stages.size == 2
expect parse(file_of(7, 143)) fails e and e.reason == "more than 1000 senders"
