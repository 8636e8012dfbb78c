import ./parser

fn three_cooks() -> Level { parser.parse("cook Ada Bo\nstop\nstop\nstop\ncook Cy") }

test "cooks may come in any order" {
  hat = parse(each("1:1-3,2:2-2", "2:2-2,1:1-3"), three_cooks())
  expect hat.stretches
    == [Stretch { first: 0, last: 2 }, Stretch { first: 1, last: 1 }, none, none, none]
}

fn refusal(text: Str) -> Text {
  _ = parse(text, three_cooks()) catch BadHat(bad) { return bad.reason }
  "accepted"
}

test refusal {
  "0:1-1"             => "there's no cook 0"
  "4:1-1"             => "there's no cook 4"
  "257:1-1"           => "there's no cook 257"
  "1:0-1"             => "cook 1 has no step 0"
  "1:1-4"             => "cook 1 has no step 4"
  "1:1-257"           => "cook 1 has no step 257"
  "3:1-1"             => "cook 3 has no step 1"
  "1:3-2"             => "the stretch 3-2 runs backward"
  "1:1-1,2:1-1,1:1-1" => "cook 1 is named twice"
}

test "any other form is refused" {
  text = each(
    "",
    "1",
    "1:1",
    "1:1-",
    "1:-1",
    ":1-1",
    "1-1",
    "1:1-2-3",
    "1:1:1-2",
    "1:1-1,",
    ",1:1-1",
    "1:1-1, 2:1-1",
    "+1:1-1",
    "1:+1-1",
    "Ada:1-1",
    "1:1-99999999999999999999",
  )

  expect refusal(text).starts_with("expected COOK:FIRST-LAST")
}
