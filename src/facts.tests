import ./sketches

fn shown(sketch: Str) -> Text {
  sketches.timeline(sketch).facts
    .map(fact => match fact {
      :confirmed(value) => "{value}"
      :presumed(value) => "({value})"
      :unknown => "?"
    })
    .join(" ")
}

expect shown("") == ""
expect shown("...") == "? ? ?"
expect shown("1..1") == "1 (1) (1) 1"
expect shown("1..2") == "1 ? ? 2"
expect shown("..1..") == "? ? 1 (1) (1)"
expect shown("1.1.2.") == "1 (1) 1 ? 2 (2)"

// A value that changed and changed back isn't presumed across the change.
expect shown("1.2.1") == "1 ? 2 ? 1"

// A contradiction leaves its neighbors in doubt, whichever side they'd take.
expect shown("1.!.1.1") == "1 ? ? ? 1 (1) 1"
expect shown("1!.") == "1 ? ?"

test "a majority doesn't settle a contradiction, in any order" {
  odd_one = each(0..3)
  tests = List.filled_by(3, at => {
    Test { patch: 0, value: sketches.number(if at == odd_one { '2' } else { '1' }) }
  })

  expect Timeline(1, tests).facts == [:unknown]
}
