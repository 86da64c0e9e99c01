import ./sketches

fn shown(sketch: Str, notes: Str = "") -> Text {
  sketches.timeline(sketch, notes).facts
    .map(fact => match fact {
      :confirmed(value) => "{value}"
      :presumed(value) => "({value})"
      :unknown => "?"
    })
    .join(" ")
}

expect shown("") == ""
expect shown("...") == "? ? ?"
expect shown("1..1") == "1 (1) (1) 1"
expect shown("1..2") == "1 ? ? 2"
expect shown("..1..") == "? ? 1 (1) (1)"
expect shown("1.1.2.") == "1 (1) 1 ? 2 (2)"

// A value that changed and changed back isn't presumed across the change.
expect shown("1.2.1") == "1 ? 2 ? 1"

// A contradiction leaves its neighbors in doubt, whichever side they'd take.
expect shown("1.!.1.1") == "1 ? ? ? 1 (1) 1"
expect shown("1!.") == "1 ? ?"

// A noted change casts doubt until the next test, even one that finds the old value.
expect shown("1....", notes: "..2..") == "1 (1) ? ? ?"
expect shown("1...1.", notes: "..?...") == "1 (1) ? ? 1 (1)"
expect shown("1.1..", notes: "..2..") == "1 (1) 1 (1) (1)"

// It gives no patch a value, even where the tests bear it out.
expect shown("1...2", notes: "..2..") == "1 ? ? ? 2"
expect shown("1...2", notes: "....2") == "1 ? ? ? 2"
expect shown("...", notes: "2..") == "? ? ?"

test "a majority doesn't settle a contradiction, in any order" {
  odd_one = each(0..3)
  tests = List.filled_by(3, at => {
    Test { patch: 0, value: sketches.number(if at == odd_one { '2' } else { '1' }) }
  })

  expect Timeline(1, tests, []).facts == [:unknown]
}
