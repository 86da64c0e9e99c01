import ./sketches

fn choose(drawn: [Str]) -> Choice? {
  var tally = Tally(drawn[0].size)
  for sketch in drawn { tally.add(sketches.timeline(sketch)) }
  tally.best(out_count: drawn[0].size)
}

fn next_patch(sketch: Str) -> Size? { choose([sketch])?.patch }

expect next_patch("1.....2") == 3
expect next_patch("1.2.....3") == 5

// Unknown patches come before presumed ones, however many those are.
expect next_patch("1.2........") == 1
expect next_patch("1....") == 4
expect next_patch("1...1") == 2

// The oldest patch may clear all that follow it.
expect next_patch("....") == 0
expect next_patch("...1") == 0

// A disputed patch is for a moderator, so the test goes next to it.
expect next_patch("1...!") == 3
expect next_patch("!...1") == 1
expect next_patch("1!2") is none
expect next_patch("") is none

test "the patch that helps several statistics wins, and leads with the one that it helps most" {
  expect choose(["1.2222", "111.22", "11...2"]) == Choice {
    patch: 3,
    total: Gain { clears_unknown: 3 },
    lead: Lead { statistic: 2, gain: Gain { clears_unknown: 2 } },
  }
}

// How many notes a test of each patch would check.
fn notes_checked(sketch: Str, notes: Str) -> Text {
  gains(sketches.timeline(sketch, notes)).map(gain => "{gain.checks_notes}").join("")
}

// The patch before a change only counts if it's unknown, and a tested patch never does.
expect notes_checked("1....", "...2.") == "00010"
expect notes_checked("1..2.", "...2.") == "00100"
expect notes_checked("1..1.", "...2.") == "00000"
expect notes_checked("1.!..", "...2.") == "00010"

// An earlier change may be what makes it unknown, and a statistic counts once between two changes.
expect notes_checked("1.....", ".2..3.") == "010110"
expect notes_checked("1..", ".23") == "011"

fn with_test(sketch: Str, patch: Size, digit: Str) -> Text {
  "{sketch[..patch]}{digit}{sketch[patch + 1..]}"
}

fn unknown_count(sketch: Str) -> Int {
  sketches.timeline(sketch).facts.count(fact => fact is :unknown)
}

test "following the suggestions finds a change among 127 patches in 7 tests" {
  changed_at = each(1..=128)
  var sketch = "1{".".repeat(127)}2"
  for _ in 0..7 {
    patch = next_patch(sketch) else panic("some patches are untested")
    sketch = with_test(sketch, patch, if patch < changed_at { "1" } else { "2" })
  }

  expect unknown_count(sketch) == 0
}

// This measures each gain by making the test, for every timeline of five patches.
test "a test clears as many unknown patches as it promised" {
  var sketch = ""
  for _ in 0..5 { sketch.add(each(".", "1", "2", "!")) }

  for patch, gain in gains(sketches.timeline(sketch)) {
    if gain.clears_unknown == 0 { continue }
    ends = [
      sketch[..patch].trim_chars(".").last_bytes(1),
      sketch[patch..].trim_chars(".").first_bytes(1),
    ]
    neighbors = ends.filter(mark => mark == "1" or mark == "2")
    outcomes: List<Str> = if neighbors.is_empty() { ["3"] } else { neighbors }
    cleared =
      outcomes.map(digit => unknown_count(sketch) - unknown_count(with_test(sketch, patch, digit)))
    expect cleared.min() == gain.clears_unknown
  }
}

// The statistics to test on a patch, by their places in `drawn`, which has their tests and notes.
fn to_test(patch: Size, drawn: [(Str, Str)]) -> List<Size> {
  var worklist = Worklist(patch)
  for (sketch, notes) in drawn { worklist.add(sketches.timeline(sketch, notes)) }
  worklist.ranked().map(task => task.statistic)
}

// Notes come first, then unknown patches, and then presumed ones, however many those are.
expect to_test(3, [("1....", ""), ("..1.2", ""), (".....", ""), ("..1..", "...2.")]) == [3, 2, 1, 0]
expect to_test(3, [("..1..", ""), ("1....", ""), ("..1..", ""), ("1....", "")]) == [1, 3, 0, 2]

// Nobody is sent to repeat a test, even if it's disputed or there's a note to check.
expect to_test(1, [(".1.", ""), (".!.", ".2."), ("!..", "")]) == [2]
expect to_test(0, []).is_empty()
