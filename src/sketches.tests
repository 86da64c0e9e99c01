// Timelines written as text, with a character for each patch.
import ./facts { Change, Test, Timeline }
import ./values { Value }

pub fn number(digit: u8) -> Value { Value.read("{Char(digit)}") else panic("that's no digit") }

// A digit is a test that found it, '!' is two tests that found 1 and 2, and '.' is no test. In
// `notes`, a digit is a change to it, '?' is a change with no value, and '.' is no change.
pub fn timeline(sketch: Str, notes: Str = "") -> Timeline {
  var tests = List<Test>()
  for patch, mark in sketch.bytes {
    digits: List<u8> = match mark {
      '.' => []
      '!' => ['1', '2']
      else => [mark]
    }

    for digit in digits { tests.push(Test { patch, value: number(digit) }) }
  }

  var changes = List<Change>()
  for patch, mark in notes.bytes {
    if mark == '.' { continue }
    changes.push(Change { patch, value: if mark == '?' { none } else { number(mark) } })
  }

  Timeline(sketch.size, tests, changes)
}
