// Timelines written as text, with a character for each patch.
import ./facts { Test, Timeline }
import ./values { Value }

pub fn number(digit: u8) -> Value { Value.read("{Char(digit)}") else panic("that's no digit") }

// A digit is a test that found it, '!' is two tests that found 1 and 2, and '.' is no test.
pub fn timeline(sketch: Str) -> Timeline {
  var tests = List<Test>()
  for patch, mark in sketch.bytes {
    digits: List<u8> = match mark {
      '.' => []
      '!' => ['1', '2']
      else => [mark]
    }

    for digit in digits { tests.push(Test { patch, value: number(digit) }) }
  }

  Timeline(sketch.size, tests)
}
