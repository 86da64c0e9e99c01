// What a test can find a statistic to be. It's sent and stored as text, such as "12.5" or "absent",
// and each value has one spelling there, so 12.50 never disagrees with 12.5.
import json { Json }

type Number = Decimal(6)
type Amount = Number where -1_000_000_000_000 <= it <= 1_000_000_000_000

// `absent` means that the patch has no such item or statistic. So the patch that added an item is
// narrowed down like any other change.
pub type Value = number(Amount) | absent

pub Value is Shown {
  fn text(self) -> Text {
    match self {
      :number(amount) => amount.text().without_trailing_zeros()
      :absent => "absent"
    }
  }
}

pub Value is FromText {
  is_number = true
  misfit = "must be \"absent\", or a number within a trillion of zero with up to 6 decimal places"

  fn read(text: Str) -> Value? {
    if text == "absent" { return :absent }
    :number(try Amount.of(try Number.read(text)))
  }
}

test "a value reads back from its text" (value: Value) { expect Value.read("{value}") == value }

test "equal numbers have one spelling" {
  for (sent, shown) in [("12.50", "12.5"), (`"12.5"`, "12.5"), ("100", "100"), ("-0.0", "0")] {
    expect json.encode(json.decode<Value>(sent)) == json.quote(shown)
  }
}

test "a value is never rounded to fit" {
  for sent in ["0.0000001", "1000000000001", "1e400", `"NaN"`, `""`, "null"] {
    expect json.try_decode<Value>(sent) is none
  }
}
