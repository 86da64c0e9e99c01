// Whether a guide holds on a patch.
import ./facts { Fact }
import ./values { Value }

// A value that a guide cites, beside what the wiki says of that statistic on the patch.
// `is_refuted` if a noted change or a dispute speaks for the patch, and goes against that value.
pub data Check { cited: Value, fact: Fact, is_refuted: Bool }

pub type Standing = confirmed | presumed | unknown | outdated

// Whether the wiki shows a different value from the one that's cited, or shows none and refutes it.
pub fn Check.is_outdated(self) -> Bool {
  claim result
    == (@fact != :confirmed(@cited)
      and @fact != :presumed(@cited)
      and (@fact != :unknown or @is_refuted))

  match @fact {
    :confirmed(value) | :presumed(value) => value != @cited
    :unknown => @is_refuted
  }
}

// A guide is only as good as its weakest citation.
pub fn of(checks: [Check]) -> Standing {
  require not checks.is_empty()
  claim (result is :confirmed) == every check in checks { check.fact == :confirmed(check.cited) }
  claim (result is :outdated) == any check in checks { check.is_outdated() }

  // A reader is never told that a guide holds while the item table shows another value, or none.
  claim result.holds() == every check in checks {
    check.fact == :confirmed(check.cited) or check.fact == :presumed(check.cited)
  }

  if checks.any(check => check.is_outdated()) { return :outdated }
  if checks.any(check => check.fact is :unknown) { return :unknown }
  if checks.any(check => check.fact is :presumed(_)) { :presumed } else { :confirmed }
}

pub fn Standing.holds(self) -> Bool { self is :confirmed | :presumed }
