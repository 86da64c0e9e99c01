// The whole rule for a guide's status on a patch. `grounds_of` picks out of a statistic's timeline
// what matters there, `judge` holds a citation against that, and the guide gets the `weakest`
// status of its citations.
import sql { Row }
import server/row_ids { Id }
import ./access { Statistics }
import ./facts { Change, Fact, Finding, Test, Timeline }
import ./guides { Citation }
import ./values { Value }

// ## What a citation is judged by

// What's known of one statistic on one patch.
pub data Grounds {
  fact: Fact,
  without_notes: Fact,

  // The disputed patch and the noted change that speak for this one.
  dispute: Size?,
  change: Change?,

  // An earlier patch's notes announced a value, and nobody has tested that patch or any later one.
  has_untested_announcement: Bool,
}

// A dispute speaks for its own patch, and for the later ones if none of those is tested.
spec fn speaks_for(findings: [Finding], disputed: Int, patch: Int) -> Bool {
  0 <= disputed <= patch < findings.size
    and findings[disputed] is :disputed
    and (disputed == patch
      or every later in disputed + 1..findings.size { findings[later] is :untested })
}

// The grounds on each patch.
pub fn grounds_of(timeline: Timeline) -> List<Grounds> {
  claim result.size == timeline.facts.size
  claim every patch, grounds in result {
    grounds.fact == timeline.facts[patch]
      and grounds.without_notes == timeline.without_notes[patch]
      and grounds.change == timeline.speaking[patch]
  }

  claim every patch, grounds in result {
    match grounds.dispute {
      some(disputed) => speaks_for(timeline.findings, disputed, patch)
      none => every disputed in 0..timeline.findings.size {
        not speaks_for(timeline.findings, disputed, patch)
      }
    }
  }

  claim every patch, grounds in result {
    grounds.has_untested_announcement == any earlier in 0..patch {
      timeline.noted[earlier] is some(change)
        and change.value is not none
        and every later in earlier..timeline.findings.size { timeline.findings[later] is :untested }
    }
  }

  last_tested = timeline.findings.find_last_where(finding => finding is not :untested)
  after_tests = if last_tested is some(last) { last + 1 } else { 0 }
  announced = first_announced(timeline.noted, from: after_tests)
  List.filled_by(timeline.facts.size, patch => {
    nearest = if last_tested is some(last) and last < patch { last } else { patch }
    Grounds {
      fact: timeline.facts[patch],
      without_notes: timeline.without_notes[patch],
      dispute: if timeline.findings[nearest] is :disputed { nearest } else { none },
      change: timeline.speaking[patch],
      has_untested_announcement: announced is some(first) and first < patch,
    }
  })
}

// The first patch whose notes announce a value, starting at `from`.
fn first_announced(noted: [Change?], from: Size) -> Size? {
  for patch in from..noted.size {
    if noted[patch] is some(change) and change.value is not none { return patch }
  }

  none
}

// A value for a statistic, on the disputed patch at that position. It's *taken* if a standing
// report has it.
pub data Side is Row { statistic_id: Id<Statistics>, patch: Size, value: Value }

// The side that a citation is on, if a dispute speaks for the patch.
pub fn side_of(citation: Citation, grounds: Grounds) -> Side? {
  Side { statistic_id: citation.statistic.id, patch: try grounds.dispute, value: citation.value }
}

// ## The rule

// The status of a guide, or of one of its citations, on a patch.
pub type GuideStatus = confirmed | presumed | unknown | outdated

pub fn GuideStatus.holds(self) -> Bool { self is :confirmed | :presumed }

// `taken` has to have the citation's side, if that's taken.
pub fn judge(citation: Citation, grounds: Grounds, taken: Set<Side>) -> GuideStatus {
  // A reader is never told that a citation holds while the item table shows another value, or none.
  claim (result is :confirmed) == (grounds.fact == :confirmed(citation.value))
  claim (result is :presumed) == (grounds.fact == :presumed(citation.value))
  claim (result is :outdated) == is_wrong(citation, grounds, taken)

  match grounds.fact {
    :confirmed(shown) => if shown == citation.value { :confirmed } else { :outdated }
    :presumed(shown) => if shown == citation.value { :presumed } else { :outdated }
    :unknown => if is_ruled_out(citation, grounds, taken) { :outdated } else { :unknown }
  }
}

// Where the wiki shows no value, a noted change or a dispute may still go against the cited one.
fn is_ruled_out(citation: Citation, grounds: Grounds, taken: Set<Side>) -> Bool {
  is_on_no_side = side_of(citation, grounds) is some(side) and not taken.has(side)
  match grounds.change {
    none => is_on_no_side
    some(change) => match change.value {
      some(announced) => announced != citation.value

      // Whatever was presumed or announced has changed. If nothing was, the change says no more.
      none =>
        grounds.without_notes is not :unknown or grounds.has_untested_announcement or is_on_no_side
    }
  }
}

// A guide is only as good as its weakest citation.
pub fn weakest(statuses: [GuideStatus]) -> GuideStatus {
  require not statuses.is_empty()
  claim (result is :confirmed) == every status in statuses { status is :confirmed }
  claim result.holds() == every status in statuses { status is :confirmed | :presumed }
  claim (result is :outdated) == any status in statuses { status is :outdated }

  if statuses.has(:outdated) { return :outdated }
  if statuses.has(:unknown) { return :unknown }
  if statuses.has(:presumed) { :presumed } else { :confirmed }
}

// ## What's proved of it

// The wiki shows another value, or it shows none because of a change that the citation hasn't
// followed, or of a dispute where nobody found this one. This checks `judge`, so it shares no code
// with it.
pub spec fn is_wrong(citation: Citation, grounds: Grounds, taken: Set<Side>) -> Bool {
  if grounds.fact is :confirmed(value) | :presumed(value) { return value != citation.value }
  change = grounds.change else return is_missing_from_dispute(citation, grounds, taken)
  if change.value is some(announced) { return announced != citation.value }

  // With no value announced, only a citation that would be unknown anyway is spared, and none is
  // after an announced value that's still to be tested.
  if grounds.has_untested_announcement { return true }
  not (grounds.without_notes is :unknown and not is_missing_from_dispute(citation, grounds, taken))
}

spec fn is_missing_from_dispute(citation: Citation, grounds: Grounds, taken: Set<Side>) -> Bool {
  grounds.dispute is some(patch)
    and not taken.has(Side { statistic_id: citation.statistic.id, patch, value: citation.value })
}

// Whatever the rule is, a citation is flagged on a patch where every tester found it wrong.
pub proof fn found_wrong_is_flagged(
  patch_count: Size,
  tests: [Test],
  changes: [Change],
  patch: Size,
  citation: Citation,
  taken: Set<Side>,
) {
  require tests.all(test => test.patch < patch_count)
  require changes.all(change => change.patch < patch_count)
  require any test in tests { test.patch == patch }
  require every test in tests { test.patch != patch or test.value != citation.value }
  require not taken.has(Side { statistic_id: citation.statistic.id, patch, value: citation.value })

  spec grounds = grounds_of(Timeline(patch_count, tests, changes))[patch]
  claim judge(citation, grounds, taken) is :outdated
}

// Nor do notes have any say on a patch that's been tested.
pub proof fn tests_outrank_notes(
  patch_count: Size,
  tests: [Test],
  changes: [Change],
  patch: Size,
  citation: Citation,
  taken: Set<Side>,
) {
  require tests.all(test => test.patch < patch_count)
  require changes.all(change => change.patch < patch_count)
  require any test in tests { test.patch == patch }
  claim judge(citation, grounds_of(Timeline(patch_count, tests, changes))[patch], taken)
    == judge(citation, grounds_of(Timeline(patch_count, tests, []))[patch], taken)
}

// After the last test, a further change with no value never takes a flag away, on any patch.
pub proof fn a_change_with_no_value_keeps_flags(
  patch_count: Size,
  tests: [Test],
  changes: [Change],
  further: Change,
  with_further: [Change],
  patch: Size,
  citation: Citation,
  taken: Set<Side>,
) {
  require patch < patch_count and further.patch < patch_count and further.value is none
  require tests.all(test => test.patch < further.patch)
  require changes.all(change => change.patch < patch_count and change.patch != further.patch)
  require with_further == changes + [further]

  // A patch notes at most one change to a statistic.
  require every a in changes {
    every b in changes { a.patch != b.patch or a == b }
  }

  spec before = Timeline(patch_count, tests, changes)
  spec after = Timeline(patch_count, tests, with_further)
  claim if judge(citation, grounds_of(before)[patch], taken) is :outdated {
    judge(citation, grounds_of(after)[patch], taken) is :outdated
  }

  prove after.findings == before.findings and after.without_notes == before.without_notes
  prove every at in 0..patch_count {
    if before.noted[at] is not none { after.noted[at] == before.noted[at] }
  }

  prove after.speaking[patch] == before.speaking[patch] or after.speaking[patch] == further
  prove grounds_of(after)[patch].dispute == grounds_of(before)[patch].dispute
  prove if grounds_of(before)[patch].has_untested_announcement {
    grounds_of(after)[patch].has_untested_announcement
  }

  prove if before.speaking[patch] is some(change)
      and change.value is not none
      and after.speaking[patch] == further {
    change.patch < patch
      and after.noted[change.patch] == change
      and (every later in change.patch..patch_count { after.findings[later] is :untested })
      and grounds_of(after)[patch].has_untested_announcement
  }
}
