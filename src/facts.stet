// Works out one statistic's status on every patch from its tests and the changes that are noted. A
// patch is known here by its position in the order of release, from 0.
import ./values { Value }

// A report that's standing: it hasn't been withdrawn or overruled.
pub data Test { patch: Size, value: Value }

// What a patch's notes announce, with the new value if they give it.
pub data Change { patch: Size, value: Value? }

// What the tests of one patch found.
pub type Finding = untested | agreed(Value) | disputed

// What the wiki says of one patch.
pub type Fact = confirmed(Value) | presumed(Value) | unknown

// Each list has an entry for each patch.
pub type Timeline {
  pub readonly findings: List<Finding>,
  pub readonly facts: List<Fact>,

  // The facts as they would be if there were no notes.
  pub readonly without_notes: List<Fact>,

  // The change that's noted on the patch, and the one that speaks for it.
  pub readonly noted: List<Change?>,
  pub readonly speaking: List<Change?>,
}
  claim @facts.size == @findings.size and @without_notes.size == @findings.size
  claim @noted.size == @findings.size and @speaking.size == @findings.size

spec fn is_tested(tests: [Test], patch: Int) -> Bool {
  any test in tests { test.patch == patch }
}

// The patch was tested, and every test of it found this value.
spec fn all_found(tests: [Test], patch: Int, value: Value) -> Bool {
  is_tested(tests, patch) and every test in tests {
    if test.patch == patch { test.value == value }
  }
}

spec fn none_between(tests: [Test], earlier: Int, later: Int) -> Bool {
  every test in tests { not (earlier < test.patch < later) }
}

spec fn sums_up(finding: Finding, tests: [Test], patch: Int) -> Bool {
  match finding {
    :untested => not is_tested(tests, patch)
    :agreed(value) => all_found(tests, patch, value)
    :disputed => any a in tests {
      any b in tests { a.patch == patch and b.patch == patch and a.value != b.value }
    }
  }
}

// The change has come by this patch, and nobody has tested since.
spec fn is_unchecked(change: Change, tests: [Test], patch: Int) -> Bool {
  change.patch <= patch and none_between(tests, change.patch - 1, patch + 1)
}

// The tests and the changes may be in any order.
pub fn Timeline.new(patch_count: Size, tests: [Test], changes: [Change]) -> Timeline {
  require tests.all(test => test.patch < patch_count)
  require changes.all(change => change.patch < patch_count)

  // Each patch has exactly one status.
  claim result.facts.size == patch_count
  claim every patch in 0..patch_count { sums_up(result.findings[patch], tests, patch) }

  // A value is confirmed exactly where it was tested, and no test says otherwise.
  claim every patch in 0..patch_count {
    if result.facts[patch] is :confirmed(value) { all_found(tests, patch, value) }
  }

  claim every test in tests {
    result.facts[test.patch]
      == if all_found(tests, test.patch, test.value) { :confirmed(test.value) } else { :unknown }
  }

  // Without notes, the patches from one test to the next are presumed if all the tests at both ends
  // agree, and are otherwise unknown.
  claim every a in tests {
    every b in tests {
      if none_between(tests, a.patch, b.patch) {
        every patch in a.patch + 1..b.patch {
          result.without_notes[patch]
            == if all_found(tests, a.patch, a.value) and all_found(tests, b.patch, a.value) {
              :presumed(a.value)
            } else {
              :unknown
            }
        }
      }
    }
  }

  // After the last test its value is presumed, unless it's disputed.
  claim every last in tests {
    if none_between(tests, last.patch, patch_count) {
      every patch in last.patch + 1..patch_count {
        result.without_notes[patch]
          == if all_found(tests, last.patch, last.value) { :presumed(last.value) } else { :unknown }
      }
    }
  }

  // Nothing is known before the first test.
  claim every patch in 0..patch_count {
    if none_between(tests, -1, patch + 1) { result.without_notes[patch] == :unknown }
  }

  claim every patch in 0..patch_count { is_noted_on(result.noted[patch], changes, patch) }
  claim every patch in 0..patch_count { is_speaking(result.speaking[patch], tests, changes, patch) }

  // It's unknown where a change speaks, and notes change nothing else.
  claim every patch in 0..patch_count {
    result.facts[patch]
      == if result.speaking[patch] is none { result.without_notes[patch] } else { :unknown }
  }

  findings = findings_of(patch_count, tests)
  without_notes = facts_of(findings)
  noted = noted_of(patch_count, changes)
  speaking = speaking_of(findings, noted, proof_only(tests), proof_only(changes))
  facts = List.filled_by(patch_count, patch => {
    if speaking[patch] is none { without_notes[patch] } else { Fact.unknown }
  })

  Timeline { findings, facts, without_notes, noted, speaking }
}

// Whatever the rule is, a value is only presumed past a noted change if it's been tested since.
pub proof fn nothing_is_presumed_across_a_change(
  patch_count: Size,
  tests: [Test],
  changes: [Change],
  change: Change,
  patch: Size,
) {
  require tests.all(test => test.patch < patch_count)
  require changes.all(each => each.patch < patch_count)
  require changes.has(change) and change.patch <= patch < patch_count
  require every test in tests { test.patch < change.patch or test.patch > patch }
  claim Timeline(patch_count, tests, changes).facts[patch] == :unknown
}

// Nor do notes ever give a patch a value, or touch one that's been tested.
pub proof fn notes_only_cast_doubt(
  patch_count: Size,
  tests: [Test],
  changes: [Change],
  patch: Size,
) {
  require tests.all(test => test.patch < patch_count)
  require changes.all(change => change.patch < patch_count)
  require patch < patch_count

  spec fact = Timeline(patch_count, tests, changes).facts[patch]
  claim fact == Timeline(patch_count, tests, []).facts[patch]
    or (fact == :unknown and not is_tested(tests, patch))
}

fn findings_of(patch_count: Size, tests: [Test]) -> List<Finding> {
  require tests.all(test => test.patch < patch_count)
  claim result.size == patch_count
  claim every patch in 0..patch_count { sums_up(result[patch], tests, patch) }

  var findings = List.filled(patch_count, Finding.untested)
  for test in tests {
    findings[test.patch] = match findings[test.patch] {
      :untested => :agreed(test.value)
      :agreed(value) => if value == test.value { :agreed(value) } else { :disputed }
      :disputed => :disputed
    }
  }

  findings
}

// The finding at `patch`, which may be just past either end.
spec fn finding_at(findings: [Finding], patch: Int) -> Finding {
  if 0 <= patch < findings.size { findings[patch] } else { :untested }
}

// The patches between these two are a whole run of untested ones.
spec fn is_gap(findings: [Finding], earlier: Int, later: Int) -> Bool {
  -1 <= earlier < later <= findings.size
    and (earlier == -1 or findings[earlier] is not :untested)
    and (later == findings.size or findings[later] is not :untested)
    and every patch in earlier + 1..later { findings[patch] is :untested }
}

// Whether `facts` is right as far as it goes.
spec fn follow_from(facts: [Fact], findings: [Finding]) -> Bool {
  facts.size <= findings.size and every patch in 0..facts.size {
    match findings[patch] {
      :agreed(value) => facts[patch] == :confirmed(value)
      :disputed => facts[patch] == :unknown
      :untested => facts[patch] is not :confirmed(_) and every earlier in -1..patch {
        every later in patch + 1..=findings.size {
          if is_gap(findings, earlier, later) {
            facts[patch] == fact_between(finding_at(findings, earlier), finding_at(findings, later))
          }
        }
      }
    }
  }
}

fn facts_of(findings: [Finding]) -> List<Fact> {
  claim result.size == findings.size and follow_from(result, findings)

  var facts = List<Fact>(), earlier = Finding.untested
  for patch, finding in findings {
    invariant facts.size <= patch and follow_from(facts, findings)
    invariant earlier == finding_at(findings, facts.size - 1)
    invariant facts.is_empty() or earlier is not :untested
    invariant every skipped in facts.size..patch { findings[skipped] is :untested }

    if finding is :untested { continue }
    facts.grow_to(patch, fact_between(earlier, finding))
    facts.push(if finding is :agreed(value) { :confirmed(value) } else { :unknown })
    earlier = finding
  }

  facts.grow_to(findings.size, fact_between(earlier, :untested))
  facts
}

// The fact for untested patches, given the nearest finding on each side. That's `untested` on a
// side that has no test.
fn fact_between(earlier: Finding, later: Finding) -> Fact {
  :agreed(value) = earlier else return :unknown
  if later is :untested or later == earlier { :presumed(value) } else { :unknown }
}

spec fn is_noted_on(noted: Change?, changes: [Change], patch: Int) -> Bool {
  match noted {
    some(change) => changes.has(change) and change.patch == patch
    none => every change in changes { change.patch != patch }
  }
}

fn noted_of(patch_count: Size, changes: [Change]) -> List<Change?> {
  require changes.all(change => change.patch < patch_count)
  claim result.size == patch_count
  claim every patch in 0..patch_count { is_noted_on(result[patch], changes, patch) }

  var noted: List<Change?> = List.filled(patch_count, none)
  for change in changes { noted[change.patch] = change }
  noted
}

// The newest change so far speaks for a patch, unless somebody has tested since.
spec fn is_speaking(speaking: Change?, tests: [Test], changes: [Change], patch: Int) -> Bool {
  match speaking {
    some(change) => changes.has(change)
      and is_unchecked(change, tests, patch)
      and every other in changes { not (change.patch < other.patch <= patch) }
    none => every change in changes { not is_unchecked(change, tests, patch) }
  }
}

// A change speaks from its own patch on, short of the first that's tested or has a newer change.
fn speaking_of(
  findings: [Finding],
  noted: [Change?],
  tests: ProofOnly<List<Test>>,
  changes: ProofOnly<List<Change>>,
) -> List<Change?> {
  require noted.size == findings.size
  proved require every patch, finding in findings {
    (finding is :untested) != is_tested(tests, patch)
  }

  proved require every patch, change in noted { is_noted_on(change, changes, patch) }
  claim result.size == findings.size
  claim every patch, change in result { is_speaking(change, tests, changes, patch) }

  var speaking = List<Change?>(), latest: Change? = none
  for patch, finding in findings {
    invariant speaking.size == patch and is_speaking(latest, tests, changes, patch - 1)

    latest = if finding is :untested { noted[patch] else latest } else { none }
    speaking.push(latest)
  }

  speaking
}
