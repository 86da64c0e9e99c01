// Works out one statistic's status on every patch from its tests. A patch is known here by its
// position in the order of release, from 0.
import ./values { Value }

// A report that's standing: it hasn't been withdrawn or overruled.
pub data Test { patch: Size, value: Value }

// What the tests of one patch found.
pub type Finding = untested | agreed(Value) | disputed

// What the wiki says of one patch.
pub type Fact = confirmed(Value) | presumed(Value) | unknown

// Both lists have an entry for each patch.
pub type Timeline { pub readonly findings: List<Finding>, pub readonly facts: List<Fact> }
  claim @facts.size == @findings.size

// The tests may be in any order.
pub fn Timeline.new(patch_count: Size, tests: [Test]) -> Timeline {
  require tests.all(test => test.patch < patch_count)

  findings = findings_of(patch_count, tests)
  Timeline { findings, facts: facts_of(findings) }
}

fn findings_of(patch_count: Size, tests: [Test]) -> List<Finding> {
  var findings = List.filled(patch_count, Finding.untested)
  for test in tests {
    findings[test.patch] = match findings[test.patch] {
      :untested => :agreed(test.value)
      :agreed(value) => if value == test.value { :agreed(value) } else { :disputed }
      :disputed => :disputed
    }
  }

  findings
}

fn facts_of(findings: [Finding]) -> List<Fact> {
  var facts = List<Fact>(), earlier = Finding.untested
  for patch, finding in findings {
    if finding is :untested { continue }
    facts.grow_to(patch, fact_between(earlier, finding))
    facts.push(if finding is :agreed(value) { :confirmed(value) } else { :unknown })
    earlier = finding
  }

  facts.grow_to(findings.size, fact_between(earlier, :untested))
  facts
}

// The fact for untested patches, given the nearest finding on each side. That's `untested` on a
// side that has no test.
fn fact_between(earlier: Finding, later: Finding) -> Fact {
  :agreed(value) = earlier else return :unknown
  if later is :untested or later == earlier { :presumed(value) } else { :unknown }
}
