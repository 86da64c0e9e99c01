// How much a test of each patch would teach.
import ./facts { Finding, Timeline }
import ./periods { Period }

// The unknown patches that a test would clear, and the presumed ones that it would check. Gains are
// compared in that order.
pub data Gain { clears: Size = 0, checks: Size = 0 }

fn Gain.is_zero(self) -> Bool { @clears == 0 and @checks == 0 }

fn Gain.is_at_least(self, other: Gain) -> Bool {
  @clears > other.clears or (@clears == other.clears and @checks >= other.checks)
}

// Every untested patch has something to teach, and no other does.
spec fn suits(gain: Gain, timeline: Timeline, patch: Int) -> Bool {
  is_untested = timeline.findings[patch] is :untested
  is_unknown = timeline.facts[patch] is :unknown
  (gain.clears > 0) == (is_untested and is_unknown)
    and (gain.checks > 0) == (is_untested and not is_unknown)
}

// The gain from testing one statistic on each patch.
fn gains(timeline: Timeline) -> List<Gain> {
  claim result.size == timeline.findings.size
  claim every patch, gain in result { suits(gain, timeline, patch) }

  var found = List<Gain>()
  runs = periods.of(timeline.findings)
  for at, run in runs {
    invariant found.size == if at == 0 { 0 } else { runs[at - 1].last + 1 }
    invariant found.size <= timeline.findings.size
    invariant every done, gain in found { suits(gain, timeline, done) }

    for patch in run.first..run.last + 1 {
      invariant found.size == patch
      invariant every done, gain in found { suits(gain, timeline, done) }

      count = if run.status is :untested { reach(timeline.findings, run, patch) } else { 0 }
      found.push(
        if timeline.facts[patch] is :unknown {
          Gain { clears: count }
        } else {
          Gain { checks: count }
        }
      )
    }
  }

  found
}

// How many of an untested gap's patches a test of `patch` speaks for, if it agrees with a test at
// one end. Where either end could be the one, this is the worse outcome, so it peaks in the middle.
fn reach(findings: [Finding], gap: Period<Finding>, patch: Size) -> Size {
  require gap.first <= patch <= gap.last < findings.size

  (back, forward) = (patch - gap.first + 1, gap.last - patch + 1)
  reaches_back = gap.first > 0 and findings[gap.first - 1] is :agreed(_)

  // The last test's value is presumed from there on.
  is_last = gap.last + 1 == findings.size
  reaches_forward = if is_last { not reaches_back } else { findings[gap.last + 1] is :agreed(_) }

  match (reaches_back, reaches_forward) {
    (true, true) => min(back, forward)
    (true, false) => back
    (false, true) => forward
    (false, false) => 1
  }
}

// The statistic that gains most from a patch, by the number that it was added with.
pub data Lead { statistic: Size, gain: Gain }

// What there is to gain on one patch. It has no lead if every statistic has been tested there.
data Prospect { total: Gain = Gain {}, lead: Lead? = none }

// Adds up the gains of several statistics, since someone who installs a patch can test them all.
pub type Tally { prospects: List<Prospect> }

pub fn Tally.new(patch_count: Size) -> Tally {
  claim result.prospects.size == patch_count
  claim every prospect in result.prospects { prospect.lead is none }

  Tally { prospects: List.filled(patch_count, Prospect {}) }
}

pub fn Tally.add(edit self, statistic: Size, timeline: Timeline) {
  require timeline.facts.size == @prospects.size
  claim @prospects.size == (old @prospects).size
  claim every patch, prospect in @prospects {
    follows(prospect, (old @prospects)[patch], statistic, timeline.findings[patch])
  }

  for patch, gain in gains(timeline) { @prospects[patch] = @prospects[patch].plus(statistic, gain) }
}

// A statistic only becomes the lead where it's untested, and such a patch always has a lead.
spec fn follows(after: Prospect, before: Prospect, statistic: Size, finding: Finding) -> Bool {
  if finding is not :untested { return after == before }
  after.lead is some(lead) and (lead.statistic == statistic or after.lead == before.lead)
}

fn Prospect.plus(self, statistic: Size, gain: Gain) -> Prospect {
  if gain.is_zero() { return self }
  keeps_lead = @lead is some(lead) and lead.gain.is_at_least(gain)
  Prospect {
    total: Gain { clears: @total.clears + gain.clears, checks: @total.checks + gain.checks },
    lead: if keeps_lead { @lead } else { Lead { statistic, gain } },
  }
}

pub data Choice { patch: Size, total: Gain, lead: Lead }

// A tie goes to the newer patch.
pub fn Tally.best(self) -> Choice? {
  claim is_best(result, @prospects)

  var best: Choice? = none
  for patch, prospect in @prospects {
    lead = prospect.lead else continue
    if best is some(so_far) and not prospect.total.is_at_least(so_far.total) { continue }
    best = Choice { patch, total: prospect.total, lead }
  }

  best
}

spec fn is_best(best: Choice?, prospects: [Prospect]) -> Bool {
  choice = best else return every prospect in prospects { prospect.lead is none }
  choice.patch < prospects.size
    and prospects[choice.patch] == Prospect { total: choice.total, lead: choice.lead }
    and every other in prospects {
      other.lead is none
        or other.total.clears < choice.total.clears
        or (other.total.clears == choice.total.clears and other.total.checks <= choice.total.checks)
    }
}
