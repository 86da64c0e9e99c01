// How much a test of each patch would teach.
import json { Json }
import ./facts { Change, Fact, Finding, Timeline }
import ./periods { Period }

// The notes that a test would check, the unknown patches that it would clear, and the presumed ones
// that it would check. Gains are compared in that order. The last two take no account of notes.
pub data Gain is Json {
  checks_notes: Size = 0,
  clears_unknown: Size = 0,
  checks_presumed: Size = 0,
}

fn Gain.is_zero(self) -> Bool { self == Gain {} }

fn Gain.is_at_least(self, other: Gain) -> Bool {
  (@checks_notes, @clears_unknown, @checks_presumed)
    >= (other.checks_notes, other.clears_unknown, other.checks_presumed)
}

// Every untested patch has something to teach, and no other does.
spec fn suits(gain: Gain, timeline: Timeline, patch: Int) -> Bool {
  is_untested = timeline.findings[patch] is :untested
  is_unknown = timeline.without_notes[patch] is :unknown
  is_beside_change = timeline.noted[patch] is not none
    or (timeline.facts[patch] is :unknown and timeline.noted.get(patch + 1) is some(some(_)))
  gain.checks_notes == (if is_untested and is_beside_change { 1 } else { 0 })
    and (gain.clears_unknown > 0) == (is_untested and is_unknown)
    and (gain.checks_presumed > 0) == (is_untested and not is_unknown)
}

// The gain from testing one statistic on each patch.
fn gains(timeline: Timeline) -> List<Gain> {
  claim result.size == timeline.findings.size
  claim every patch, gain in result { suits(gain, timeline, patch) }

  var found = List<Gain>()
  runs = periods.of(timeline.findings)
  for at, run in runs {
    invariant found.size == if at == 0 { 0 } else { runs[at - 1].last + 1 }

    for patch in run.first..run.last + 1 {
      invariant every done, gain in found { suits(gain, timeline, done) }

      count = if run.status is :untested { reach(timeline.findings, run, patch) } else { 0 }
      checks_notes = if checks_note(timeline, patch) { 1 } else { 0 }
      found.push(
        if timeline.without_notes[patch] is :unknown {
          Gain { checks_notes, clears_unknown: count }
        } else {
          Gain { checks_notes, checks_presumed: count }
        }
      )
    }
  }

  found
}

// A change is placed by testing its own patch, and the one before if that's in doubt.
fn checks_note(timeline: Timeline, patch: Size) -> Bool {
  require patch < timeline.findings.size

  if timeline.findings[patch] is not :untested { return false }
  is_next_noted = patch + 1 < timeline.noted.size and timeline.noted[patch + 1] is not none
  timeline.noted[patch] is not none or (is_next_noted and timeline.facts[patch] is :unknown)
}

// How many of an untested gap's patches a test of `patch` speaks for, if it agrees with a test at
// one end. Where either end could be the one, this is the worse outcome, so it peaks in the middle.
fn reach(findings: [Finding], gap: Period<Finding>, patch: Size) -> Size {
  require gap.first <= patch <= gap.last < findings.size

  (back, forward) = (patch - gap.first + 1, gap.last - patch + 1)
  reaches_back = gap.first > 0 and findings[gap.first - 1] is :agreed(_)

  // The last test's value is presumed from there on.
  is_last = gap.last + 1 == findings.size
  reaches_forward = if is_last { not reaches_back } else { findings[gap.last + 1] is :agreed(_) }

  match (reaches_back, reaches_forward) {
    (true, true) => min(back, forward)
    (true, false) => back
    (false, true) => forward
    (false, false) => 1
  }
}

// The statistic that gains most from a patch, by its place in the order they were added.
pub data Lead { statistic: Size, gain: Gain }

// What there is to gain on one patch. It has no lead if every statistic has been tested there.
data Prospect { total: Gain = Gain {}, lead: Lead? = none }

// A statistic that's in a tally or a worklist, with its gain on each patch. Only proofs keep these.
data Scored { timeline: Timeline, gains: List<Gain> }

spec fn gain_on(scored: Scored, patch: Int) -> Gain { scored.gains.get(patch) else Gain {} }

spec fn is_untested(scored: Scored, patch: Int) -> Bool {
  scored.timeline.findings.get(patch) is some(:untested)
}

spec fn total_notes(added: [Scored], patch: Int) -> Int {
  added.sum(each => gain_on(each, patch).checks_notes)
}

spec fn total_clears(added: [Scored], patch: Int) -> Int {
  added.sum(each => gain_on(each, patch).clears_unknown)
}

spec fn total_checks(added: [Scored], patch: Int) -> Int {
  added.sum(each => gain_on(each, patch).checks_presumed)
}

spec fn adds_up(total: Gain, added: [Scored], patch: Int) -> Bool {
  total.checks_notes == total_notes(added, patch)
    and total.clears_unknown == total_clears(added, patch)
    and total.checks_presumed == total_checks(added, patch)
}

// The order that the claims go by. It checks `is_at_least` and `ranked`, so they don't share it.
spec fn rank(gain: Gain) -> (Size, Size, Size) {
  (gain.checks_notes, gain.clears_unknown, gain.checks_presumed)
}

spec fn is_more(gain: Gain, other: Gain) -> Bool { rank(gain) > rank(other) }

// The lead is untested on the patch, no statistic gains more there, and no earlier one as much.
spec fn leads(lead: Lead?, added: [Scored], patch: Int) -> Bool {
  chosen = lead else return every each in added {
    not is_untested(each, patch) and gain_on(each, patch) == Gain {}
  }

  chosen.statistic < added.size
    and is_untested(added[chosen.statistic], patch)
    and chosen.gain == gain_on(added[chosen.statistic], patch)
    and every each in added { rank(chosen.gain) >= rank(gain_on(each, patch)) }
    and every earlier in 0..chosen.statistic {
      is_more(chosen.gain, gain_on(added[earlier], patch))
    }
}

// Adds up the gains of several statistics, since someone who installs a patch can test them all.
pub type Tally {
  prospects: List<Prospect>,
  count: Size = 0,
  added: ProofOnly<List<Scored>> = proof_only([]),
}
  claim @count == @added.size
  claim every patch, prospect in @prospects { adds_up(prospect.total, @added, patch) }
  claim every patch, prospect in @prospects { leads(prospect.lead, @added, patch) }

pub fn Tally.new(patch_count: Size) -> Tally {
  claim result.prospects.size == patch_count and result.added.is_empty()

  Tally { prospects: List.filled(patch_count, Prospect {}) }
}

pub fn Tally.add(edit self, timeline: Timeline) {
  require timeline.facts.size == @prospects.size
  claim @prospects.size == (old @prospects).size
  claim @added == old @added + [Scored { timeline, gains: gains(timeline) }]

  found = gains(timeline)
  for patch, gain in found { @prospects[patch] = @prospects[patch].plus(@count, gain) }
  @count += 1
  @added = proof_only(@added + [Scored { timeline, gains: found }])
}

fn Prospect.plus(self, statistic: Size, gain: Gain) -> Prospect {
  if gain.is_zero() { return self }
  keeps_lead = @lead is some(lead) and lead.gain.is_at_least(gain)
  Prospect {
    total: Gain {
      checks_notes: @total.checks_notes + gain.checks_notes,
      clears_unknown: @total.clears_unknown + gain.clears_unknown,
      checks_presumed: @total.checks_presumed + gain.checks_presumed,
    },
    lead: if keeps_lead { @lead } else { Lead { statistic, gain } },
  }
}

pub data Choice { patch: Size, total: Gain, lead: Lead }

// Chooses among the first `out_count` patches, which are those that are out.
pub fn Tally.best(self, out_count: Size) -> Choice? {
  require out_count <= @prospects.size

  // Nobody is sent to a patch that they can't install.
  claim if result is some(choice) { choice.patch < out_count }

  // Nobody is sent to repeat a test, and there's a choice as long as any test is left to do.
  claim if result is some(choice) { leads(choice.lead, @added, choice.patch) }
  claim if result is none {
    every patch in 0..out_count {
      every each in @added { not is_untested(each, patch) }
    }
  }

  // The counts are those of all the statistics. No patch scores more, and a tie goes to the newer.
  claim if result is some(choice) { adds_up(choice.total, @added, choice.patch) }
  claim is_best(result, @prospects[..out_count])

  var best: Choice? = none
  for patch, prospect in @prospects[..out_count] {
    lead = prospect.lead else continue
    if best is some(so_far) and not prospect.total.is_at_least(so_far.total) { continue }
    best = Choice { patch, total: prospect.total, lead }
  }

  best
}

spec fn is_best(best: Choice?, prospects: [Prospect]) -> Bool {
  choice = best else return every prospect in prospects { prospect.lead is none }
  choice.patch < prospects.size
    and prospects[choice.patch] == Prospect { total: choice.total, lead: choice.lead }
    and every patch, other in prospects {
      other.lead is none or (rank(other.total), patch) <= (rank(choice.total), choice.patch)
    }
}

// A statistic to test on one patch, by its place in the order they were added. `change` is the
// noted one that speaks for the patch.
pub data Task { statistic: Size, gain: Gain, fact: Fact, change: Change? }

// The task's statistic is untested on the patch, and it has that statistic's own gain and status.
spec fn is_true_to(task: Task, added: [Scored], patch: Int) -> Bool {
  each = added.get(task.statistic) else return false
  is_untested(each, patch)
    and task.gain == gain_on(each, patch)
    and is_more(task.gain, Gain {})
    and each.timeline.facts.get(patch) == some(task.fact)
    and each.timeline.speaking.get(patch) == some(task.change)
}

// A statistic is only left out if it's been tested on the patch, and so has nothing to gain.
spec fn is_complete(tasks: [Task], added: [Scored], patch: Int) -> Bool {
  every statistic, each in added {
    if is_untested(each, patch) {
      any task in tasks { task.statistic == statistic }
    } else {
      gain_on(each, patch) == Gain {}
    }
  }
}

spec fn have_totals(tasks: [Task], added: [Scored], patch: Int) -> Bool {
  tasks.sum(task => task.gain.checks_notes) == total_notes(added, patch)
    and tasks.sum(task => task.gain.clears_unknown) == total_clears(added, patch)
    and tasks.sum(task => task.gain.checks_presumed) == total_checks(added, patch)
}

// Gathers what's left to test on one patch.
pub type Worklist {
  patch: Size,
  tasks: List<Task> = [],
  count: Size = 0,
  added: ProofOnly<List<Scored>> = proof_only([]),
}
  claim @count == @added.size
  claim every task in @tasks { is_true_to(task, @added, @patch) }
  claim is_complete(@tasks, @added, @patch)
  claim have_totals(@tasks, @added, @patch)
  claim every later in 0..@tasks.size {
    every at in 0..later { @tasks[at].statistic < @tasks[later].statistic }
  }

pub fn Worklist.new(patch: Size) -> Worklist {
  claim result.patch == patch and result.added.is_empty()

  Worklist { patch }
}

pub fn Worklist.add(edit self, timeline: Timeline) {
  require @patch < timeline.facts.size
  claim @patch == old @patch
  claim @added == old @added + [Scored { timeline, gains: gains(timeline) }]

  // A disputed statistic is unknown too, but that's for a moderator to settle.
  if timeline.findings[@patch] is :untested {
    @tasks.push(Task {
      statistic: @count,
      gain: gains(timeline)[@patch],
      fact: timeline.facts[@patch],
      change: timeline.speaking[@patch],
    })
  }

  @count += 1
  @added = proof_only(@added + [Scored { timeline, gains: gains(timeline) }])
}

spec fn comes_before(task: Task, other: Task) -> Bool {
  is_more(task.gain, other.gain) or (task.gain == other.gain and task.statistic < other.statistic)
}

pub fn Worklist.ranked(self) -> List<Task> {
  // Nobody is sent to repeat a test, and every test that's left to do is listed.
  claim every task in result { is_true_to(task, @added, @patch) }
  claim is_complete(result, @added, @patch)
  claim have_totals(result, @added, @patch)

  // The most useful comes first, and those that tie stay in the order they were added.
  claim every later in 0..result.size {
    every at in 0..later { comes_before(result[at], result[later]) }
  }

  @tasks.sorted_by(
    task => (-task.gain.checks_notes, -task.gain.clears_unknown, -task.gain.checks_presumed)
  )
}

// Given the same statistics, a suggestion starts with the first task on its patch, and its counts
// are the sums over all of them.
pub proof fn a_suggestion_sums_up_its_worklist(
  tally: Tally,
  out_count: Size,
  choice: Choice,
  worklist: Worklist,
) {
  require out_count <= tally.prospects.size
  require tally.best(out_count) == some(choice)
  require worklist.added == tally.added and worklist.patch == choice.patch

  spec tasks = worklist.ranked()
  claim tasks.first() is some(first) and first.statistic == choice.lead.statistic
  claim choice.total.checks_notes == tasks.sum(task => task.gain.checks_notes)
  claim choice.total.clears_unknown == tasks.sum(task => task.gain.clears_unknown)
  claim choice.total.checks_presumed == tasks.sum(task => task.gain.checks_presumed)
}
