// A plain model of the wiki, written from README.md and NOTES.md. It shares no code with the
// server.

// With few choices of each kind, generated steps often overlap.
pub type Person = ann | bo
pub type Version = a | b | c | d | e | f | g | h
pub type Day = Int where 1 <= it <= 6
pub type Today = Int where 0 <= it <= 6
pub type NumberInDay = Int where 1 <= it <= 2

pub table Amount | value: Str {
  low            | "1"
  middle         | "2"
  high           | "3"
}

// In the order of their slugs. Both items have a statistic that's called damage.
pub table Stat | item: Str | slug: Str {
  axe_damage   | "axe"     | "damage"
  sword_damage | "sword"   | "damage"
  sword_weight | "sword"   | "weight"
}

pub data Release { version: Version, day: Day, number: NumberInDay = 1 }
pub data Sent { by: Person, stat: Stat, patch: Version, amount: Amount }

pub type State = standing | withdrawn | overruled
pub type Verdict = uphold | overrule

// `id` is the one that the server gave it.
pub data Report { id: Int, sent: Sent, state: State = :standing, patch_removed: Bool = false }
pub data Ruling { report_id: Int, verdict: Verdict, reason: Text }

// A removed patch's reports keep its version, but aren't on a new patch that has it.
pub fn Report.is_on(self, patch: Version) -> Bool { @sent.patch == patch and not @patch_removed }

pub data Cite { stat: Stat, amount: Amount }
pub type Cites = List<Cite> where it.size <= 3
pub data Guide { id: Int, by: Person, cites: List<Cite> }

pub data Announced { stat: Stat, amount: Amount? }
pub type Announcements = List<Announced> where it.size <= 3
pub data Change { patch: Version, stat: Stat, amount: Amount? }

// What a moderator can retire.
pub type Item = axe | sword
pub type Target = item(Item) | stat(Stat)

pub data Model {
  today: Today = 6,
  releases: List<Release> = [],
  reports: List<Report> = [],
  rulings: List<Ruling> = [],
  guides: List<Guide> = [],
  changes: List<Change> = [],

  // Each with its reason.
  retired: Map<Target, Text> = Map(),
}

pub fn Target.covers(self, stat: Stat) -> Bool {
  match self {
    :item(item) => item.name == stat.item
    :stat(single) => single == stat
  }
}

pub fn Model.is_retired(self, stat: Stat) -> Bool {
  @retired.any((target, _) => target.covers(stat))
}

// ## Changes

// What the server should reply to a change: its status and any code, as in "204" or "409 tested".
pub type Outcome = Text

fn clash(others: [Release], new: Release) -> Outcome? {
  if others.any(other => other.version == new.version) { return "409 version_taken" }
  if others.any(other => (other.day, other.number) == (new.day, new.number)) {
    return "409 date_taken"
  }

  none
}

pub fn Model.add_patch(edit self, new: Release) -> Outcome {
  if clash(@releases, new) is some(refusal) { return refusal }
  @releases.push(new)
  "201"
}

pub fn Model.correct_patch(edit self, version: Version, new: Release) -> Outcome {
  at = @releases.find_where(release => release.version == version) else return "404"
  others = @releases.filter(other => other.version != version)
  if clash(others, new) is some(refusal) { return refusal }
  @releases[at] = new
  for edit report in @reports {
    if report.is_on(version) { report.sent.patch = new.version }
  }

  for edit change in @changes {
    if change.patch == version { change.patch = new.version }
  }

  "200"
}

pub fn Model.remove_patch(edit self, version: Version) -> Outcome {
  if not @versions().has(version) { return "404" }
  if Stat.all.any(stat => not @standing(stat, version).is_empty()) { return "409 tested" }
  @releases.retain(release => release.version != version)
  @changes.retain(change => change.patch != version)
  for edit report in @reports {
    if report.is_on(version) { report.patch_removed = true }
  }

  "204"
}

pub fn Model.is_overruled(self, by: Person, stat: Stat, patch: Version) -> Bool {
  @reports.any(report => {
    report.state is :overruled
      and (report.sent.by, report.sent.stat) == (by, stat)
      and report.is_on(patch)
  })
}

fn Model.is_repeat(self, sent: Sent) -> Bool {
  same = @reports.filter(report => {
    report.sent == sent and report.is_on(sent.patch) and report.state is not :withdrawn
  })

  if not @standing(sent.stat, sent.patch).is_empty() { return not same.is_empty() }
  @rulings.any(
    ruling => ruling.verdict is :overrule and same.any(report => report.id == ruling.report_id)
  )
}

pub fn Model.add_report(edit self, id: Int, sent: Sent) -> Outcome {
  if @is_retired(sent.stat) { return "409 retired" }
  if not @versions().has(sent.patch) { return "404" }
  if @is_repeat(sent) { return "409 already_reported" }

  standing = @standing(sent.stat, sent.patch).map(report => report.sent.amount)
  is_allowed = standing.is_empty() or standing.has(sent.amount)
  if @is_overruled(sent.by, sent.stat, sent.patch) and not is_allowed { return "409 overruled" }

  @reports.push(Report { id, sent })
  "201"
}

pub fn Model.withdraw(edit self, by: Person, id: Int) -> Outcome {
  edit report = @reports.first_where(each => each.id == id and each.sent.by == by) else return "404"
  if report.state is :overruled { return "409 overruled" }
  report.state = :withdrawn
  "204"
}

pub fn Model.rule(edit self, ruling: Ruling) -> Outcome {
  (id, verdict) = (ruling.report_id, ruling.verdict)
  subject = @reports.first_where(report => report.id == id) else return "404"
  if subject.patch_removed { return "409 patch_removed" }
  if subject.state is :withdrawn { return "409 withdrawn" }

  for edit report in @reports {
    is_rival = report.sent.stat == subject.sent.stat and report.is_on(subject.sent.patch)
    if verdict is :uphold and is_rival and report.state is not :withdrawn {
      report.state = if report.sent.amount == subject.sent.amount { :standing } else { :overruled }
    } else if report.id == id {
      report.state = :overruled
    }
  }

  @rulings.push(ruling)
  "201"
}

// The refusal for the first of these that can't be cited.
fn Model.refusal(self, cites: [Cite]) -> Outcome? {
  if cites.is_empty() { return "400" }
  for at, cite in cites {
    if @is_retired(cite.stat) { return "409 retired" }
    if cites[..at].any(earlier => earlier.stat == cite.stat) { return "400 cited_twice" }
  }

  none
}

pub fn Model.add_guide(edit self, new: Guide) -> Outcome {
  if @refusal(new.cites) is some(refusal) { return refusal }
  @guides.push(new)
  "201"
}

pub fn Model.replace_guide(edit self, new: Guide) -> Outcome {
  if new.cites.is_empty() { return "400" }
  at = @guides.find_where(guide => guide.id == new.id and guide.by == new.by) else return "404"
  if @refusal(new.cites) is some(refusal) { return refusal }
  @guides[at] = new
  "204"
}

pub fn Model.remove_guide(edit self, by: Person, id: Int) -> Outcome {
  at = @guides.find_where(guide => guide.id == id and guide.by == by) else return "404"
  @guides.remove(at)
  "204"
}

pub fn Model.note(edit self, patch: Version, listed: [Announced]) -> Outcome {
  if not @versions().has(patch) { return "404" }
  for at, each in listed {
    if @is_retired(each.stat) { return "409 retired" }
    if listed[..at].any(earlier => earlier.stat == each.stat) { return "400 noted_twice" }
  }

  @changes = @changes.filter(change => change.patch != patch or @is_retired(change.stat))
    + listed.map(each => Change { patch, stat: each.stat, amount: each.amount })
  "204"
}

pub fn Model.retire(edit self, target: Target, reason: Str) -> Outcome {
  if @guides.any(guide => guide.cites.any(cite => target.covers(cite.stat))) { return "409 cited" }
  if not @retired.has(target) { @retired[target] = reason }
  "204"
}

pub fn Model.reinstate(edit self, target: Target) -> Outcome {
  @retired.retain((other, _) => other != target)
  "204"
}

// ## What readers are told

pub fn Model.active_items(self) -> List<Item> {
  Item.all.filter(item => not @retired.has(:item(item)))
}

pub fn Model.active_stats(self) -> List<Stat> { Stat.all.filter(stat => not @is_retired(stat)) }

// A statistic's page gives its own reason, or else its item's.
pub fn Model.why_retired(self, stat: Stat) -> Text? {
  @retired.get(:stat(stat))
    else @retired.filter((target, _) => target.covers(stat)).values().first()
}

// Oldest first.
pub fn Model.versions(self) -> List<Version> {
  @releases.sorted_by(release => (release.day, release.number)).map(release => release.version)
}

pub fn Model.is_out(self, version: Version) -> Bool {
  @releases.any(release => release.version == version and release.day <= @today)
}

// The position of the newest patch that's out.
pub fn Model.latest(self) -> Size? { @versions().find_last_where(version => @is_out(version)) }

pub fn Model.standing(self, stat: Stat, patch: Version) -> List<Report> {
  @reports.filter(
    report => report.state is :standing and report.sent.stat == stat and report.is_on(patch)
  )
}

// The values that one statistic's standing reports give, for each patch in order.
type Evidence = List<List<Text>>

fn Model.evidence(self, stat: Stat) -> Evidence {
  @versions().map(patch => @standing(stat, patch).map(report => copy report.sent.amount.value))
}

fn fact(evidence: Evidence, patch: Int) -> Text {
  here = evidence[patch]
  if not here.is_empty() {
    return if Set.of(here).size == 1 { "confirmed {here[0]}" } else { "unknown" }
  }

  earlier = evidence[..patch].last_where(found => not found.is_empty()) else return "unknown"
  later = evidence[patch..].first_where(found => not found.is_empty()) else earlier
  if Set.of(earlier + later).size == 1 { "presumed {earlier[0]}" } else { "unknown" }
}

pub fn Model.change_on(self, stat: Stat, patch: Version) -> Change? {
  @changes.first_where(change => change.stat == stat and change.patch == patch)
}

pub fn Model.noted_on(self, stat: Stat) -> List<Version> {
  @versions().filter(patch => @change_on(stat, patch) is not none)
}

// Looks back from a patch for the change that speaks for it, and gives up at a standing report.
pub fn Model.speaking(self, stat: Stat, patch: Int) -> Change? {
  for version in @versions()[..patch + 1].reversed() {
    if not @standing(stat, version).is_empty() { return none }
    if @change_on(stat, version) is some(change) { return change }
  }

  none
}

pub fn Model.without_notes(self) -> Model { Model { ..copy self, changes: [] } }

// One for each patch, such as "presumed 1".
pub fn Model.facts(self, stat: Stat) -> List<Text> {
  evidence = @evidence(stat)
  List.filled_by(evidence.size, patch => {
    if @speaking(stat, patch) is none { fact(evidence, patch) } else { "unknown" }
  })
}

pub fn Model.outcome(self, change: Change) -> Text {
  if @standing(change.stat, change.patch).is_empty() { return "untested" }
  if @disputed_on(change.stat).has(change.patch) { return "disputed" }

  facts = @facts(change.stat)
  at = @versions().find(change.patch) else panic("a change goes with its patch")
  if change.amount is some(amount) and facts[at] != "confirmed {amount.value}" { return "refuted" }
  if at > 0 and facts[at - 1] == facts[at] { "refuted" } else { "tested" }
}

pub fn Model.disputed_on(self, stat: Stat) -> List<Version> {
  @versions().filter(patch => {
    Set.of(@standing(stat, patch).map(report => report.sent.amount)).size > 1
  })
}

// An earlier change announced a value, and no report stands on its patch or any later one.
fn Model.has_untested_value_before(self, change: Change) -> Bool {
  var is_earlier = false
  for version in @versions().reversed() {
    if not @standing(change.stat, version).is_empty() { return false }
    if is_earlier and @change_on(change.stat, version) is some(other) and other.amount is not none {
      return true
    }

    if version == change.patch { is_earlier = true }
  }

  false
}

pub fn Model.is_outdated(self, cite: Cite, patch: Int) -> Bool {
  if @speaking(cite.stat, patch) is some(change) {
    if change.amount is some(announced) { return announced != cite.amount }
    if @has_untested_value_before(change) { return true }
    return @without_notes().guide_status(Guide { id: 0, by: :ann, cites: [cite] }, patch)
      != "unknown"
  }

  shown = @facts(cite.stat)[patch]
  if shown != "unknown" { return not shown.ends_with(" {cite.amount.value}") }

  // A dispute speaks for its own patch, and for the later ones if none of those is tested.
  evidence = @evidence(cite.stat)
  is_past_tests = evidence[patch..].all(found => found.is_empty())
  found = if is_past_tests {
    evidence.last_where(each => not each.is_empty()) else return false
  } else {
    evidence[patch]
  }

  not found.is_empty() and not found.any(value => value == cite.amount.value)
}

pub fn Model.guide_status(self, guide: Guide, patch: Int) -> Text {
  if guide.cites.any(cite => @is_outdated(cite, patch)) { return "outdated" }
  shown = guide.cites.map(cite => copy @facts(cite.stat)[patch])
  if shown.has("unknown") { return "unknown" }
  if shown.all(fact => fact.starts_with("confirmed")) { "confirmed" } else { "presumed" }
}

// ## What editors are told

// Unknown patches cleared, and presumed ones checked.
type Score = (Int, Int)

fn unknown_count(evidence: Evidence) -> Int {
  List.filled_by(evidence.size, patch => fact(evidence, patch)).count(shown => shown == "unknown")
}

// For a patch that's unknown, this makes the test, with each value that it could agree with.
fn score(evidence: Evidence, patch: Int) -> Score {
  if not evidence[patch].is_empty() { return (0, 0) }
  earlier = evidence[..patch].find_last_where(found => not found.is_empty())
  later = evidence[patch..].find_where(found => not found.is_empty()).map(ahead => patch + ahead)
  neighbors = [earlier, later].filter_map(at => at)
  if fact(evidence, patch) != "unknown" {
    return (
      0,
      neighbors.map(at => (at - patch).abs()).min() else panic("it's presumed from a test"),
    )
  }

  var outcomes = neighbors.map(at => evidence[at]).filter(found => Set.of(found).size == 1)
  if outcomes.is_empty() { outcomes.push(["a new value"]) }
  cleared = outcomes.map(found => {
    var tested = copy evidence
    tested[patch] = found
    unknown_count(evidence) - unknown_count(tested)
  })

  (cleared.min() else panic("there's an outcome"), 0)
}

fn Model.checks_note(self, stat: Stat, patch: Int) -> Bool {
  (versions, noted_on) = (@versions(), @noted_on(stat))
  is_next_noted = versions.get(patch + 1) is some(next) and noted_on.has(next)
  noted_on.has(versions[patch]) or (@facts(stat)[patch] == "unknown" and is_next_noted)
}

// Notes checked, unknown patches cleared, and presumed ones checked.
pub fn Model.counts(self, stat: Stat, patch: Int) -> (Int, Int, Int) {
  (clears, checks) = score(@evidence(stat), patch)
  (if @checks_note(stat, patch) { 1 } else { 0 }, clears, checks)
}

pub data Suggestion { patch: Version, notes: Int, clears: Int, checks: Int, start_with: Stat }

pub fn Model.suggestion(self, stats: [Stat]) -> Suggestion? {
  var best: Suggestion? = none
  for at, patch in @versions() {
    if not @is_out(patch) { continue }
    untested = stats.filter(stat => @standing(stat, patch).is_empty())
    scores = untested.map(stat => @counts(stat, at))
    top = scores.max() else continue
    total = (scores.sum(each => each.0), scores.sum(each => each.1), scores.sum(each => each.2))
    if best is some(older) and (older.notes, older.clears, older.checks) > total { continue }
    start_with = untested[scores.find(top) else panic("it's one of them")]
    best = Suggestion { patch, notes: total.0, clears: total.1, checks: total.2, start_with }
  }

  best
}

// What the item table shows as unknown or presumed, unless it's disputed. Each turn picks the first
// of the most useful that are left.
pub fn Model.worklist(self, patch: Int) -> List<Stat> {
  var left = @active_stats().filter(stat => {
    not @facts(stat)[patch].starts_with("confirmed")
      and not @disputed_on(stat).has(@versions()[patch])
  })

  var listed = List<Stat>()
  loop {
    scores = left.map(stat => @counts(stat, patch))
    top = scores.max() else return listed
    listed.push(left.remove(scores.find(top) else panic("it's one of them")))
  }
}
