// Takes the same steps in the server and in model.tests, and compares what each then says.
import format { Flat }
import json { Json }
import keys
import server/scenarios { Reply, TestClient, anonymous, kill, move_clock, start }
import ./model {
  Amount, Announced, Announcements, Cite, Cites, Day, Guide, Item, Model, Person, Release, Ruling,
  Sent, Stat, Target, Today, Verdict, Version,
}
import ./scenes { add_editor, admin, outcome, with_server }

with scenarios
with Keys, keys.KeyChecks = scenes.test_keys()

// ## Steps

// A number picks one of the reports or the guides so far, or is the reason for retiring.
type Step =
  | report(Sent)
  | withdraw(Person, u8)
  | withdraw_all(Stat, Version)
  | rule(Verdict, u8)
  | add_patch(Release)
  | correct_patch(Version, Release)
  | remove_patch(Version)
  | add_guide(Person, Cites)
  | replace_guide(Person, u8, Cites)
  | remove_guide(Person, u8)
  | note(Version, Announcements)
  | retire(Target, u8)
  | reinstate(Target)
  | set_clock(Today)
  | restart

fn path(stat: Stat) -> Text { "/items/{stat.item}/statistics/{stat.slug}" }

fn target_path(target: Target) -> Text {
  match target {
    :item(item) => "/items/{item.name}"
    :stat(stat) => path(stat)
  }
}

// The model's last day is the one that a scene begins on.
fn date_of(day: Day) -> Text {
  if day == 6 { "2027-03-01" } else { "2027-02-{23 + day}" }
}

fn patch_body(release: Release) -> Text {
  json.object()
    .text("version", release.version.name)
    .text("released_on", date_of(release.day))
    .put("number_in_day", release.number)
    .finish()
}

fn guide_body(cites: [Cite]) -> Text {
  scenes.draft_of(cites.map(cite => {
    scenes.Cited { item: cite.stat.item, statistic: cite.stat.slug, value: cite.amount.value }
  }))
}

fn as_sent(stat: Stat, amount: Amount?) -> scenes.Noted {
  scenes.Noted { item: stat.item, statistic: stat.slug, value: amount.map(each => copy each.value) }
}

// Nothing has the id 0.
fn new_id(reply: Reply) -> Int {
  if reply.status() == 201 { reply.int_at("id") } else { 0 }
}

fn picked(ids: [Int], pick: u8) -> Int {
  if ids.is_empty() { 0 } else { ids[pick % ids.size] }
}

fn take_step(edit model: Model, editors: [TestClient], step: Step) {
  report_ids = model.reports.map(report => report.id)
  guide_ids = model.guides.map(guide => guide.id)
  match step {
    :report(sent) => {
      disputes = anonymous().get(path(sent.stat)).json_at("disputed_on")
      reply =
        scenes.report(editors[Int(sent.by)], sent.patch.name, sent.amount.value, path(sent.stat))

      // Whatever the rule is, an overruled editor starts no contradiction there.
      if model.is_overruled(sent.by, sent.stat, sent.patch) {
        expect anonymous().get(path(sent.stat)).json_at("disputed_on") == disputes
      }

      expect outcome(reply) == model.add_report(new_id(reply), sent)
    }
    :withdraw(by, pick) => {
      id = picked(report_ids, pick)
      expect outcome(editors[Int(by)].post("/reports/{id}/withdraw", "")) == model.withdraw(by, id)
    }
    :withdraw_all(stat, patch) => for report in model.standing(stat, patch) {
      reply = editors[Int(report.sent.by)].post("/reports/{report.id}/withdraw", "")
      expect outcome(reply) == model.withdraw(report.sent.by, report.id)
    }
    :rule(verdict, pick) => {
      (report_id, reason) = (picked(report_ids, pick), "reason {model.rulings.size}")
      reply = scenes.rule(admin(), report_id, verdict.name, reason)
      expect outcome(reply) == model.rule(Ruling { report_id, verdict, reason })
    }
    :add_patch(new) => {
      expect outcome(admin().post("/patches", patch_body(new))) == model.add_patch(new)
    }
    :correct_patch(version, new) => {
      reply = admin().put("/patches/{version.name}", patch_body(new))
      expect outcome(reply) == model.correct_patch(version, new)
    }
    :remove_patch(version) => {
      reply = admin().delete("/patches/{version.name}")
      expect outcome(reply) == model.remove_patch(version)
    }
    :add_guide(by, cites) => {
      reply = editors[Int(by)].post("/guides", guide_body(cites))
      expect outcome(reply) == model.add_guide(Guide { id: new_id(reply), by, cites })
    }
    :replace_guide(by, pick, cites) => {
      id = picked(guide_ids, pick)
      reply = editors[Int(by)].put("/guides/{id}", guide_body(cites))
      expect outcome(reply) == model.replace_guide(Guide { id, by, cites })
    }
    :remove_guide(by, pick) => {
      id = picked(guide_ids, pick)
      expect outcome(editors[Int(by)].delete("/guides/{id}")) == model.remove_guide(by, id)
    }
    :note(version, listed) => {
      changes = listed.map(each => as_sent(each.stat, each.amount))
      expect outcome(scenes.put_notes(admin(), version.name, changes))
        == model.note(version, listed)
    }
    :retire(target, reason) => {
      reply = scenes.retire(admin(), target_path(target), "{reason}")
      expect outcome(reply) == model.retire(target, "{reason}")
    }
    :reinstate(target) => {
      expect outcome(scenes.reinstate(admin(), target_path(target))) == model.reinstate(target)
    }
    :set_clock(today) => {
      move_clock(24h * (today - model.today))
      model.today = today
    }
    :restart => {
      kill()
      start([])
    }
  }
}

// ## The server's answers, beside the model's

fn names(versions: [Version]) -> Text { json.encode(versions.map(version => copy version.name)) }

fn items_of<T: Json + Owned>(path: Str, reader: TestClient = anonymous()) -> List<T> {
  json.decode<List<T>>(reader.get(path).json_at("items"))
}

// Joins neighbors that have the same status, as in "a-c presumed 1".
fn as_periods(versions: [Version], statuses: [Text]) -> List<Text> {
  var periods = List<Text>(), first = 0
  for at, status in statuses {
    if at + 1 < statuses.size and statuses[at + 1] == status { continue }
    periods.push("{versions[first].name}-{versions[at].name} {status}")
    first = at + 1
  }

  periods
}

data Speaker { patch: Text, value: Text? }
data Cell is Json { status: Text, value: Text?, noted: Speaker? }

fn cell(model: Model, stat: Stat, patch: Int) -> Cell {
  (status, value) = model.facts(stat)[patch].cut(' ')
  noted = model.speaking(stat, patch).map(change => {
    Speaker { patch: change.patch.name, value: change.amount.map(each => copy each.value) }
  })

  Cell { status, value, noted }
}

data TableRow is Json { slug: Text, statistics: Map<Text, Cell> }

fn compare_facts(model: Model) {
  versions = model.versions()
  for stat in Stat.all {
    expect scenes.periods(path(stat)) == as_periods(versions, model.facts(stat))
    page = anonymous().get(path(stat))
    expect page.json_at("disputed_on") == names(model.disputed_on(stat))
    expect page.json_at("noted_on") == names(model.noted_on(stat))
  }

  for at, version in versions {
    rows = items_of<TableRow>("/patches/{version.name}/items")
    expect rows.map(row => row.slug) == model.active_items().map(item => copy item.name)
    cells = rows.flat_map(row => {
      row.statistics.map((slug, shown) => ("{row.slug} {slug}", copy shown))
    })

    expect cells
      == model.active_stats().map(stat => ("{stat.item} {stat.slug}", cell(model, stat, at)))
  }
}

data ListedChange is Json { change: Flat<scenes.Noted>, outcome: Text }

fn compare_notes(model: Model) {
  for version in model.versions() {
    changes = model.active_stats().filter_map(stat => model.change_on(stat, version))
    expect anonymous().get("/patches/{version.name}/notes").json_at("changes")
      == json.encode(changes.map(change => ListedChange {
        change: Flat(as_sent(change.stat, change.amount)),
        outcome: model.outcome(change),
      }))
  }
}

data ListedItem is Json { slug: Text }
data Retired { reason: Text }
data Page is Json { retired: Retired? }

fn why_retired(path: Str) -> Text? {
  json.decode<Page>(anonymous().get(path).body).retired.map(retired => retired.reason)
}

fn compare_retirements(model: Model) {
  expect items_of<ListedItem>("/items")
    == model.active_items().map(item => ListedItem { slug: item.name })
  for stat in Stat.all { expect why_retired(path(stat)) == model.why_retired(stat) }
  for item in Item.all {
    expect why_retired("/items/{item.name}") == model.retired.get(:item(item))
    kept = Stat.all.filter(stat => stat.item == item.name and not model.retired.has(:stat(stat)))
    expect anonymous().get("/items/{item.name}").json_at("statistics")
      == json.encode(kept.map(stat => copy stat.slug))
  }
}

// Every read that names a patch takes "latest" for the newest that's out.
fn compare_latest(model: Model) {
  for target in [
    "/patches/VERSION/items",
    "/patches/VERSION/guides",
    "/patches/VERSION/notes",
    "/patches/VERSION/worklist",
    "{scenes.damage}/reports?patch=VERSION",
  ] {
    reader = if target.ends_with("worklist") { admin() } else { anonymous() }
    reply = reader.get(target.replace("VERSION", "latest"))
    if model.latest() is some(at) {
      expect reply.body == reader.get(target.replace("VERSION", model.versions()[at].name)).body
    } else {
      expect reply.status() == 404
    }
  }
}

fn compare_releases(model: Model, guide: Guide) {
  versions = model.versions()
  statuses = List.filled_by(versions.size, at => model.guide_status(guide, at))
  var holds_on = List<Version>()
  for at, status in statuses {
    if status == "confirmed" or status == "presumed" { holds_on.push(versions[at]) }
  }

  releases = "/guides/{guide.id}/releases"
  expect scenes.periods(releases) == as_periods(versions, statuses)
  reply = anonymous().get(releases)
  expect reply.json_at("holds_on") == names(holds_on)
  is_outdated = model.latest() is some(at) and statuses[at] == "outdated"
  expect reply.json_at("is_outdated") == "{is_outdated}"
}

data Reason is Json {
  item: Text,
  statistic: Text,
  cited: Text,
  cell: Flat<Cell>,
  is_outdated: Bool,
}

data Listed is Json { id: Int, author: Text, status: Text, citations: List<Reason> }

fn listed(model: Model, guide: Guide, patch: Int) -> Listed {
  citations = guide.cites.sorted_by(cite => Int(cite.stat)).map(cite => {
    Reason {
      item: cite.stat.item,
      statistic: cite.stat.slug,
      cited: cite.amount.value,
      cell: Flat(cell(model, cite.stat, patch)),
      is_outdated: model.is_outdated(cite, patch),
    }
  })

  Listed {
    id: guide.id,
    author: guide.by.name,
    status: model.guide_status(guide, patch),
    citations,
  }
}

// Whatever the rule is, a reader is warned on a patch where every tester found the guide wrong.
fn check_warnings(model: Model) {
  for version in model.versions() {
    flagged = items_of<Listed>("/patches/{version.name}/guides?status=outdated")
    for guide in model.guides {
      is_found_wrong = guide.cites.any(cite => {
        found = model.standing(cite.stat, version).map(report => report.sent.amount)
        not found.is_empty() and not found.has(cite.amount)
      })

      if is_found_wrong { expect flagged.any(each => each.id == guide.id) }
    }
  }
}

fn compare_guides(model: Model) {
  check_warnings(model)
  for guide in model.guides { compare_releases(model, guide) }
  for at, version in model.versions() {
    guides = model.guides.map(guide => listed(model, guide, at))
    expect items_of<Listed>("/patches/{version.name}/guides") == guides

    // Each patch tries one of the filters.
    wanted = ["outdated", "confirmed", "presumed", "unknown"][at % 4]
    expect items_of<Listed>("/patches/{version.name}/guides?status={wanted}")
      == guides.filter(guide => guide.status == wanted)
  }
}

data ReportRow is Json {
  id: Int,
  patch: Text,
  value: Text,
  state: Text,
  author: Text,
  patch_removed: Bool?,
}

data RulingRow is Json { report_id: Int, verdict: Text, reason: Text }

fn compare_evidence(model: Model, stat: Stat) {
  reports = model.reports.filter(report => report.sent.stat == stat)
  rows = reports.map(report => ReportRow {
    id: report.id,
    patch: report.sent.patch.name,
    value: report.sent.amount.value,
    state: report.state.name,
    author: report.sent.by.name,
    patch_removed: if report.patch_removed { true } else { none },
  })

  expect items_of<ReportRow>("{path(stat)}/reports") == rows
  for version in model.versions() {
    expect items_of<ReportRow>("{path(stat)}/reports?patch={version.name}")
      == rows.filter(row => row.patch == version.name and row.patch_removed is none)
  }

  rulings = model.rulings.filter(ruling => reports.any(report => report.id == ruling.report_id))
  expect items_of<RulingRow>("{path(stat)}/rulings") == rulings.map(ruling => RulingRow {
    report_id: ruling.report_id,
    verdict: ruling.verdict.name,
    reason: ruling.reason,
  })
}

data Contradiction is Json {
  item: Text,
  statistic: Text,
  patch: Text,
  report_count: Int,
  first_report_id: Int,
}

fn compare_contradictions(model: Model) {
  open = model.active_stats().flat_map(stat => model.disputed_on(stat).map(patch => {
    reports = model.standing(stat, patch)
    Contradiction {
      item: stat.item,
      statistic: stat.slug,
      patch: patch.name,
      report_count: reports.size,
      first_report_id: reports[0].id,
    }
  }))

  expect items_of<Contradiction>("/contradictions", admin())
    == open.sorted_by(each => each.first_report_id)
}

// With no target, it's the suggestion for the whole wiki.
fn compare_suggestion(model: Model, target: Target?) {
  reply = admin().get("{target.map(each => target_path(each)) else ""}/next-test")
  is_retired = match target {
    some(:item(item)) => not model.active_items().has(item)
    some(:stat(stat)) => model.is_retired(stat)
    none => false
  }

  if is_retired {
    expect outcome(reply) == "409 retired"
    return
  }

  stats = model.active_stats().filter(stat => target.map(each => each.covers(stat)) else true)
  expected = model.suggestion(stats).map(best => {
    json.object()
      .text("patch", best.patch.name)
      .put("checks_notes", best.notes)
      .put("clears_unknown", best.clears)
      .put("checks_presumed", best.checks)
      .object(
        "start_with",
        json.object().text("item", best.start_with.item).text("statistic", best.start_with.slug),
      )
      .finish()
  })

  expect reply.json_at("suggestion") == (expected else "null")
}

data Counts is Json { checks_notes: Int, clears_unknown: Int, checks_presumed: Int }
data Named is Json { item: Text, statistic: Text }
data Entry is Json { named: Flat<Named>, cell: Flat<Cell>, counts: Flat<Counts> }
data Worklist is Json { patch: Text, total: Int, tests: List<Entry> }

fn compare_worklists(model: Model) {
  for at, version in model.versions() {
    tests = model.worklist(at).map(stat => {
      (checks_notes, clears_unknown, checks_presumed) = model.counts(stat, at)
      Entry {
        named: Flat(Named { item: stat.item, statistic: stat.slug }),
        cell: Flat(cell(model, stat, at)),
        counts: Flat(Counts { checks_notes, clears_unknown, checks_presumed }),
      }
    })

    reply = admin().get("/patches/{version.name}/worklist")
    expect reply.body == json.encode(Worklist { patch: version.name, total: tests.size, tests })

    // Whatever the rule is, nobody is sent to repeat a test, or told what the table doesn't show.
    rows = items_of<TableRow>("/patches/{version.name}/items")
    for entry in json.decode<Worklist>(reply.body).tests {
      Named { item, statistic } = entry.named.value
      expect rows.any(row => row.slug == item and row.statistics.get(statistic) == entry.cell.value)
      expect model.standing(stat_named(item, statistic), version).is_empty()
    }
  }
}

fn stat_named(item: Str, slug: Str) -> Stat {
  Stat.from_name("{item}_{slug}") else panic("the wiki has no other statistics")
}

data Suggested { patch: Text, counts: Flat<Counts>, start_with: Named }
data Advice is Json { suggestion: Suggested? }

// This needs no model, since it only compares two of the server's answers.
fn check_suggested_worklist() {
  suggested = json.decode<Advice>(admin().get("/next-test").body).suggestion else return
  tests = json.decode<Worklist>(admin().get("/patches/{suggested.patch}/worklist").body).tests
  expect tests[0].named.value == suggested.start_with
  expect suggested.counts.value == Counts {
    checks_notes: tests.sum(entry => entry.counts.value.checks_notes),
    clears_unknown: tests.sum(entry => entry.counts.value.clears_unknown),
    checks_presumed: tests.sum(entry => entry.counts.value.checks_presumed),
  }
}

fn compare(model: Model) {
  compare_facts(model)
  compare_notes(model)
  compare_guides(model)
  compare_latest(model)
  compare_contradictions(model)
  compare_retirements(model)
  compare_suggestion(model, none)
  compare_worklists(model)
  check_suggested_worklist()
  for item in Item.all { compare_suggestion(model, some(:item(item))) }
  for stat in Stat.all {
    compare_evidence(model, stat)
    compare_suggestion(model, some(:stat(stat)))
  }
}

// ## Tests

// The order of release is d, a, e, b, c, which isn't that of their names or of their entry. There's
// a change, a presumed period and a contradiction for later steps to disturb.
const opening: List<Step> = [
  :add_patch(Release { version: :b, day: 4, number: 2 }),
  :add_patch(Release { version: :a, day: 2 }),
  :add_patch(Release { version: :c, day: 5 }),
  :add_patch(Release { version: :e, day: 4 }),
  :add_patch(Release { version: :d, day: 1, number: 2 }),
  :report(Sent { by: :ann, stat: :sword_damage, patch: :d, amount: :low }),
  :report(Sent { by: :bo, stat: :sword_damage, patch: :b, amount: :high }),
  :report(Sent { by: :ann, stat: :sword_damage, patch: :b, amount: :low }),
  :report(Sent { by: :bo, stat: :sword_weight, patch: :d, amount: :low }),
  :report(Sent { by: :bo, stat: :axe_damage, patch: :a, amount: :high }),
  :add_guide(:ann, [
    Cite { stat: :sword_damage, amount: :low },
    Cite { stat: :sword_weight, amount: :low },
  ]),
  :add_guide(:bo, [
    Cite { stat: :sword_damage, amount: :low },
    Cite { stat: :axe_damage, amount: :high },
  ]),
  :add_guide(:bo, [Cite { stat: :sword_damage, amount: :high }]),
]

// Takes the opening and then each list of steps, and compares the answers after each list.
fn play(rounds: [List<Step>]) {
  with_server(() => {
    scenes.add_sword()
    expect admin().post("/items", `{"slug":"axe","name":"Axe","statistics":["damage"]}`).status()
      == 201
    editors = [add_editor("ann"), add_editor("bo")]

    var model = Model {}
    for step in opening { take_step(edit model, editors, step) }
    for steps in rounds {
      for step in steps { take_step(edit model, editors, step) }
      compare(model)
    }
  })
}

test "the server agrees with a plain model after each kind of step" {
  set_time_limit(5m)
  steps: List<Step> = [
    :restart,
    :note(:e, [Announced { stat: :sword_weight, amount: :high }]),
    :rule(:uphold, 1),
    :note(:b, [
      Announced { stat: :sword_weight, amount: none },
      Announced { stat: :axe_damage, amount: :low },
    ]),
    :add_patch(Release { version: :f, day: 3 }),
    :report(Sent { by: :ann, stat: :axe_damage, patch: :c, amount: :low }),
    :correct_patch(:d, Release { version: :g, day: 6 }),
    :set_clock(0),
    :set_clock(4),
    :set_clock(6),
    :rule(:uphold, 2),
    :correct_patch(:b, Release { version: :b, day: 1 }),
    :remove_patch(:e),
    :withdraw(:bo, 4),
    :replace_guide(:ann, 0, [Cite { stat: :axe_damage, amount: :low }]),
    :rule(:overrule, 0),
    :remove_guide(:bo, 1),
    :retire(:item(:sword), 1),
    :retire(:stat(:sword_weight), 2),
    :note(:b, [Announced { stat: :sword_damage, amount: :low }]),
    :remove_guide(:bo, 1),
    :retire(:item(:sword), 3),
    :reinstate(:item(:sword)),
  ]

  play(steps.map(step => List.filled(1, step)))
}

type Steps = List<Step> where it.size <= 20
type FewSteps = List<Step> where it.size <= 8

test "the server agrees with a plain model after any steps" (steps: Steps) {
  set_time_limit(5m)
  play([steps])
}

test "the server agrees with a plain model, whichever patches are out" (
  today: Today,
  steps: FewSteps,
) {
  set_time_limit(5m)
  play([[Step.set_clock(today)] + steps])
}

// Something can only be retired once no guide cites it, which is rare after the opening alone.
const without_guides: List<Step> = [
  :remove_guide(:ann, 0),
  :remove_guide(:bo, 0),
  :remove_guide(:bo, 0),
]

test "the server agrees with a plain model once anything's retired" (first: Target, steps: Steps) {
  set_time_limit(5m)
  play([without_guides + [Step.retire(first, 0)] + steps])
}

// Which values are reported for one statistic on one of the opening's patches.
data Dispute { stat: Stat, patch: OpeningPatch, is_found: [Bool; 3] }

type OpeningPatch = Version where Int(it) <= Int(Version.e)
type Disputes = List<Dispute> where it.size <= 6

fn guide_for_each_value() -> List<Step> {
  Stat.all.flat_map(stat => Amount.all.map(amount => Step.add_guide(:ann, [Cite { stat, amount }])))
}

fn reports_in(disputes: [Dispute]) -> List<Step> {
  disputes.flat_map(dispute => {
    Amount.all.filter(amount => dispute.is_found[Int(amount)]).map(amount => Step.report(Sent {
      by: :ann,
      stat: dispute.stat,
      patch: dispute.patch,
      amount,
    }))
  })
}

// Each statistic has a guide for each value. The steps that follow take some reports away again.
test "guides agree with a plain model, whichever values are disputed" (
  disputes: Disputes,
  steps: Steps,
) {
  set_time_limit(5m)
  retractions = steps.filter(step => step is :withdraw(_, _) | :rule(_, _))
  play([guide_for_each_value() + reports_in(disputes) + retractions])
}

// The steps of an argument about the sword's damage on patch b, where the opening left a dispute.
// A number picks one of the reports, as in a Step.
type Move = report(Person, Amount) | withdraw(Person, u8) | rule(Verdict, u8) | elsewhere(Sent)
type Moves = List<Move> where it.size <= 30

// In the end everybody tries every value.
fn argument(moves: [Move]) -> List<Step> {
  steps = moves.map(move => match move {
    :report(by, amount) => Step.report(Sent { by, stat: :sword_damage, patch: :b, amount })
    :withdraw(by, pick) => Step.withdraw(by, pick)
    :rule(verdict, pick) => Step.rule(verdict, pick)
    :elsewhere(sent) => Step.report(sent)
  })

  steps + Person.all.flat_map(by => {
    Amount.all.map(amount => Step.report(Sent { by, stat: :sword_damage, patch: :b, amount }))
  })
}

test "reports agree with a plain model, however a ruling is fought" (first: Verdict, moves: Moves) {
  set_time_limit(5m)

  // It begins with a ruling on Bo's report.
  play([[Step.rule(first, 1)] + argument(moves)])
}

type FewMoves = List<Move> where it.size <= 8

test "reports agree with a plain model, when an overruled editor tests where nothing stands" (
  before: FewMoves,
  after: FewMoves,
) {
  set_time_limit(5m)
  retest: List<Step> = [
    :withdraw_all(:sword_damage, :b),
    :report(Sent { by: :bo, stat: :sword_damage, patch: :b, amount: :high }),
  ]

  // It begins with Ann's report being upheld over Bo's.
  play([[Step.rule(:uphold, 2)] + argument(before) + retest + argument(after)])
}

const without_b: List<Step> = [:rule(:overrule, 1), :withdraw(:ann, 2), :remove_patch(:b)]

// The version goes to a new patch, or to one that's renamed.
test "reports agree with a plain model, when a removed patch's version is used again" (
  renamed: OpeningPatch?,
  moves: Moves,
) {
  set_time_limit(5m)
  heir = Release { version: :b, day: 4, number: 2 }
  reuse = if renamed is some(version) {
    Step.correct_patch(version, heir)
  } else {
    Step.add_patch(heir)
  }

  play([without_b + [reuse] + argument(moves) + [Step.remove_patch(:b)]])
}

// Notes for one of the opening's patches. Each statistic may have a change, with or without a
// value.
data Notes { patch: OpeningPatch, changes: [Amount??; 3] }

type SomeNotes = List<Notes> where it.size <= 5

fn noting(notes: [Notes]) -> List<Step> {
  notes.map(each => Step.note(each.patch, Stat.all.filter_map(stat => {
    each.changes[Int(stat)].map(amount => Announced { stat, amount })
  })))
}

// Each statistic has a guide for each value, and any of the opening's patches may be tested.
test "the server agrees with a plain model, whatever the notes say" (
  notes: SomeNotes,
  disputes: Disputes,
  steps: FewSteps,
) {
  set_time_limit(5m)
  play([guide_for_each_value() + noting(notes) + reports_in(disputes) + steps])
}

// The sword's weight is untested, and its damage was last tested in a dispute on the first patch.
const nothing_presumed: List<Step> = [
  :withdraw_all(:sword_weight, :d),
  :withdraw_all(:sword_damage, :b),
  :report(Sent { by: :bo, stat: :sword_damage, patch: :d, amount: :high }),
]

test "guides agree with a plain model, whatever is noted where nothing is presumed" (
  notes: SomeNotes,
  steps: FewSteps,
) {
  set_time_limit(5m)
  play([guide_for_each_value() + nothing_presumed + noting(notes) + steps])
}
