# Wiki Facts by Patch

An HTTP service for a game wiki, which tracks when each statistic was true. Editors report what they tested on each patch, and moderators settle contradictions. Readers get the item table for their release, and the releases for which a guide holds.

| A statistic is | On a patch where |
|-|-|
| `confirmed` | It was tested, and all the tests agree |
| `presumed` | It wasn't tested, but the nearest tests on both sides agree, or it's after the last test, and no noted change speaks for the patch |
| `unknown` | The nearest tests disagree, its own tests contradict each other, it's before the first test, or a noted change speaks for the patch |

A patch is *out* from the start of its date, in UTC. `latest` and a guide's `is_outdated` go by the newest patch that's out, and only those that are out are suggested for a test. If none is, `latest` gets 404, `is_outdated` is false and there's no suggestion. Otherwise a future patch works like any other.

A guide cites values. It's `outdated` on a patch where the wiki shows another value for any of them, or where one is disputed and no standing report has the cited value. Such a dispute also makes it outdated on the later patches, if none of those has a standing report. Otherwise it has the weakest status of those that it cites, and it *holds* where that's confirmed or presumed.

A moderator enters the changes that a patch's notes announce. A change *speaks* for its own patch and the later ones, short of the first that's tested or has a newer change to that statistic. There the item table and the list of guides show it as `noted`, and it decides each citation, even after a dispute. If a value is announced, a citation of that one is unknown and any other is outdated. If none is, a citation is outdated unless it would be unknown without any notes. Even then it's outdated if an earlier change announced a value, and no report for the statistic stands on that one's patch or any later one. Editors are sent first to the tests that check the most notes: on a change's own patch, and on the one before if that's unknown.

An editor who'd rather stay on the patch that they have installed asks for its *worklist*. That has the statistics that its item table shows as unknown or presumed, with the most useful test first. Those that are disputed on the patch are left out, since they're for a moderator to settle. Each entry has the `item` and `statistic`, the `status` and any `value` and `noted` from the item table, and a suggestion's three counts for that one test. There are no pages, so ask again after reporting.

A moderator can remove a patch, with its notes, unless a report stands there, even for something retired (409 `tested`). Its withdrawn and overruled reports stay in their statistics' lists, with the version that it had and `"patch_removed":true`, and their rulings stay too. They can't be ruled on (409 `patch_removed`), and never count for a new patch with that version.

An item or a statistic that has a report can't be removed, but a moderator can *retire* it, unless a guide cites it (409 `cited`). A statistic is also retired while its item is. What's retired leaves the list of items, the item tables, the patches' notes, the suggestions, the worklists and the contradictions, and doesn't count toward the limits. It keeps its slug, its reports, its rulings and its page, where `retired` gives the `moderator`, `reason` and `retired_at`. A new report, statistic, citation or noted change for it gets 409 `retired`, as does asking for its next test.

## Running it
Build it with `stet release`. It needs an empty database on Postgres 14 or later, and any number of copies can share one. To upgrade, stop the old copies first, since an older build may not refuse a repeated report once the database has been migrated. HOST and PORT default to 127.0.0.1 and 8080, and HOSTS lists any other names that it answers to. It has no rate limit, so a public wiki needs one in front of it.

    export ADMIN_TOKEN=$(openssl rand -hex 16)
    DATABASE_URL=postgres://wiki@localhost/wiki out/main &

This adds five patches, a sword, two tests that disagree and a guide. The admin may do all that the others can.

    wiki() { path=$1; shift; curl -s "127.0.0.1:${PORT:-8080}$path" -H "Authorization: Bearer $ADMIN_TOKEN" "$@"; echo; }
    for n in 1 2 3 4 5; do wiki /patches --json '{"version":"1.'$n'","released_on":"2026-0'$n'-01"}'; done
    wiki /items --json '{"slug":"sword","name":"Iron Sword","statistics":["damage"]}'
    wiki /items/sword/statistics/damage/reports --json '{"patch":"1.1","value":10}'
    wiki /items/sword/statistics/damage/reports --json '{"patch":"1.5","value":12.5}'
    wiki /guides --json '{"title":"Trolls","text":"Swing twice.","citations":[{"item":"sword","statistic":"damage","value":10}]}'

    wiki /items/sword/statistics/damage   # 1.2 to 1.4 are unknown
    wiki /next-test                       # test 1.3
    wiki /patches/1.2/worklist            # damage is left to test there
    wiki /patches/1.1/items               # damage is confirmed as 10
    wiki /guides/1/releases               # it holds on 1.1, and is outdated now

On a huge wiki, worklists and `/next-test` are slow, since each reads every standing report. With 1,000 patches and 20,000 statistics, on 4 cores, one took up to 3 seconds with a million reports and 19 with 8 million. With 13 million it got 504 after 30 seconds. Many at once hold up other callers: with a million reports, 16 editors who kept asking delayed other requests by up to 9 seconds, and 48 made some fail with 503 or 504.

## Routes
A value is a number, or `"absent"` if the patch has no such item or statistic. Replies give it as text. In a read, a version may be `latest`. Below, STAT is `/items/:item/statistics/:statistic`, and `?` marks an optional field.

| Who | Route | Sends or gets |
|-|-|-|
| Anyone | `GET /patches` | Every patch, oldest first |
| | `GET /patches/:version/items` | The item table |
| | `GET /patches/:version/guides` | Each guide's status, and why. `?status=outdated` picks out the flagged ones |
| | `GET /patches/:version/notes` | All its `changes`, each with an `outcome`: `untested`, `disputed`, `refuted` or `tested` |
| | `GET /items`, `GET /items/:item` | The items, or one with its statistics, apart from any that were retired singly |
| | `GET STAT` | Its periods, and the patches that it's `disputed_on` and `noted_on` |
| | `GET STAT/reports`, `GET STAT/rulings` | The evidence. Reports take `?patch=` |
| | `GET /guides/:id` | Its text and citations |
| | `GET /guides/:id/releases` | Its periods, `holds_on` and `is_outdated` |
| | `GET /healthz` | 200 if it's up |
| Editor | `POST /items` | `slug`, `name`, `statistics?` |
| | `POST /items/:item/statistics` | `slug` |
| | `POST STAT/reports` | `patch`, `value`, `note?`. An editor who's been overruled there has to agree with a standing report, if there is one. If there's none, they may send their overruled value again, unless that report was itself ever given the verdict `overrule` |
| | `POST /reports/:id/withdraw` | Only their own |
| | `GET /next-test`, `GET /items/:item/next-test`, `GET STAT/next-test` | The patch to test, what that would gain (`checks_notes`, `clears_unknown` and `checks_presumed`), and a statistic to start with |
| | `GET /patches/:version/worklist` | Its `total`, and the first 100 `tests`. `?limit=` takes 1 to 1,000 |
| | `GET /contradictions` | Those that are still open |
| | `POST /guides`, `PUT` or `DELETE /guides/:id` | `title`, `text`, `citations`. Only their own, unless they're a moderator |
| Moderator | `POST /reports/:id/rulings` | `verdict` (`uphold` or `overrule`), `reason` |
| | `POST /patches`, `PUT` or `DELETE /patches/:version` | `version`, `released_on`, `number_in_day?` |
| | `PUT /patches/:version/notes` | `changes`, which replace the patch's notes. Up to 1,000, each with `item`, `statistic` and `value?` |
| | `PUT` or `DELETE /items/:item`, `DELETE STAT` | `name` |
| | `POST /items/:item/retire`, `POST STAT/retire` | `reason` |
| | `POST /items/:item/reinstate`, `POST STAT/reinstate` | Undoes that, if there's room. A statistic that was retired singly doesn't come back with its item |
| Admin | `GET` or `POST /accounts`, `PUT /accounts/:id/role` | `name`, `role` (`editor` or `moderator`) |
| | `POST` or `DELETE /accounts/:id/token` | Issues a bearer token, or revokes it |

A list that has `items` comes in pages: pass its `next` as `?after=` until there's none. A write that's sent again within a day, with the same `Idempotency-Key` header, is done once, apart from issuing a token.

## What's proved, and what isn't
Each proof is about one step between the database and the JSON, and takes what it's given on trust. These are only tested, so every rule below depends on them:
- Reading the database. That puts the patches in order, picks out the *standing* reports (those that are neither withdrawn nor overruled), leaves out what's retired, and looks up whether any report in a dispute has a cited value.
- That each route gives a step the right statistic, patch, citations, date and number of patches that are out, and sends on its answer.

No proof rules out an error reply. Below, a *test* is a standing report, and a patch is *disputed* if its tests disagree.

**Proved of patches:** `latest` is the newest patch that's out, and is only refused if none is.

**Proved of statistics:**
- Every value and noted change that's read is counted for its own statistic and patch, and for no other.
- Each statistic has exactly one status on each patch. Its periods cover each patch once, and an unknown one shows no value. `disputed_on` lists exactly the disputed patches, and `noted_on` those that note a change.
- A value is confirmed exactly where it was tested and no test there says otherwise.
- Without notes, the patches between two neighboring tested ones are presumed if all the tests at both ends agree, and are otherwise unknown. Those before the first test are unknown. Those after the last are presumed, unless it's disputed.
- A statistic is unknown from a noted change's patch until one where it's tested, and the newest change so far is the one that speaks. Notes change no other status, so they never make a value confirmed or presumed.
- A change's outcome is `untested` or `disputed` exactly when its patch is. Otherwise it's `refuted` if the confirmed value differs from an announced one, or is also confirmed on the patch before, and `tested` if not.

**Proved of guides,** in their periods, `holds_on` and a release's list:
- A guide is confirmed exactly where every value that it cites is confirmed. It holds exactly where each is confirmed or presumed.
- It's outdated exactly where one of its citations is. A citation is outdated where the wiki shows another value. Where the wiki shows none, a noted change that speaks for the patch decides, as the top of this page says. If none speaks, it's outdated where a dispute counts and no test in it has the cited value.
- After a statistic's last test, adding a change with no value, on a patch that had no change to it, leaves every outdated citation outdated.
- A dispute counts on its own patch, and on the later ones if none of those is tested.
- On a tested patch, a citation is outdated if no test has its value, and notes never change how it's judged.
- A guide's `is_outdated` is true exactly when it's outdated on the newest patch that's out.

**Proved of suggestions and worklists:**
- A patch is suggested as long as any statistic that's asked about is untested on any patch that's out. The suggested patch is out, and the statistic to start with is untested there.
- No patch that's out has higher counts than the suggested one, comparing `checks_notes`, then `clears_unknown`, then `checks_presumed`. A tie goes to the newer patch.
- `checks_notes` counts exactly the statistics whose test would check a note.
- Before it's cut at its limit, a worklist has exactly the statistics that are untested on its patch, so none that's disputed there. Each comes once, with its own status, value and noted change. Higher counts come first, and ties stay in the order that they were read.
- For the same statistics, a suggestion starts with the first entry of its patch's worklist, and its counts are the sums over the whole list.

The sizes of `clears_unknown` and `checks_presumed` are only tested, and so is whether what comes first is really the most useful. It's also only tested that ties go by item and slug, and that a worklist's entry matches its cell in the item table.

**Checked by the database on every write:**
- A report is never rewritten or deleted, a withdrawal is final, and an overruled report isn't withdrawn.
- A ruling is never rewritten or deleted, and does just what its verdict says. No report is overruled or restored without a new ruling.
- No report stands on a removed patch, and a patch that has reports is only removed if its version is kept for them.
- A guide cites something, and nothing that's retired.

**Only tested:** all of the SQL, joining the proved steps, assembling the item table, filtering guides, entering, replacing and removing notes, what retiring hides and refuses, what counts as a repeated report, what an overruled editor may report, the names and counts in the reply for a suggestion or a worklist, cutting a worklist at its limit, and writing the JSON.
- The server is compared with a plain model (src/model.tests) as reports, withdrawals, rulings, notes and guides come in, as items and statistics are retired and reinstated, as patches are added out of order, moved, renamed and removed, and as the date changes. That covers periods, item tables, guides' releases and lists, contradictions, reports, rulings, notes, suggestions and worklists. The model has two items, three statistics, three values and up to eight patches, and only reads a list's first page. Apart from the model's rules, those tests check that a guide is flagged wherever every tester found it wrong, that an overruled editor starts no contradiction, and that a worklist agrees with the item table and the suggestion, and has nothing with a standing report.
- In a wiki that's nearly full, drawn additions, retirements and reinstatements are refused exactly when they would pass a limit.
- Statistics are read in batches of 50. Other tests give 120 of them different values, and read them through the item table, guides that cite several items, and a suggestion. Another reads a worklist of 1,503.
- Tests also cover who may do what, the limits, simultaneous and repeated requests, that rulings made at once agree with their record, that a citation and a retirement at once don't both go through, nor a patch's removal and a report that would stand there, that notes sent at once aren't mixed or refused, that two writes for the same unique key get the same replies at once as in turn, that suggestions find a change by halving, and that a token isn't stored, logged or given away by another caller's replies.
- With 1,000 patches, 20,000 statistics and 1.2 million reports, the slowest request took about 2 seconds, or 3 with a million noted changes too. A worklist took a little less than `/next-test`. A ruling that overruled 100,000 reports took about 3. A statistic with 2 million different values can still be read.
