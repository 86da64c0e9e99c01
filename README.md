# Wiki Facts by Patch

This is an HTTP service for a game wiki whose readers often stay on old releases. It tracks when each item's statistics were true, and flags guides that rely on outdated values. Editors report what they tested on each patch, and are told what to test next. Moderators enter the patches and their notes, and settle contradictions. Readers get the item table for their release, and the releases for which a guide holds.

## Try it
You need Stet, Postgres 14 or later, and curl 7.82 or later. In a new checkout, this builds the server, starts it on a development database, and waits until it's up.

    export ADMIN_TOKEN=$(openssl rand -hex 16)
    stet run &
    until curl -s 127.0.0.1:8080/healthz; do sleep 1; done

Now add five patches, a sword, two tests that disagree, and a guide. The admin may do all that editors and moderators can.

    wiki() { route=$1; shift; curl -s "127.0.0.1:8080$route" -H "Authorization: Bearer $ADMIN_TOKEN" "$@"; echo; }
    for n in 1 2 3 4 5; do wiki /patches --json '{"version":"1.'$n'","released_on":"2026-0'$n'-01"}'; done
    wiki /items --json '{"slug":"sword","name":"Iron Sword","statistics":["damage"]}'
    wiki /items/sword/statistics/damage/reports --json '{"patch":"1.1","value":10}'
    wiki /items/sword/statistics/damage/reports --json '{"patch":"1.5","value":12.5}'
    wiki /guides --json '{"title":"Trolls","text":"Swing twice.","citations":[{"item":"sword","statistic":"damage","value":10}]}'

The damage changed somewhere between the two tests, so the patches between them are unknown, and the one in the middle is the best to test next. The guide holds on 1.1, and is outdated now.

    wiki /patches/1.1/items
    # {"patch":"1.1","items":[{"slug":"sword","name":"Iron Sword","statistics":{"damage":{"status":"confirmed","value":"10"}}}]}
    wiki /items/sword/statistics/damage
    # {"periods":[{"first":"1.1","last":"1.1","status":"confirmed","value":"10"},{"first":"1.2","last":"1.4","status":"unknown"},{"first":"1.5","last":"1.5","status":"confirmed","value":"12.5"}],"disputed_on":[],"noted_on":[]}
    wiki /next-test
    # {"suggestion":{"patch":"1.3","checks_notes":0,"clears_unknown":2,"checks_presumed":0,"start_with":{"item":"sword","statistic":"damage"}}}
    wiki /guides/1/releases
    # {"is_outdated":true,"holds_on":["1.1"],"periods":[{"first":"1.1","last":"1.1","status":"confirmed"},{"first":"1.2","last":"1.4","status":"unknown"},{"first":"1.5","last":"1.5","status":"outdated"}]}

## What the statuses mean
A report *stands*, and counts as a test, unless its author has withdrawn it or a moderator has overruled it. A statistic is *disputed* on a patch whose tests disagree. A change that a patch's notes announce is a *noted change*.

| A statistic is | On a patch where |
|-|-|
| `confirmed` | It was tested, and all the tests agree. |
| `presumed` | It wasn't tested, but the nearest tests on both sides agree, or it comes after the last tests and those agree. |
| `unknown` | It's disputed, the nearest tests disagree, or it comes before the first test. A noted change also makes it unknown, and never presumed, from that change's patch until the next one that's tested. |

A guide cites the values that it relies on. It's `outdated` on a patch where the wiki shows another value for any of them, or where a dispute or a noted change goes against one. Otherwise it has the weakest status of those that it cites, and it *holds* where that's confirmed or presumed.

[NOTES.md](NOTES.md) has the exact rules for disputes, patch notes, rulings, suggestions, and things that are retired or removed.

## Running it for real
`stet release` builds out/main. Give it an empty database, which any number of copies can share.

    ADMIN_TOKEN=... DATABASE_URL=postgres://wiki@localhost/wiki out/main

ADMIN_TOKEN needs at least 16 bytes. HOST and PORT default to 127.0.0.1 and 8080, and HOSTS lists any other names that the server answers to. It has no rate limit, so a public wiki needs one in front of it. On a full wiki, 64 readers of the item table at once hold up other readers for about 5 seconds.

**To upgrade, stop the old copies first.** An older build may not refuse a repeated report once the database has been migrated.

**On a huge wiki, worklists and `/next-test` are slow,** since each reads every standing report. With 1,000 patches and 20,000 statistics, on 4 cores, one took up to 3 seconds with a million reports and 19 with 8 million. With 13 million it got 504 after 30 seconds. Many at once hold up other callers: with a million reports, 16 editors who kept asking delayed other requests by up to 9 seconds, and 48 made some fail with 503 or 504.

## Routes
A value is a number, or `"absent"` if the patch has no such item or statistic. Replies give it as text. In a read, a version may be `latest`, which is the newest patch that's out. Below, STAT is `/items/:item/statistics/:statistic`, and `?` marks an optional field.

| Who | Route | Sends or gets |
|-|-|-|
| Anyone | `GET /patches` | Every patch, oldest first |
| | `GET /patches/:version/items` | The item table |
| | `GET /patches/:version/guides` | Each guide's status, and why. `?status=outdated` picks out the flagged ones |
| | `GET /patches/:version/notes` | All its `changes`, each with an `outcome`: `untested`, `disputed`, `refuted` or `tested` |
| | `GET /items`, `GET /items/:item` | The items, or one with its statistics |
| | `GET STAT` | Its periods, and the patches that it's `disputed_on` and `noted_on` |
| | `GET STAT/reports`, `GET STAT/rulings` | The evidence. Reports take `?patch=` |
| | `GET /guides/:id` | Its text and citations |
| | `GET /guides/:id/releases` | Its periods, `holds_on`, and whether it `is_outdated` on `latest` |
| | `GET /healthz` | 200 if it's up |
| Editor | `POST /items` | `slug`, `name`, `statistics?` |
| | `POST /items/:item/statistics` | `slug` |
| | `POST STAT/reports` | `patch`, `value`, `note?` |
| | `POST /reports/:id/withdraw` | Only their own |
| | `GET /next-test`, `GET /items/:item/next-test`, `GET STAT/next-test` | The patch to test, what that would gain (`checks_notes`, `clears_unknown` and `checks_presumed`), and a statistic to start with |
| | `GET /patches/:version/worklist` | The `tests` that are left to do on that patch, with the most useful first, and their `total` |
| | `GET /contradictions` | The disputes that are still open |
| | `POST /guides`, `PUT` or `DELETE /guides/:id` | `title`, `text`, `citations`. Only their own, unless they're a moderator |
| Moderator | `POST /reports/:id/rulings` | `verdict` (`uphold` or `overrule`), `reason` |
| | `POST /patches`, `PUT` or `DELETE /patches/:version` | `version`, `released_on`, `number_in_day?` |
| | `PUT /patches/:version/notes` | `changes`, which replace the patch's notes. Up to 1,000, each with `item`, `statistic` and `value?` |
| | `PUT` or `DELETE /items/:item`, `DELETE STAT` | `name` |
| | `POST /items/:item/retire`, `POST STAT/retire` | `reason`. This hides a mistake that can't be removed because it has reports |
| | `POST /items/:item/reinstate`, `POST STAT/reinstate` | Undoes that |
| Admin | `GET` or `POST /accounts`, `PUT /accounts/:id/role` | `name`, `role` (`editor` or `moderator`) |
| | `POST` or `DELETE /accounts/:id/token` | Issues a bearer token, or revokes it |

A list that has `items` comes in pages, so pass its `next` as `?after=` until there's none. A page has up to 20 entries in the item table and the list of guides, and up to 100 in the other lists. `?limit=` asks for fewer, and gets 400 if it asks for more. A worklist has no pages, so ask again after reporting. It gives its first 100 tests, or from 1 to 1,000 with `?limit=`.

A write that's sent again within a day, with the same `Idempotency-Key` header, is done once, apart from issuing a token.

## What's proved, and what's only tested
`stet prove` checks the proofs, and `stet test --scripts` runs all the tests.

**These are proved,** for any reports, notes and patches:
- Each statistic has exactly one status on each patch, as the table above says, and its periods cover each patch once. Every test and noted change that's read counts for its own statistic and patch, and the lists of disputed and noted patches are exact.
- Notes never make a value confirmed or presumed, and have no say on a patch that's been tested. A noted change's outcome follows the rule in NOTES.md.
- A guide is confirmed exactly where every value that it cites is confirmed, and holds exactly where each is confirmed or presumed. It's outdated exactly where the rule in NOTES.md finds a citation outdated, which includes any patch where every tester found another value. After a statistic's last test, adding a change with no value, on a patch that had no change to it, takes no flag away.
- `latest` is the newest patch that's out, and that patch alone decides a guide's `is_outdated`.
- A patch is suggested as long as a test is left to do on one that's out. The suggested patch is out, and the statistic to start with is untested there. No other patch that's out has higher counts, and `checks_notes` is counted exactly.
- Before it's cut at its limit, a worklist has exactly the statistics that are untested on its patch, with the highest counts first. A suggestion starts with the first entry of its patch's worklist, and its counts are the sums over that list.

Each proof covers one step between the database and the reply, and none rules out an error reply. So they all depend on two jobs that are only tested: reading the right rows, and passing the right values from one step to the next.

**The database checks these on every write:**
- No report or ruling is rewritten or deleted. A withdrawal is final, and an overruled report isn't withdrawn.
- A ruling does just what its verdict says, and no report is overruled or restored without one.
- No report stands on a removed patch, and a removed patch's version is kept for its reports.
- A guide cites something, and nothing that's retired.

**The rest is only tested.** That includes all of the SQL and JSON, who may do what, the limits, repeated reports, overruled editors, retiring and removing. It also includes the sizes of `clears_unknown` and `checks_presumed`, the order of a worklist's ties, and that its entries match the item table. The tests compare the server with a plain model of a small wiki (src/model.tests) over generated histories. The scripts in test/ race simultaneous requests against the built program, and send it the largest requests on a full wiki.
