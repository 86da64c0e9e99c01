# Wiki Facts by Patch

An HTTP service for a game wiki, which tracks when each statistic was true. Editors report what they tested on each patch, and moderators settle contradictions. Readers get the item table for their release, and the releases for which a guide holds.

| A statistic is | On a patch where |
|-|-|
| `confirmed` | It was tested, and all the tests agree |
| `presumed` | It wasn't tested, but the nearest tests on both sides agree, or it's after the last test |
| `unknown` | The nearest tests disagree, its own tests contradict each other, or it's before the first test |

A guide cites values. It's `outdated` on a patch where the wiki shows another value for any of them. Otherwise it has the weakest status of those that it cites, and it *holds* where that's confirmed or presumed.

## Running it
Build it with `stet release`. It needs an empty database on Postgres 14 or later, and any number of copies can share one. HOST and PORT default to 127.0.0.1 and 8080, and HOSTS lists any other names that it answers to.

    export ADMIN_TOKEN=$(openssl rand -hex 16)
    DATABASE_URL=postgres://wiki@localhost/wiki out/main &

This adds five patches, a sword, two tests that disagree and a guide. The admin may do all that the others can.

    wiki() { path=$1; shift; curl -s "127.0.0.1:${PORT:-8080}$path" -H "Authorization: Bearer $ADMIN_TOKEN" "$@"; echo; }
    for n in 1 2 3 4 5; do wiki /patches --json '{"version":"1.'$n'","released_on":"2026-0'$n'-01"}'; done
    wiki /items --json '{"slug":"sword","name":"Iron Sword","statistics":["damage"]}'
    wiki /items/sword/statistics/damage/reports --json '{"patch":"1.1","value":10}'
    wiki /items/sword/statistics/damage/reports --json '{"patch":"1.5","value":12.5}'
    wiki /guides --json '{"title":"Trolls","text":"Swing twice.","citations":[{"item":"sword","statistic":"damage","value":10}]}'

    wiki /items/sword/statistics/damage   # 1.2 to 1.4 are unknown
    wiki /next-test                       # test 1.3
    wiki /patches/1.1/items               # damage is confirmed as 10
    wiki /guides/1/releases               # it holds on 1.1, and is outdated now

## Routes
A value is a number, or `"absent"` if the patch has no such item or statistic. Replies give it as text. Below, STAT is `/items/:item/statistics/:statistic`, and `?` marks an optional field.

| Who | Route | Sends or gets |
|-|-|-|
| Anyone | `GET /patches` | Every patch, oldest first |
| | `GET /patches/:version/items` | The item table. The version may be `latest` |
| | `GET /patches/:version/guides` | Each guide's status, and why. `?status=outdated` picks out the flagged ones |
| | `GET /items`, `GET /items/:item` | The items, or one with its statistics |
| | `GET STAT` | Its periods, and the patches where it's disputed |
| | `GET STAT/reports`, `GET STAT/rulings` | The evidence. Reports take `?patch=` |
| | `GET /guides/:id` | Its text and citations |
| | `GET /guides/:id/releases` | Its periods, `holds_on` and `is_outdated` |
| | `GET /healthz` | 200 if it's up |
| Editor | `POST /items` | `slug`, `name`, `statistics?` |
| | `POST /items/:item/statistics` | `slug` |
| | `POST STAT/reports` | `patch`, `value`, `note?` |
| | `POST /reports/:id/withdraw` | Only their own |
| | `GET /next-test`, `GET /items/:item/next-test`, `GET STAT/next-test` | The patch to test, what that would gain, and a statistic to start with |
| | `GET /contradictions` | Those that are still open |
| | `POST /guides`, `PUT` or `DELETE /guides/:id` | `title`, `text`, `citations`. Only their own, unless they're a moderator |
| Moderator | `POST /reports/:id/rulings` | `verdict` (`uphold` or `overrule`), `reason` |
| | `POST /patches`, `PUT` or `DELETE /patches/:version` | `version`, `released_on`, `number_in_day?` |
| | `PUT` or `DELETE /items/:item`, `DELETE STAT` | `name` |
| Admin | `GET` or `POST /accounts`, `PUT /accounts/:id/role` | `name`, `role` (`editor` or `moderator`) |
| | `POST` or `DELETE /accounts/:id/token` | Issues a bearer token, or revokes it |

A list that has `items` comes in pages: pass its `next` as `?after=` until there's none. A write that's sent again with the same `Idempotency-Key` header is done once, apart from issuing a token.

## What's proved, and what isn't
**Proved,** of the functions that work these out from a list of tests:
- Each statistic has exactly one status on each patch, and its periods cover each patch once.
- A value is confirmed exactly where it was tested and no test there says otherwise.
- The patches between two neighboring tested ones are presumed if all the tests at both ends agree, and are otherwise unknown.
- A guide is confirmed exactly where every value that it cites is confirmed. It holds exactly where each is confirmed or presumed, and is outdated exactly where one is shown to be different.
- The statistic to start with is untested on the suggested patch, and no patch has a higher score.

**Checked by the database on every write:** a report is never rewritten or deleted, a withdrawal is final, an overruled report isn't withdrawn, and a guide cites something.

**Only tested:** reading the right reports from the database in the order of release, passing them to those functions, and writing the replies, all of which are compared with a plain model. So are rulings. Other tests cover who may do what, simultaneous and repeated requests, and working out and adding up the scores, including that suggestions find a change by halving. With 1,000 patches, 20,000 statistics and 1.2 million reports, the slowest request took under 2 seconds.
