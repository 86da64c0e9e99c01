# Reviews

## 2027-01-07, at d7af554
One bug. It refuses a valid request. I found no wrong status and no lost report.

### Bug: of two sets of notes sent at once for a new patch, one is refused
**Input.** Start with an empty database, and use only the API.
1. Add two moderators, and the items `item0` to `item199`, each with the statistics `s0` to `s5`.
2. Add 100 patches. Give 60 of them notes with 15 changes each, and the others one change each.
3. Wait 70 seconds.
4. Add a patch, 1.101, which has no notes yet. Both moderators send `PUT /patches/1.101/notes` at once. One sends `{"changes":[{"item":"item0","statistic":"s0","value":12}]}`, and the other the same with 13.

**Right answer.** Both get 204, and the notes are those of whichever came later. README.md says that the changes "replace the patch's notes", and NOTES.md that "sending a patch's notes replaces them". Sent one after the other, in either order, both do get 204. The project's own tests of notes sent at once expect that too.

**What it did.** One got 409 `{"error":"it already exists"}`, with no `code`, and its notes weren't saved. That happened on 20 of 20 new patches, and also with 20 changes in each list. One moderator who sent the same list twice at once, as by a double click, got it 17 times in 20. A wiki with 4,000 statistics and 10,000 changes did the same. Sending the refused request again works.

It didn't happen before the wait, or on wikis of 2 and 200 statistics. Nor did it when the two lists shared no statistic, when the patch's notes already had those statistics, or when both requests had the same `Idempotency-Key`.

### For the owner to decide
1. **A worklist leaves out what's disputed on its patch.** This is the open question in NOTES.md. Ann reports damage 10 and Bo 12 on 1.5. The item table shows it as unknown, but the worklist is `{"patch":"1.5","total":0,"tests":[]}`. The ticket asks for all that the table shows as unknown. So the one editor who has 1.5 installed is told that nothing is left, though a third test could help a moderator to decide.
2. **Editors asking for worklists can hold up everyone else.** NOTES.md accepts 5 seconds for this with the item table, but worklists cost far more, and editors are told to ask again after reporting. With 1,000 patches, 20,000 statistics and a million reports, one took 3 seconds on 4 cores. With 16 editors asking over and over, a statistic's page or a new report took up to 8.6 seconds. With 48, a page got 504 and a report 503, after 30 seconds. With 3, no page or report waited.
3. **The limits allow a wiki on which `/next-test` and worklists time out.** At that size they took about 9 seconds with 4 million reports, and 19 with 8 million. With 13 million, from 200 accounts that were all within their limit, both got 504 after 30 seconds. The item table, the contradictions and one item's suggestion still answered.
4. **Notes that pass 1,000 changes can't be corrected without dropping some.** NOTES.md says that reinstating can take them there. I read back 1,001, and sending those again got 400.

NOTES.md also says that a moderator's edit of a guide shows under its author's name. It does, and an earlier ticket settled that.

### What I tried
- I compared the running server with a separate model, over 164 random histories of 120 steps, with up to 16 patches and 15 statistics. They had reports, withdrawals, rulings, notes, guides, retirements and corrected patches. Periods, item tables, guides, notes, contradictions, suggestions and worklists all agreed, on every page of each list.
- Odd input: spellings and edges of numbers, dates in the years 0 to 10000, NUL and broken Unicode, unknown and repeated fields, ids, cursors, limits, and a wiki with no patches.
- Strangers, other editors' reports and guides, a lowered role, a revoked token, and reused idempotency keys.
- Up to 32 callers at once: the same report, an overruled editor's reports, an item's 51st statistic, guides, notes, and removing an item while it's reported on.
- Killing a second copy of the server amid 8 writers. After a restart and a retry of all 1,329 requests, each report was there once.
- A ruling on 100,000 values, which took 2.3 seconds, and the example in README.md.

I didn't try a database that sorts text by a language's rules, or a ruling on 1.5 million values.

## 2027-01-07, a second review, at 3861b80
I found no new bug. The code hasn't changed, and the bug above is still there. It also happens on a patch that has notes already, which in my case were one change to a retired statistic.

### For the owner to decide
The program does what NOTES.md says in each of these, but each could hurt a user. All start with patches 1.1 to 1.3, and a sword with `damage`.
1. **A patch that was added by mistake can't be removed or retired once anyone reports on it.** Mo adds 1.33 as the newest, and Ann reports on it and withdraws. `DELETE /patches/1.33` gets 409, even for the admin. With damage tested on 1.1, `/next-test` names 1.33, which nobody can install, and it still does when the real patches are all tested. It's also `latest`. The only way out is to rename it as the next real patch.
2. **Notes for a patch that isn't out yet flag guides and take over `/next-test`.** A guide cites 10, which is confirmed on 1.3. Mo adds 2.0, dated next year, and notes 12 there. The guide's `is_outdated` is true, though it's confirmed on the newest patch that anyone can play. `/next-test` names 2.0, while 1.1 and 1.2 are still unknown.
3. **An editor can be sent to a test whose result is then refused.** Ann reports 10 and Bo 11 on 1.2, and 12 is confirmed on either side. Mo upholds Ann's report, and she withdraws it. The wiki now presumes 12 on 1.2, which neither found, and `/contradictions` is empty, so nothing tells Mo. `/next-test` and the worklist send Bo there, but his 11 gets 409 `already_reported`, while 999 is accepted and confirmed. An earlier ticket settled that his report stays overruled, but not whether a moderator should hear of it.
4. **A second noted change can take a guide's flag away.** Damage is untested, and a guide cites 10. Mo notes 12 on 1.2, and the guide is flagged. Mo notes a change with no value on 1.3. `is_outdated` goes back to false, and `?status=outdated` on 1.3 drops the guide. The ticket for patch notes gives that rule, but none of its cases has this effect.

NOTES.md also names the limits of a ruling on very many values, which an earlier ticket accepted. One on 90,000 took 2 seconds alone, and 8 while four editors reported. It got 503 after 16 seconds while another moderator ruled once a second. One on 1.5 million got 503, and changed nothing.

### What I tried
- All 435 pairs of 29 writes to reports, rulings, patches, notes, items and guides, on a wiki of 3,600 statistics or more that Postgres had sampled. I sent each pair at once 8 times, and compared the replies and the pages with those from sending them in either order. Only the bug above differed.
- Up to 32 callers writing nonstop, 1,000 changes entered amid other writes, and 16 callers racing for the last patch and the last 50 statistics.
- Cutting the database's connections 7,000 times amid 8 writers. Each of 4,896 reports, rulings and guides that was retried as needed under its key was saved once, and no guide was saved in part.
- Upgrading a filled database from the builds at 9512336 and cd2ed2c, with the old server still writing beside the new. Then a dump and a restore. Every page that I compared stayed the same.
- Slugs sorted by English, Danish, Thai and numeric rules, and values by English ones. No page skipped or repeated an item, and disputes were still found. Ties "by item and slug" follow the database's order, alike in tables, worklists and suggestions. I set those rules on the columns, and not on a whole database.
- Nearly 20,000 statistics where Postgres's estimates were missing, stale or skewed, as after everything was retired or one statistic was flooded. No request took over half a second.
- The longest slugs and values with a million disputes, and 19,950 changes in one patch's notes. Each read took under 2 seconds by itself.
- Slugs that look like routes or files, making a second admin, a number of a million digits, and repeating a key after a removal or a new token.

I didn't try a crash of Postgres itself, a pooler, or any version but 15.
