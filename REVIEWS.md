# Reviews

## 2027-01-07, at d7af554
One bug. It refuses a valid request. I found no wrong status and no lost report.

### Bug: of two sets of notes sent at once for a new patch, one is refused
**Input.** Start with an empty database, and use only the API.
1. Add two moderators, and the items `item0` to `item199`, each with the statistics `s0` to `s5`.
2. Add 100 patches. Give 60 of them notes with 15 changes each, and the others one change each.
3. Wait 70 seconds.
4. Add a patch, 1.101, which has no notes yet. Both moderators send `PUT /patches/1.101/notes` at once. One sends `{"changes":[{"item":"item0","statistic":"s0","value":12}]}`, and the other the same with 13.

**Right answer.** Both get 204, and the notes are those of whichever came later. README.md says that the changes "replace the patch's notes", and NOTES.md that "sending a patch's notes replaces them". Sent one after the other, in either order, both do get 204. The project's own tests of notes sent at once expect that too.

**What it did.** One got 409 `{"error":"it already exists"}`, with no `code`, and its notes weren't saved. That happened on 20 of 20 new patches, and also with 20 changes in each list. One moderator who sent the same list twice at once, as by a double click, got it 17 times in 20. A wiki with 4,000 statistics and 10,000 changes did the same. Sending the refused request again works.

It didn't happen before the wait, or on wikis of 2 and 200 statistics. Nor did it when the two lists shared no statistic, when the patch's notes already had those statistics, or when both requests had the same `Idempotency-Key`.

### For the owner to decide
1. **A worklist leaves out what's disputed on its patch.** This is the open question in NOTES.md. Ann reports damage 10 and Bo 12 on 1.5. The item table shows it as unknown, but the worklist is `{"patch":"1.5","total":0,"tests":[]}`. The ticket asks for all that the table shows as unknown. So the one editor who has 1.5 installed is told that nothing is left, though a third test could help a moderator to decide.
2. **Editors asking for worklists can hold up everyone else.** NOTES.md accepts 5 seconds for this with the item table, but worklists cost far more, and editors are told to ask again after reporting. With 1,000 patches, 20,000 statistics and a million reports, one took 3 seconds on 4 cores. With 16 editors asking over and over, a statistic's page or a new report took up to 8.6 seconds. With 48, a page got 504 and a report 503, after 30 seconds. With 3, no page or report waited.
3. **The limits allow a wiki on which `/next-test` and worklists time out.** At that size they took about 9 seconds with 4 million reports, and 19 with 8 million. With 13 million, from 200 accounts that were all within their limit, both got 504 after 30 seconds. The item table, the contradictions and one item's suggestion still answered.
4. **Notes that pass 1,000 changes can't be corrected without dropping some.** NOTES.md says that reinstating can take them there. I read back 1,001, and sending those again got 400.

NOTES.md also says that a moderator's edit of a guide shows under its author's name. It does, and an earlier ticket settled that.

### What I tried
- I compared the running server with a separate model, over 164 random histories of 120 steps, with up to 16 patches and 15 statistics. They had reports, withdrawals, rulings, notes, guides, retirements and corrected patches. Periods, item tables, guides, notes, contradictions, suggestions and worklists all agreed, on every page of each list.
- Odd input: spellings and edges of numbers, dates in the years 0 to 10000, NUL and broken Unicode, unknown and repeated fields, ids, cursors, limits, and a wiki with no patches.
- Strangers, other editors' reports and guides, a lowered role, a revoked token, and reused idempotency keys.
- Up to 32 callers at once: the same report, an overruled editor's reports, an item's 51st statistic, guides, notes, and removing an item while it's reported on.
- Killing a second copy of the server amid 8 writers. After a restart and a retry of all 1,329 requests, each report was there once.
- A ruling on 100,000 values, which took 2.3 seconds, and the example in README.md.

I didn't try a database that sorts text by a language's rules, or a ruling on 1.5 million values.
