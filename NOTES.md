# Notes

## Open questions
None.

## Rules that must always hold
1. Each statistic has exactly one status on each patch.
2. A value is only called confirmed if somebody tested it on that very patch, and no standing report there says otherwise.
3. When two tests disagree, the untested patches between them are unknown, and show no value, whatever the patch notes say. An announced value is only shown apart, under `noted`.
4. Patch notes only cast doubt. From a noted change's patch on, the statistic is unknown until a patch where somebody tested it. Notes never make a value confirmed or presumed, and on a tested patch they change neither its status nor how a citation of it is judged.
5. A guide is confirmed only where every fact that it cites is confirmed. It's flagged wherever it cites a value that the wiki shows to be different, and wherever a cited statistic has standing reports and none has the cited value. After a statistic's last test, a further change with no value never takes a flag away.
6. No report or ruling is ever rewritten or lost, even when something is retired or a patch is removed. Only its author can withdraw a report. Only a moderator's ruling can overrule or restore one, and every ruling stays public with its reason.
7. No guide ever cites something that's retired, and no report ever stands on a removed patch, even if the requests come at once.
8. An overruled editor can't start a new contradiction on that statistic and patch.
9. Nobody is sent to test a statistic on a patch where it has a standing report. Nor does `next-test` send anybody to a patch that isn't out, and `latest` is never one.
10. A worklist agrees with the other replies. Each entry has the item table's status, value and `noted`. When `/next-test` names its patch, `start_with` is its first entry, and the counts are the sums over the whole list.

## Other rules

### Patches
- Patches are ordered by date, and then by `number_in_day`, which is 1 if it's left out. No two share a version (409 `version_taken`), or else a place in that order (409 `date_taken`).
- A patch is *out* from the start of its date, in UTC by the server's clock. If none is, `latest` gets 404, `is_outdated` is false and there's no suggestion. Tests and notes on a patch that isn't out count in the periods and the scores of those that are.
- A write has to name its patch, and gets 404 for `latest`.
- A patch that's added late or redated takes its place in the periods at once. Renaming or redating one takes its reports and its notes along.
- A patch can be removed for good, with its notes, unless a report stands there, even for something retired (409 `tested`).
- A removed patch's reports stay in their statistics' lists, with the version that it had and `"patch_removed":true`. They count toward their authors' limits, but never for a new patch with that version. A ruling on one gets 409 `patch_removed`, even if it's withdrawn.

### Reports and rulings
- The nearest tests on either side decide a gap. So with 10 on patch 1, 10 on patch 4 and 12 on patch 7, patches 2 and 3 are presumed, and only 5 and 6 are unknown.
- A majority doesn't settle a dispute. Until a moderator does, the untested patches on either side are unknown too.
- Upholding a report overrules those that contradict it, and restores any overruled ones that agree with it. Overruling one leaves the rest alone. A withdrawn report can't be ruled on, and an overruled one can't be withdrawn.
- A ruling only covers the reports that exist when it's made, so another editor's test that disagrees opens the dispute again. Overruled reports stay so until a moderator restores them, even if the upheld one is withdrawn.
- Rulings take effect in the order that they're listed, even if they're made at once. One that changes nothing is listed too. Moderators may rule on their own reports.
- An editor can't report the same value twice for one statistic and patch (409 `already_reported`), unless they've withdrawn the first, or nothing stands there and the first was never itself given the verdict `overrule`. If that value is then upheld, both reports stand.
- While an editor has an overruled report on a statistic and patch, any other value that they report there has to be one that's standing, if any is (409 `overruled`).

### Patch notes
- A noted change *speaks* for its own patch and the later ones, short of the first that has a standing report or a newer change for that statistic. So it speaks for none while its own patch is tested, even if the test refutes it. Where it speaks, the item table and the list of guides show it as `noted`.
- A change is `untested` or `disputed` if its patch is. It's `refuted` if the confirmed value isn't the announced one, or is also confirmed on the patch just before, and otherwise `tested`.
- Changes to what's retired are left out of a patch's notes, are kept when those are replaced, and return on reinstatement. They count on the statistic's own page meanwhile. So reinstating can take a patch's notes past 1,000 changes, which are read in one reply, though a list that replaces them is held to 1,000.

### Guides
- Where the wiki shows no value and no change speaks, a citation is outdated if a dispute counts and no standing report in it has the cited value. A dispute counts on its own patch, and on the later ones if none of those has a standing report.
- Where a change speaks, it decides the citation, even after a dispute. If it announces a value, a citation of that one is unknown, and any other is outdated. If it doesn't, a citation is outdated unless it would be unknown without any notes. Even then it's outdated if an earlier change announced a value, and no report stands on that one's patch or any later one, whether or not that's out.
- A guide's `is_outdated` is false while it's unknown on `latest`, though it doesn't hold there either. A guide also counts as outdated on patches from before its values came in.
- A guide cites 1 to 50 statistics, and may cite a value that nobody has tested. If two people edit it, the later edit replaces all of the earlier.
- A guide's citations and a patch's notes list each statistic once (400 `cited_twice` or `noted_twice`). If several entries are missing, retired or repeated, the first decides the refusal.
- `?status=` filters each page of guides, so a page may be empty and still have a `next`.

### Suggestions and worklists
- A test is useful first for the notes that it would check, then for the unknown patches that it would clear, and then for the presumed ones that it would check.
- A test checks a note if the statistic is untested on that patch, and either has a change noted there, or is unknown there and has one noted on the next patch. It counts as unknown for this even if only an earlier change makes it so.
- The other two counts are the patches that the test would speak for if it agreed with a neighboring test, taking the worse case if there's one on each side. They're counted as if there were no notes, so a statistic that's unknown only because of a noted change scores under `checks_presumed`.
- A suggestion adds up the counts over the statistics, and a tie goes to the newer patch. The statistic to start with is the one that scores most there.
- A worklist has each statistic with no standing report on its patch, with its own three counts. So one that's disputed there is left to a moderator, and one returns if its reports there are all withdrawn or overruled. Ties between statistics go by item and slug.

### Retiring and removing items
- An item or a statistic can't be removed once it has any report, even on a removed patch, or while a guide cites it. Its noted changes are removed with it.
- It can be retired unless a guide cites it (409 `cited`). A statistic is also retired while its item is.
- What's retired leaves the list of items, the item tables, the suggestions, the worklists and the contradictions. A new report, statistic, citation or noted change for it gets 409 `retired`, as does asking for its next test. Its reports can be ruled on and withdrawn.
- It keeps its slug and its page, where `retired` gives the `moderator`, `reason` and `retired_at`. Retiring it again keeps the first of those, and reinstating it erases them. A statistic's page shows its own retirement if it has one, and otherwise its item's.
- A statistic that was retired singly is left off its item's page, and doesn't come back with its item. It can be retired or reinstated while its item is retired, and then needs no room until the item comes back.

### Accounts and limits
- Authors' and moderators' names are public. Moderators' corrections and replaced notes leave no public record, and a moderator's edit of a guide shows under its author's name.
- A change of role or token applies from the account's next request. A write that began before it may still be saved, if it has all arrived within about 3 seconds.
- Versions and slugs have up to 64 of a-z, 0-9, `.`, `_` and `-`, and begin with a letter or a digit.
- A number is within a trillion of zero, and has up to 6 decimal places. It's never rounded, and 12.50 is the same as 12.5.
- Names and titles have up to 200 characters, a report's note or a reason 2,000, and a guide's text 50,000. A name, a title or a reason can't be blank.
- The wiki holds 1,000 patches, 10,000 items and 20,000 statistics, with 50 to an item, not counting what's retired. An account may make 100,000 reports and have 1,000 guides. Adding or reinstating past one of those gets 409 `quota_reached`.
- Within their 100,000, an editor may report any number of values for one statistic and patch. A ruling on 100,000 of those may need a retry while others write, and one on 1.5 million runs out of time.
