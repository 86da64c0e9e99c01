# Notes

## Open questions
None.

## Rules that must always hold
1. Each statistic has exactly one status on each patch.
2. A value is only called confirmed if somebody tested it on that very patch, and no standing report there says otherwise.
3. When two tests disagree, the untested patches between them are unknown, and show no value, whatever the patch notes say. An announced value is only shown apart, under `noted`.
4. A guide is confirmed only where every fact that it cites is confirmed, and it's flagged wherever it cites a value that the wiki shows to be different. It's also flagged wherever a cited statistic has standing reports, and none has the cited value.
5. Nobody is sent to test a statistic on a patch where it has a standing report.
6. My report is never rewritten or lost. Only I can withdraw it, and only a moderator can overrule it.
7. No report is overruled or restored without a ruling, and every ruling stays public as it was made, with its reason.
8. Retiring loses no report or ruling, and no guide ever cites something that's retired, even if both requests come at once.
9. An overruled editor can't start a new contradiction on that statistic and patch.
10. No value is presumed across a noted change. From its patch on, the statistic is unknown until a patch where somebody tested it.
11. Patch notes never make a value confirmed or presumed.
12. On a patch where a statistic has a standing report, patch notes change neither its status nor how a citation of it is judged.
13. When `/next-test` names a patch, its `start_with` is the first entry of that patch's worklist, and its counts are the sums over the whole list.
14. A worklist's entry never shows a different status, value or `noted` from the item table's.
15. Nobody is sent by `next-test` to a patch that isn't out, and `latest` is never one.
16. Removing a patch loses no report or ruling, and no report ever stands on a removed patch, even if the requests come at once.
17. After a statistic's last test, a further change with no value never takes a guide's flag away.

## Other rules
- Patches are ordered by date, and then by `number_in_day`, which is 1 if it's left out. No two share both.
- The server's clock says which patches are out. Tests and notes on one that isn't still count in the periods and the scores of those that are.
- The nearest tests on either side decide a gap. So with 10 on patch 1, 10 on patch 4 and 12 on patch 7, patches 2 and 3 are presumed, and only 5 and 6 are unknown. The last tested value is presumed for later patches, and those before the first test are unknown. A noted change makes it unknown wherever that change speaks.
- Adding a patch late, or correcting its date, changes the periods around it at once.
- Moderators' corrections leave no public record. Renaming or redating a patch takes its reports and its notes along, and a moderator's edit of a guide shows under its author's name.
- Versions and slugs have up to 64 of a-z, 0-9, `.`, `_` and `-`, and begin with a letter or a digit.
- A number is within a trillion of zero, and has up to 6 decimal places. It's never rounded, and 12.50 is the same as 12.5.
- A contradiction is two standing reports with different values for one statistic on one patch. A majority doesn't settle it. Until it's settled, the untested patches on either side are unknown too.
- Upholding a report overrules those that contradict it, and restores any overruled ones that agree with it. Overruling one leaves the rest alone. A withdrawn report can't be ruled on.
- A ruling only covers the reports that exist when it's made, so another editor's test that disagrees opens the contradiction again. Overruled reports stay so until a moderator restores them, even if the upheld one is withdrawn.
- An editor can't report the same value twice for one statistic and patch, unless they've withdrawn the first, or nothing stands there and the first was never itself given the verdict `overrule`. The first then stays overruled, but upholding that value restores it as usual, and both stand. They can't withdraw an overruled report.
- An editor who has an overruled report on a statistic and patch may only report a value that's standing there, and any other gets 409 `overruled`. If nothing stands there, they may report any value that isn't a repeat. A repeat gets `already_reported` either way. The restriction ends if their report is restored.
- Rulings take effect in the order that they're listed, even if they're made at once. One that changes nothing is still listed.
- Moderators may rule on their own reports. The reason for a ruling or a retirement can't be blank, and nor can a name or a title. Authors' and moderators' names are public.
- A noted change speaks for its own patch and the later ones, short of the first that has a standing report or a newer change for that statistic. So it speaks for none while its own patch is tested, even if the test refutes it.
- Where a change speaks, a citation is unknown if it has the announced value, and otherwise outdated, even after a dispute. If no value is announced, it's outdated unless it would be unknown there without any notes. Even then it's outdated if an earlier change announced a value, and no report stands on that one's patch or any later one, whether or not that's out.
- A change is `untested` or `disputed` if its patch is. It's `refuted` if the confirmed value isn't the announced one, or is also confirmed on the patch just before, and otherwise `tested`. A value that's only presumed on the patch before refutes nothing.
- Sending a patch's notes replaces them, and the earlier ones leave no record. It has to name the patch, and not `latest`. If several changes are at fault, the first one decides the refusal.
- Changes to what's retired are left out of a patch's notes, are kept when those are replaced, and return on reinstatement. They still count on the statistic's own page. The limit of 1,000 is on the list that's sent, so reinstating can take a patch's notes past it, and they're still read in one reply. A list that replaces those is held to 1,000 too.
- A test checks a note if the statistic is untested on that patch, and either has a change noted there, or is unknown there and has one noted on the next patch. It counts as unknown for this even if only an earlier change makes it so.
- A test is useful first for the notes that it would check, then for the unknown patches that it would clear, and then for the presumed ones that it would check. The last two are counted as if there were no notes. How many people play each release doesn't count.
- For those two, a test's score is the patches that it would speak for if it agreed with a neighboring test, taking the worse case if there's one on each side. Scores are added up over the statistics, and a tie goes to the newer patch. The statistic to start with is the one that scores most there, or the first by item and slug if several do. A disputed statistic isn't suggested on that patch, but is listed as a contradiction.
- A patch's worklist has each statistic that isn't retired and has no standing report there, with its own three scores. The highest comes first, and ties go by item and slug. So a statistic returns to the list if its reports there are all withdrawn or overruled, and one that's unknown only because of a noted change still scores under `checks_presumed`.
- A guide's `is_outdated` is about the newest patch that's out. It's false while the guide is unknown there, though the guide doesn't hold either. A guide also counts as outdated on patches from before its values came in.
- A guide cites 1 to 50 statistics, once each, and may cite a value that nobody has tested. If two people edit it, the later edit replaces all of the earlier.
- `?status=` filters each page of guides, so a page may be empty and still have a `next`.
- An item or a statistic can't be removed once it has any report, even on a removed patch, or while a guide cites it. Noted changes don't stop that, and are removed with it.
- A removed patch can't be brought back. Its reports still count toward their authors' limits. A ruling on one gets `patch_removed` even if it's withdrawn.
- What's retired can still be ruled on, and its reports withdrawn. A moderator can rename or remove it like anything else. Retiring it again keeps the first moderator, reason and time, and reinstating it erases them.
- A statistic can be retired singly, or reinstated, while its item is retired. Its page shows its own retirement if it has one, and otherwise its item's. Reinstating it then needs no room, since the limits are checked when the item comes back.
- A change of role or token applies from the account's next request. A write that began before it may still be saved, if it has all arrived within about 3 seconds.
- The wiki holds 1,000 patches, 10,000 items and 20,000 statistics, with 50 to an item, not counting what's retired. Reinstating gets 409 `quota_reached` if it would pass one of those. An account may make 100,000 reports and have 1,000 guides. Names have up to 200 characters, a report's note 2,000 and a guide's text 50,000.
- There's no rate limit, so on a full wiki, 64 readers of the item table at once hold up other readers for about 5 seconds.
- Within their 100,000, an editor may report any number of values for one statistic and patch. A ruling on 100,000 of those may need a retry while others write, and one on 1.5 million runs out of time.
