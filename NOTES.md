# Notes

## Open questions
- **Which two tests count as disagreeing?** We compare the nearest tests on either side of a patch. So with 10 on patch 1, 10 on patch 4 and 12 on patch 7, patches 2 and 3 are presumed, and only 5 and 6 are unknown. If any two tests counted, a new test could never narrow a change.
- **What holds beyond the tests?** The last tested value is presumed for later patches. Patches before the first test are unknown.
- **Is a ruling final?** It only covers the reports that exist when it's made. A later test that disagrees opens the contradiction again.
- **What makes a test useful?** We count the unknown patches that it would clear, and then the presumed ones that it would check. How many people play each release isn't known, so it doesn't count.

## Rules that must always hold
1. Each statistic has exactly one status on each patch.
2. A value is only called confirmed if somebody tested it on that very patch, and no standing report there says otherwise.
3. When two tests disagree, the untested patches between them are unknown, and show no value.
4. A guide is confirmed only where every fact that it cites is confirmed, and it's flagged wherever it cites a value that the wiki shows to be different.
5. Nobody is sent to test a patch that's been tested already.
6. My report is never rewritten or lost. Only I can withdraw it, and only a moderator can overrule it.
