#!/usr/bin/env python3
"""Moderators replace a patch's notes at once, while a statistic in them is retired or removed.

Notes that only race other notes are in race_for_a_unique_key.py.
"""
from wiki import at_once, read, serving

ROUNDS = 200

WIKI = f"""
insert into patch (version, released_on, number_in_day)
select n, '2020-01-01', n from generate_series(1, {ROUNDS}) n;
insert into item (slug, name) select n, n from generate_series(1, {ROUNDS}) n;
insert into statistic (item_id, slug) select id, unnest(array['a', 'b', 'c', 'd']) from item;
"""


def noting(n, slugs, value):
    changes = [{"item": str(n), "statistic": slug, "value": value} for slug in slugs]
    return "PUT", f"/patches/{n}/notes", {"changes": changes}


def noted(n):
    return " ".join(each["statistic"] + each["value"] for each in read(f"/patches/{n}/notes")["changes"])


with serving(WIKI):
    for n in range(1, ROUNDS + 1):
        statistic = f"/items/{n}/statistics/d"
        if n % 2:
            ending, refusal = ("POST", f"{statistic}/retire", {"reason": "Junk"}), "409 retired"
        else:
            ending, refusal = ("DELETE", statistic), "404"

        outcomes = at_once([noting(n, "ab", 1), noting(n, "bcd", 2), ending])
        if outcomes == ["done", refusal, "done"]:
            assert noted(n) == "a1 b1"
        else:
            assert outcomes == ["done", "done", "done"], outcomes
            assert noted(n) in ("a1 b1", "b2 c2")
