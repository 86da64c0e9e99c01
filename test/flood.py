#!/usr/bin/env python3
"""A vandal spends a whole quota on contradicting one report, and one ruling overrules them all.

The database checks its rules for each of those rows, which has to fit in a request's time.
"""
from wiki import call, read, serving

FLOOD = """
insert into patch (version, released_on, number_in_day) values ('p0', '2020-01-01', 1);
insert into item (slug, name) values ('sword', 'Sword');
insert into statistic (item_id, slug) values (1, 'damage');
insert into account (name, role) values ('vandal', 'editor');
insert into report (statistic_id, patch_id, author_id, value, note)
select 1, 1, 2, -n, '' from generate_series(1, 100000) n;
"""

DAMAGE = "/items/sword/statistics/damage"

with serving(FLOOD):
    honest = call("POST", f"{DAMAGE}/reports", {"patch": "p0", "value": 10})
    assert read(DAMAGE)["disputed_on"] == ["p0"]
    call("POST", f"/reports/{honest['id']}/rulings", {"verdict": "uphold", "reason": "A flood"})
    confirmed = {"first": "p0", "last": "p0", "status": "confirmed", "value": "10"}
    assert read(DAMAGE)["periods"] == [confirmed]
