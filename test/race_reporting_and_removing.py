#!/usr/bin/env python3
"""A report is added or restored just as its patch is removed, and exactly one of the two goes through."""
from wiki import at_once, call, serving, sql

ROUNDS = 400

WIKI = f"""
insert into patch (version, released_on, number_in_day)
select n, '2020-01-01', n from generate_series(1, {ROUNDS}) n;
insert into item (slug, name) values ('sword', 'Sword');
insert into statistic (item_id, slug) values (1, 'damage');
"""

REPORTS = "/items/sword/statistics/damage/reports"

with serving(WIKI):
    for n in range(1, ROUNDS + 1):
        request, refusal = ("POST", REPORTS, {"patch": str(n), "value": 10}), "404"
        if n % 2:
            rulings = f"/reports/{call(*request)['id']}/rulings"
            call("POST", rulings, {"verdict": "overrule", "reason": "A slip"})
            request = "POST", rulings, {"verdict": "uphold", "reason": "It was right"}
            refusal = "409 patch_removed"

        outcomes = at_once([request, ("DELETE", f"/patches/{n}")])
        assert outcomes in (["done", "409 tested"], [refusal, "done"]), outcomes

    assert "0" == sql("""
        select count(*) from report join removed_patch on removed_patch.id = patch_id
        where state = 'standing'
        """)
