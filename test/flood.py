#!/usr/bin/env python3
"""A vandal spends a whole quota on contradicting one report, and one ruling overrules them all.

The database checks its rules for each of those rows, which has to fit in a request's time. The
next ruling on that patch doesn't pay for the flood again.
"""
from wiki import call, read, serving, sql

FLOOD = """
insert into patch (version, released_on, number_in_day) values ('p0', '2020-01-01', 1);
insert into item (slug, name) values ('sword', 'Sword');
insert into statistic (item_id, slug) values (1, 'damage');
insert into account (name, role) values ('vandal', 'editor');
insert into report (statistic_id, patch_id, author_id, value, note)
select 1, 1, 2, -n, '' from generate_series(1, 100000) n;
"""

DAMAGE = "/items/sword/statistics/damage"

with serving(FLOOD):
    honest = call("POST", f"{DAMAGE}/reports", {"patch": "p0", "value": 10})
    assert read(DAMAGE)["disputed_on"] == ["p0"]
    call("POST", f"/reports/{honest['id']}/rulings", {"verdict": "uphold", "reason": "A flood"})
    confirmed = {"first": "p0", "last": "p0", "status": "confirmed", "value": "10"}
    assert read(DAMAGE)["periods"] == [confirmed]

    # A row's xmin is the transaction that last wrote it.
    later = call("POST", f"{DAMAGE}/reports", {"patch": "p0", "value": 12})
    call("POST", f"/reports/{honest['id']}/rulings", {"verdict": "uphold", "reason": "A typo"})
    written = sql(f"""
        select count(*) from report where xmin = (select xmin from report where id = {later['id']})
        """)
    assert written == "1", f"to overrule one report, it wrote {written}"
    assert read(DAMAGE)["periods"] == [confirmed]

    # Once nothing stands among them all, the 12 can be sent again, or the patch be removed.
    call("POST", f"/reports/{honest['id']}/withdraw")
    again = call("POST", f"{DAMAGE}/reports", {"patch": "p0", "value": 12})
    call("POST", f"/reports/{again['id']}/withdraw")
    call("DELETE", "/patches/p0")
    assert [report["patch_removed"] for report in read(f"{DAMAGE}/reports")["items"]] == [True] * 100
