#!/usr/bin/env python3
"""A guide cites a statistic just as it's retired, and exactly one of the two goes through."""
from wiki import at_once, serving, sql

ROUNDS = 400

ITEMS = f"""
insert into item (slug, name) select n, n from generate_series(1, {ROUNDS}) n;
insert into statistic (item_id, slug) select id, 'damage' from item;
"""

with serving(ITEMS):
    for item in range(1, ROUNDS + 1):
        target = f"/items/{item}" if item % 2 else f"/items/{item}/statistics/damage"
        citation = {"item": str(item), "statistic": "damage", "value": 1}
        guide = {"title": "Trolls", "text": "", "citations": [citation]}
        outcomes = at_once([("POST", "/guides", guide), ("POST", f"{target}/retire", {"reason": "Junk"})])
        assert outcomes in (["done", "409 cited"], ["409 retired", "done"]), outcomes

    assert "0" == sql("""
        select count(*) from citation
        join statistic on statistic.id = statistic_id join item on item.id = item_id
        where coalesce(statistic.retired_at, item.retired_at) is not null
        """)
