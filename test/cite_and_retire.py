#!/usr/bin/env python3
"""A guide cites a statistic just as it's retired, and exactly one of the two goes through."""
import json
import urllib.error
from concurrent.futures import ThreadPoolExecutor

from wiki import call, serving, sql

ROUNDS = 400

ITEMS = f"""
insert into item (slug, name) select n, n from generate_series(1, {ROUNDS}) n;
insert into statistic (item_id, slug) select id, 'damage' from item;
"""


def outcome(path, body):
    try:
        call("POST", path, body)
    except urllib.error.HTTPError as error:
        return json.load(error).get("code", error.code)
    return "done"


with serving(ITEMS), ThreadPoolExecutor(2) as callers:
    for item in range(1, ROUNDS + 1):
        target = f"/items/{item}" if item % 2 else f"/items/{item}/statistics/damage"
        citation = {"item": str(item), "statistic": "damage", "value": 1}
        bodies = [{"title": "Trolls", "text": "", "citations": [citation]}, {"reason": "Junk"}]
        outcomes = list(callers.map(outcome, ["/guides", f"{target}/retire"], bodies))
        assert outcomes in (["done", "cited"], ["retired", "done"]), outcomes

    assert "0" == sql("""
        select count(*) from citation
        join statistic on statistic.id = statistic_id join item on item.id = item_id
        where coalesce(statistic.retired_at, item.retired_at) is not null
        """)
