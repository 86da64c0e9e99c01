#!/usr/bin/env python3
"""Two writes that want the same unique key get the same replies at once as they do in turn.

Whether Postgres has such a write run again or refuses it can depend on which indexes were read
first. So each pair is tried as Postgres chooses, and with it kept from scanning whole tables.
"""
from itertools import count

from wiki import at_once, call, outcome, serving, sql

ROUNDS = 20

WIKI = """
insert into item (slug, name) select n, n from generate_series(1, 200) n;
insert into statistic (item_id, slug) select id, n from item, generate_series(1, 6) n order by id, n;
insert into patch (version, released_on, number_in_day)
select n, '2020-01-01', n from generate_series(1, 100) n;
insert into noted_change (statistic_id, patch_id)
select 1 + (15 * id + n) % 1200, id from patch, generate_series(1, 15) n
where id <= 60 or n = 1 order by id, n;
analyze item, statistic, patch, noted_change;
"""


def patch(version, year, n):
    return {"version": version, "released_on": f"{year}-01-01", "number_in_day": n}


def values(value):
    return [{"item": "1", "statistic": str(slug), "value": value} for slug in range(1, 7)]


def guide(citations):
    return {"title": "Trolls", "text": "", "citations": citations}


def pairs(n):
    """Yields a pair for each unique key that a route writes. `n` keeps the rounds apart."""
    a, b = f"a{n}", f"b{n}"
    yield [("POST", "/patches", patch(a, year, n)) for year in (2001, 2002)]
    yield [("POST", "/patches", patch(f"{name}{n}", 2003, n)) for name in "xy"]
    yield [("PUT", f"/patches/{a}/notes", {"changes": each}) for each in (values(1), values(2)[::-1])]
    yield [("POST", "/items", {"slug": a, "name": "Axe"})] * 2
    yield [("POST", f"/items/{a}/statistics", {"slug": "damage"})] * 2
    yield [("POST", f"/items/{a}/statistics/damage/reports", {"patch": "1", "value": 1})] * 2
    yield [("POST", "/accounts", {"name": a, "role": "editor"})] * 2

    added = call("POST", "/guides", guide(values(0)[:1]))
    yield [("PUT", f"/guides/{added['id']}", guide(values(value))) for value in (1, 2)]

    call("POST", "/patches", patch(b, 2004, n))
    yield [("PUT", f"/patches/{old}", patch(old, 2005, n)) for old in (a, b)]
    yield [("PUT", f"/patches/{old}", patch(f"c{n}", year, n)) for old, year in ((a, 2006), (b, 2007))]
    yield [("DELETE", f"/patches/c{n}")] * 2


numbers = count(1)
wrong = set()
for may_scan, rows in [("on", WIKI), ("off", "")]:
    sql(f"""
        select current_database() as name \\gset
        alter role current_user in database :"name" set enable_seqscan = {may_scan}
        """)
    with serving(rows):
        in_turn = [sorted(outcome(*request) for request in pair) for pair in pairs(next(numbers))]
        for _ in range(ROUNDS):
            for pair, expected in zip(pairs(next(numbers)), in_turn):
                raced = sorted(at_once(pair))
                if raced != expected:
                    wrong.add(f"{pair[0][:2]} got {raced}, not {expected}, with scans {may_scan}")

assert not wrong, "\n".join(sorted(wrong))
