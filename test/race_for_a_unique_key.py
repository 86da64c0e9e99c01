#!/usr/bin/env python3
"""Two writes that want the same unique key get the same replies at once as they do in turn.

Whether Postgres has such a write run again or refuses it can depend on which indexes were read
first. So each pair is tried as Postgres chooses, and with it kept from scanning whole tables.

Two sets of notes for one statistic and patch are such a pair, so their races are here.
"""
from itertools import count

from wiki import at_once, call, outcome, read, serving, sql

ROUNDS = 20

# `analyze` does what Postgres would do by itself within about a minute.
WIKI = """
insert into item (slug, name) select n, n from generate_series(1, 200) n;
insert into statistic (item_id, slug) select id, n from item, generate_series(1, 6) n order by id, n;
insert into patch (version, released_on, number_in_day)
select n, '2020-01-01', n from generate_series(1, 100) n;
insert into noted_change (statistic_id, patch_id)
select 1 + (15 * id + n) % 1200, id from patch, generate_series(1, 15) n
where id <= 60 or n = 1 order by id, n;
analyze item, statistic, patch, noted_change;
"""


def patch(version, year, n):
    return {"version": version, "released_on": f"{year}-01-01", "number_in_day": n}


def values(value):
    return [{"item": "1", "statistic": str(slug), "value": value} for slug in range(1, 7)]


def guide(citations):
    return {"title": "Trolls", "text": "", "citations": citations}


def pairs(n):
    """Yields a pair for each unique key that a route writes. `n` keeps the rounds apart."""
    a, b = f"a{n}", f"b{n}"
    yield [("POST", "/patches", patch(a, year, n)) for year in (2001, 2002)]
    yield [("POST", "/patches", patch(f"{name}{n}", 2003, n)) for name in "xy"]
    yield [("PUT", f"/patches/{a}/notes", {"changes": each}) for each in (values(1), values(2)[::-1])]
    yield [("POST", "/items", {"slug": a, "name": "Axe"})] * 2
    yield [("POST", f"/items/{a}/statistics", {"slug": "damage"})] * 2
    yield [("POST", f"/items/{a}/statistics/damage/reports", {"patch": "1", "value": 1})] * 2
    yield [("POST", "/accounts", {"name": a, "role": "editor"})] * 2

    added = call("POST", "/guides", guide(values(0)[:1]))
    yield [("PUT", f"/guides/{added['id']}", guide(values(value))) for value in (1, 2)]

    call("POST", "/patches", patch(b, 2004, n))
    yield [("PUT", f"/patches/{old}", patch(old, 2005, n)) for old in (a, b)]
    yield [("PUT", f"/patches/{old}", patch(f"c{n}", year, n)) for old, year in ((a, 2006), (b, 2007))]
    yield [("DELETE", f"/patches/c{n}")] * 2


def race_pairs(numbers):
    """Returns what went differently at once."""
    wrong = set()
    in_turn = [sorted(outcome(*request) for request in pair) for pair in pairs(next(numbers))]
    for _ in range(ROUNDS):
        for pair, expected in zip(pairs(next(numbers)), in_turn):
            raced = sorted(at_once(pair))
            if raced != expected:
                wrong.add(f"{pair[0][:2]} got {raced}, not {expected}")
    return wrong


def add_moderator(name):
    account = call("POST", "/accounts", {"name": name, "role": "moderator"})
    return call("POST", f"/accounts/{account['id']}/token")["token"]


def race_first_notes():
    """A new patch's notes are sent by two moderators or twice by one, and one set is kept."""
    mo, max_ = add_moderator("Mo"), add_moderator("Max")
    rounds = [[("12", mo), ("13", max_)]] * ROUNDS + [[("12", mo), ("12", mo)]] * ROUNDS
    for n, senders in enumerate(rounds, start=1):
        call("POST", "/patches", patch(f"new{n}", 2021, n))
        notes = f"/patches/new{n}/notes"
        requests = [("PUT", notes, {"changes": values(value)[:1]}, token) for value, token in senders]
        outcomes = at_once(requests)
        assert outcomes == ["done", "done"], outcomes
        [change] = read(notes)["changes"]
        assert change["value"] in [value for value, _ in senders]


def forbid_scans():
    """This applies to servers that start afterwards."""
    sql("""
        select current_database() as name \\gset
        alter role current_user in database :"name" set enable_seqscan = off
        """)


numbers = count(1)
with serving(WIKI):
    race_first_notes()
    with_scans = race_pairs(numbers)

forbid_scans()
with serving(""):
    without_scans = race_pairs(numbers)

assert not with_scans and not without_scans, f"with scans: {with_scans}\nwithout: {without_scans}"
