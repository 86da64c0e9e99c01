#!/usr/bin/env python3
"""A new patch's notes are sent twice at once, on a wiki that Postgres has sampled."""
from wiki import at_once, call, read, serving

# `analyze` does what Postgres would do by itself within about a minute.
WIKI = """
insert into item (slug, name) select 'item' || n, n from generate_series(0, 199) n;
insert into statistic (item_id, slug) select id, 's' || n from item, generate_series(0, 5) n order by id, n;
insert into patch (version, released_on, number_in_day)
select '1.' || n, '2020-01-01', n from generate_series(1, 100) n;
insert into noted_change (statistic_id, patch_id, value)
select 1 + (15 * id + n) % 1200, id, '1' from patch, generate_series(1, 15) n
where id <= 60 or n = 1 order by id, n;
analyze item, statistic, patch, noted_change;
"""


def add_moderator(name):
    account = call("POST", "/accounts", {"name": name, "role": "moderator"})
    return call("POST", f"/accounts/{account['id']}/token")["token"]


def noting(version, value, token):
    changes = [{"item": "item0", "statistic": "s0", "value": value}]
    return "PUT", f"/patches/{version}/notes", {"changes": changes}, token


with serving(WIKI):
    mo, max_ = add_moderator("Mo"), add_moderator("Max")
    rounds = [(["12", "13"], [mo, max_])] * 20 + [(["12", "12"], [mo, mo])] * 20
    for n, (values, tokens) in enumerate(rounds, start=1):
        version = f"2.{n}"
        call("POST", "/patches", {"version": version, "released_on": "2021-01-01", "number_in_day": n})
        assert at_once([noting(version, *each) for each in zip(values, tokens)]) == ["done", "done"]
        [change] = read(f"/patches/{version}/notes")["changes"]
        assert change["value"] in values
