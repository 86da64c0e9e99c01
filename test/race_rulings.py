#!/usr/bin/env python3
"""Moderators rule on one contradiction at once, and its reports end up as the record says.

A scene doesn't reach the overlaps that break this, so it races real requests.
"""
import random

from wiki import at_once, read, serving

ROUNDS = 600

# Each item has three reports, two of which agree.
CONTRADICTIONS = f"""
insert into patch (version, released_on, number_in_day) values ('p0', '2020-01-01', 1);
insert into account (name, role) select n, 'editor' from generate_series(2, 4) n;
insert into item (slug, name) select n, n from generate_series(1, {ROUNDS}) n;
insert into statistic (item_id, slug) select id, 'damage' from item;
insert into report (statistic_id, patch_id, author_id, value, note)
select id, 1, author, author % 2, '' from statistic, generate_series(2, 4) author;
"""


def ruling_on(report, verdict):
    return "POST", f"/reports/{report['id']}/rulings", {"verdict": verdict, "reason": "why"}


def replay(rulings, reports):
    """The ids of the reports that stand, if the rulings are carried out one at a time."""
    values = {report["id"]: report["value"] for report in reports}
    standing = set(values)
    for ruling in rulings:
        if ruling["verdict"] == "overrule":
            standing.discard(ruling["report_id"])
        else:
            standing = {id for id in values if values[id] == values[ruling["report_id"]]}
    return standing


with serving(CONTRADICTIONS):
    draw = random.Random(1)
    for item in range(1, ROUNDS + 1):
        statistic = f"/items/{item}/statistics/damage"
        subjects = draw.choices(read(f"{statistic}/reports")["items"], k=4)
        verdicts = draw.choices(["uphold", "overrule"], k=4)
        assert at_once(list(map(ruling_on, subjects, verdicts))) == ["done"] * 4

        reports = read(f"{statistic}/reports")["items"]
        rulings = read(f"{statistic}/rulings")["items"]
        standing = {report["id"] for report in reports if report["state"] == "standing"}
        assert len(rulings) == 4 and standing == replay(rulings, reports), (rulings, reports)
