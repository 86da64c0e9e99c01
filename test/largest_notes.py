#!/usr/bin/env python3
"""Gives every patch of a full wiki its longest notes, and sends the requests that they touch."""
import json
import re

from wiki import call, read, serving

# Every statistic is tested on p0 and p900. The first 1,000 have a change on every patch. The patch
# after p900 has one for all the others too, as it could once they'd been noted, retired and
# reinstated in turn. The last 1,000 have the longest slugs.
FILL = """
insert into patch (version, released_on, number_in_day)
select 'p' || n, date '2020-01-01' + n, 1 from generate_series(0, 999) n;
insert into item (slug, name)
select rpad('i' || lpad(n::text, 3, '0'), case when n > 380 then 64 else 4 end, 'x'), n
from generate_series(1, 400) n;
insert into statistic (item_id, slug)
select item, case when item > 380 then rpad('s' || n, 64, 'x') else 's' || n end
from generate_series(1, 400) item, generate_series(1, 50) n order by item, n;
insert into report (statistic_id, patch_id, author_id, value, note)
select statistic.id, patch.id, 1, '1', '' from statistic, patch where version in ('p0', 'p900');
insert into noted_change (statistic_id, patch_id, value)
select statistic.id, patch.id, '7' from statistic, patch
where statistic.id <= 1000 or version = 'p901';
analyze patch, item, statistic, report, noted_change;
"""


def check_statuses():
    assert len(read("/items/i001/statistics/s1")["noted_on"]) == 1000
    assert read("/items/i021/statistics/s1")["periods"][-2:] == [
        {"first": "p900", "last": "p900", "status": "confirmed", "value": "1"},
        {"first": "p901", "last": "p999", "status": "unknown"},
    ]

    cell = {"status": "unknown", "noted": {"patch": "p999", "value": "7"}}
    table = read("/patches/latest/items")["items"]
    assert [list(row["statistics"].values()) for row in table] == [[cell] * 50] * 20

    suggestion = call("GET", "/next-test")["suggestion"]
    assert (suggestion["patch"], suggestion["checks_notes"]) == ("p901", 20_000)

    worklist = call("GET", "/patches/p901/worklist?limit=1000")
    assert worklist["total"] == 20_000
    shown = [(test["status"], test["noted"], test["checks_notes"]) for test in worklist["tests"]]
    assert shown == [("unknown", {"patch": "p901", "value": "7"}, 1)] * 1000


def check_guides():
    for item in range(1, 21):
        citations = [{"item": f"i{item:03}", "statistic": f"s{n}", "value": 1} for n in range(1, 51)]
        call("POST", "/guides", {"title": "Trolls", "text": "", "citations": citations})

    assert read("/guides/1/releases")["holds_on"] == ["p0", "p900"]
    assert len(read("/patches/latest/guides?status=outdated")["items"]) == 20


def escaped(body):
    """The JSON for this, with every character of its strings escaped."""

    def spell_out(match):
        return '"' + "".join(f"\\u{ord(letter):04x}" for letter in match[1]) + '"'

    return re.sub('"(.*?)"', spell_out, json.dumps(body)).encode()


def check_replacing():
    assert len(read("/patches/p901/notes")["changes"]) == 20_000
    changes = [
        {
            "item": f"i{item}".ljust(64, "x"),
            "statistic": f"s{n}".ljust(64, "x"),
            "value": "-999999999999.999999",
        }
        for item in range(381, 401)
        for n in range(1, 51)
    ]
    call("PUT", "/patches/p901/notes", escaped({"changes": changes}))
    listed = read("/patches/p901/notes")["changes"]
    assert len(listed) == 1000
    assert all({**change, "outcome": "untested"} in listed for change in changes)

    call("DELETE", "/patches/p902")
    assert len(read("/items/i001/statistics/s1")["noted_on"]) == 998


with serving(FILL):
    check_statuses()
    check_guides()
    check_replacing()
