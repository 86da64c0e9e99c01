#!/usr/bin/env python3
"""Fills the wiki to its quotas, and sends the built program its largest requests."""
from wiki import call, outcome, read, serving, sql

# Every statistic is tested on every hundredth patch. Those on the first page of the item table,
# which are also the ones that the guides cite, are tested on every patch. Each has its id
# for a value, until that turns negative at p500. Postgres isn't told how much is retired, as it
# doesn't know that just after an upgrade.
FILL = """
insert into patch (version, released_on, number_in_day)
select 'p' || n, date '2020-01-01' + n, 1 from generate_series(0, 999) n;
insert into item (slug, name)
select 'i' || lpad(n::text, 5, '0'), 'Item ' || n from generate_series(1, 9999) n;
insert into statistic (item_id, slug)
select item, 's' || n from generate_series(1, 399) item, generate_series(1, 50) n order by item, n;
insert into account (name, role) select 'editor ' || n, 'editor' from generate_series(1, 20) n;
insert into report (statistic_id, patch_id, author_id, value, note)
select statistic.id, patch.id, 2 + statistic.id % 20,
  case when patch.id <= 500 then statistic.id else -statistic.id end, ''
from statistic, patch where statistic.id <= 1000 or patch.id % 100 = 1;
alter table item alter retired_at set statistics 0;
alter table statistic alter retired_at set statistics 0;
analyze patch, item, statistic, report;
"""


def first_value(item, statistic):
    return 50 * (item - 1) + statistic


def check_writes():
    slugs = [f"s{n}" for n in range(1, 51)]
    call("POST", "/items", {"slug": "last", "name": "🗡" * 200, "statistics": slugs})
    report = {"patch": "p999", "value": "-1000000000000", "note": "🗡" * 2000}
    added = call("POST", "/items/last/statistics/s1/reports", report)
    call("POST", f"/reports/{added['id']}/rulings", {"verdict": "uphold", "reason": "🗡" * 2000})
    call("PUT", "/patches/p999", {"version": "p999", "released_on": "2023-01-01"})
    for item in range(1, 21):
        citations = [
            {"item": f"i{item:05}", "statistic": f"s{n}", "value": first_value(item, n)}
            for n in range(1, 51)
        ]
        guide = {"title": "🗡" * 200, "text": "🗡" * 50_000, "citations": citations}
        call("POST", "/guides", guide)
    call("PUT", "/guides/20", guide)


def check_reads():
    assert len(read("/patches")["patches"]) == 1000
    assert len(read("/items")["items"]) == 100
    assert len(read("/items/i00001/statistics/s1")["periods"]) == 2
    assert len(read("/items/i00001/statistics/s1/reports")["items"]) == 100
    assert len(read("/items/last/statistics/s1/rulings")["items"]) == 1

    table = read("/patches/latest/items")["items"]
    assert [row["statistics"] for row in table] == [
        {f"s{n}": {"status": "confirmed", "value": f"-{first_value(item, n)}"} for n in range(1, 51)}
        for item in range(1, 21)
    ]

    assert len(read("/guides/1")["text"]) == 50_000
    assert read("/guides/1/releases")["holds_on"] == [f"p{n}" for n in range(500)]
    assert len(read("/patches/latest/guides?status=outdated")["items"]) == 20
    assert len(read("/patches/p499/guides?status=confirmed")["items"]) == 20

    assert call("GET", "/contradictions")["items"] == []
    assert call("GET", "/items/i00001/next-test")["suggestion"] is None
    assert call("GET", "/next-test")["suggestion"]["patch"] == "p450"


def check_worklists():
    # The last item's statistics come first, as no test there is older. The rest are all halfway
    # between two tests that disagree.
    worklist = call("GET", "/patches/p450/worklist?limit=1000")
    assert worklist["total"] == 19_000
    assert [test["clears_unknown"] for test in worklist["tests"]] == [550] * 49 + [549] + [50] * 950
    names = [(test["item"], test["statistic"]) for test in worklist["tests"]]
    assert names[0] == tuple(call("GET", "/next-test")["suggestion"]["start_with"].values())
    assert [item for item, _ in names[50:]] == [f"i{n:05}" for n in range(21, 40) for _ in range(50)]
    assert call("GET", "/patches/p400/worklist")["total"] == 50


def check_retiring():
    why = {"reason": "🗡" * 2000}
    assert outcome("POST", "/items/i00020/retire", why) == "409 cited"
    call("DELETE", "/guides/20")
    call("POST", "/items/i00020/statistics/s1/retire", why)
    call("POST", "/items/i00020/retire", why)
    assert read("/patches/latest/items")["items"][-1]["slug"] == "i00021"
    assert read("/items/i00020/statistics/s2")["retired"]["reason"] == why["reason"]

    # The item's 49 fit again, but then there's no room for the one that was retired singly.
    call("POST", "/items/i09999/statistics", {"slug": "speed"})
    call("POST", "/items/i00020/reinstate")
    assert outcome("POST", "/items/i00020/statistics/s1/reinstate") == "409 quota_reached"


def check_disputes():
    # All that the first guide cites is disputed on every patch, and the rest on the newest.
    sql("""
        insert into report (statistic_id, patch_id, author_id, value, note)
        select statistic_id, patch_id, 1, 0, '' from report
        where (statistic_id <= 50 or statistic_id <= 1000 and patch_id = 1000)
        """)
    assert read("/guides/1/releases")["periods"] == [
        {"first": "p0", "last": "p499", "status": "unknown"},
        {"first": "p500", "last": "p999", "status": "outdated"},
    ]
    assert len(read("/patches/latest/guides?status=outdated")["items"]) == 19
    assert len(call("GET", "/contradictions")["items"]) == 100


def check_future_and_removal():
    call("PUT", "/patches/p999", {"version": "p999", "released_on": "9999-12-31"})
    assert read("/patches/latest/items")["patch"] == "p998"

    assert outcome("DELETE", "/patches/p0") == "409 tested"
    sql("update report set state = 'withdrawn' where patch_id = 1")
    call("DELETE", "/patches/p0")
    reports = read("/items/i00021/statistics/s1/reports")["items"]
    assert len(reports) == 10
    assert [report["patch"] for report in reports if "patch_removed" in report] == ["p0"]


with serving(FILL):
    check_writes()
    check_reads()
    check_worklists()
    check_retiring()
    check_disputes()
    check_future_and_removal()
