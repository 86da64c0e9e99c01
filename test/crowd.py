#!/usr/bin/env python3
"""Twenty accounts spend their quotas on different values of one statistic, and it's still read."""
from wiki import call, outcome, read, serving

# The rows are loaded without the checks on each, which would take most of a minute.
CROWD = """
insert into patch (version, released_on, number_in_day)
values ('p0', '2020-01-01', 1), ('p1', '2020-01-02', 1);
insert into item (slug, name) values ('sword', 'Sword');
insert into statistic (item_id, slug) values (1, 'damage'), (1, 'weight');
insert into account (name, role) select n, 'editor' from generate_series(2, 21) n;
alter table report disable trigger user, drop constraint report_statistic_id_fkey,
  drop constraint report_author_id_fkey;
insert into report (statistic_id, patch_id, author_id, value, note)
select 1, 1, 2 + n / 100000, n, '' from generate_series(0, 1999999) n;
analyze report;
"""

with serving(CROWD):
    call("POST", "/items/sword/statistics/weight/reports", {"patch": "p0", "value": 3})
    citation = {"item": "sword", "statistic": "damage", "value": 10}
    call("POST", "/guides", {"title": "Trolls", "text": "", "citations": [citation]})

    assert read("/patches/p0/items")["items"][0]["statistics"] == {
        "damage": {"status": "unknown"},
        "weight": {"status": "confirmed", "value": "3"},
    }
    assert read("/items/sword/statistics/damage")["disputed_on"] == ["p0"]
    assert read("/patches/p0/guides")["items"][0]["status"] == "unknown"
    assert read("/guides/1/releases")["holds_on"] == []
    assert call("GET", "/next-test")["suggestion"]["patch"] == "p1"

    # None of the two million found -1, so a guide that cites it is flagged, and an editor who's
    # overruled there can't add -2.
    call("PUT", "/guides/1", {"title": "Trolls", "text": "", "citations": [{**citation, "value": -1}]})
    assert read("/guides/1/releases")["is_outdated"]
    reports = "/items/sword/statistics/damage/reports"
    slip = call("POST", reports, {"patch": "p0", "value": -1})
    call("POST", f"/reports/{slip['id']}/rulings", {"verdict": "overrule", "reason": "A slip"})
    assert outcome("POST", reports, {"patch": "p0", "value": -2}) == "409 overruled"
    call("POST", reports, {"patch": "p0", "value": 1999999})
    assert outcome("POST", reports, {"patch": "p0", "value": -1}) == "409 already_reported"
    assert len(read(reports)["items"]) == 100
    assert outcome("DELETE", "/patches/p0") == "409 tested"
