#!/usr/bin/env python3
"""Starts the built server on data that this release can't make, and an earlier one did.

The release at commit ee1f381 wrote old_data/before_strikes.tar.xz. In it:
- Ann sells "Twins" and "Quiet twins", whose parts are Fixture, Fixture and Whole cell. For the
  first part of "Twins", Bo has bid $900 and Cy $100,000,000.
- Ann's draft "Draft twins" has two parts named Fixture.
- Di sells "Abandoned", where Bo has bid $2,500 for the whole. The admin has disabled Di.
"""
from built_server import Person, restore_old_data, running_server


def open_sales(reader):
    page = reader.call("catalog/browse", status="open", search="")
    return {sale["listing"]["title"]: sale["id"] for sale in page["sales"]}


def a_disabled_sellers_sale_is_paused(bo, admin):
    assert "Abandoned" not in open_sales(bo)
    [sale] = [stake["sale"] for stake in bo.call("catalog/bidding") if stake["sale"]["is_paused"]]
    bid = {"sale_id": sale["id"], "lot": "whole", "amount": 3_000}
    bo.expect_refusal("This sale is paused", "bids/place", **bid)

    [di] = [person for person in admin.call("people/list") if person["name"] == "di"]
    admin.call("people/set_disabled", id=di["id"], is_disabled=False)
    assert open_sales(bo)["Abandoned"] == sale["id"]
    assert bo.call("sales/one", id=sale["id"])["contest"]["whole_bid"] == 2_500
    bo.call("bids/place", **bid)


def a_sale_with_twin_parts_carries_on(ann, bo):
    sale_id = open_sales(bo)["Twins"]
    bo.call("bids/place", sale_id=sale_id, lot={"part": 1}, amount=150)
    ann.call("strikes/strike", sale_id=sale_id, bid_number=2)
    ann.call("closing/close", sale_id=sale_id, seen_bid_count=3, seen_strike_count=1)
    deals = ann.call("closing/deals", sale_id=sale_id)
    assert [(deal["name"], deal["total"]) for deal in deals] == [("bo", 900 + 150)]


def a_draft_with_twin_parts_opens_once_it_is_put_right(ann):
    ann.call("sales/take_down", id=open_sales(ann)["Quiet twins"])
    drafts = ann.call("drafts/mine")
    assert [draft["listing"]["title"] for draft in drafts] == ["Quiet twins", "Draft twins"]
    for draft in drafts:
        ann.expect_refusal("Part 2 has the same name as part 1", "sales/open", seen=draft)
        was = draft["listing"]
        parts = [{**part, "name": f"Fixture {i + 1}"} for i, part in enumerate(was["parts"])]
        ann.call("drafts/update", id=draft["id"], change={"was": was, "now": {**was, "parts": parts}})
        ann.call("sales/open", seen=ann.call("drafts/one", id=draft["id"]))


restore_old_data("before_strikes")
with running_server():
    ann, bo, admin = (Person(name, has_joined=True) for name in ("ann", "bo", "admin"))
    a_disabled_sellers_sale_is_paused(bo, admin)
    a_sale_with_twin_parts_carries_on(ann, bo)
    a_draft_with_twin_parts_opens_once_it_is_put_right(ann)
