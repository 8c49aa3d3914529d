#!/usr/bin/env python3
"""Runs a large stock count through the built server, and checks every result after a crash."""
import datetime
import http.cookiejar
import json
import os
import subprocess
import time
import urllib.error
import urllib.request
import uuid
from concurrent.futures import ThreadPoolExecutor
from contextlib import contextmanager

ITEMS, COUNTED, BEST_SELLER_SALES, TILL_ROWS = 5000, 1000, 500, 20_000
URL = os.environ["URL"]
ADMIN = {"ADMIN_EMAIL": "admin@example.com", "ADMIN_PASSWORD": "a-long-password"}
browser = urllib.request.build_opener(urllib.request.HTTPCookieProcessor(http.cookiejar.CookieJar()))
started = datetime.datetime.now(datetime.timezone.utc)


@contextmanager
def server(settings):
    with open("server.log", "a") as log:
        process = subprocess.Popen([os.environ["PROGRAM"]], env=os.environ | settings, stderr=log)
    try:
        wait_until_up()
        yield
    finally:
        process.kill()
        process.wait()


def wait_until_up():
    for _ in range(300):
        try:
            return browser.open(f"{URL}/healthz")
        except OSError:
            time.sleep(0.1)
    raise SystemExit("The server didn't start.")


def call(export, **arguments):
    headers = {"Content-Type": "application/json", "Idempotency-Key": str(uuid.uuid4()), "Origin": URL}
    request = urllib.request.Request(f"{URL}/_calls/{export}", json.dumps(arguments).encode(), headers)
    return json.loads(browser.open(request, timeout=60).read() or "null")


def minutes_ago(minutes):
    moment = started - datetime.timedelta(minutes=minutes)
    return {"date": f"{moment:%F}", "time": f"{moment:%H:%M}"}


def count_ten(line, stocktake=1):
    call("entries/count", id=stocktake, item_id=line["id"], quantity=10, at=minutes_ago(5))


def sell_two(line, stocktake=1):
    call("entries/log", id=stocktake, item_id=line["id"], kind="sale", quantity=2, at=minutes_ago(30), is_separate=True)


def timed(export, **arguments):
    before = time.monotonic()
    answer = call(export, **arguments)
    print(f"{export} took {time.monotonic() - before:.2f} s")
    return answer


def till_export(items):
    """Sells one at a time of the first few items, in rows that come to well over 2 MB."""
    when = minutes_ago(25)
    return "Receipt,Day,Time,Code,Quantity,Notes\n" + "".join(
        f"Till 1/{n:08},{when['date']},{when['time']},{5010000000000 + n % items},1,{'x' * 200}\n"
        for n in range(TILL_ROWS)
    )


def is_refused_quickly(export, **arguments):
    before = time.monotonic()
    try:
        call(export, **arguments)
    except urllib.error.HTTPError as refusal:
        return refusal.code < 500 and time.monotonic() - before < 5
    return False


with server({}):
    print("It starts with no settings and no data.")

with server(ADMIN):
    call("account/sign_in", email=ADMIN["ADMIN_EMAIL"], password=ADMIN["ADMIN_PASSWORD"])
    call("stocktakes/open", plan={"name": "Year end", "moment": minutes_ago(60), "zone": "UTC"})
    rows = "".join(f"Item number {n:04},{5010000000000 + n},Aisle {n // 100:02},12\n" for n in range(ITEMS))
    timed("item_import/paste", id=1, text="Name,Code,Area,Books\n" + rows)
    lines = call("results/sheet", id=1)["lines"]
    with ThreadPoolExecutor(8) as staff:
        list(staff.map(count_ten, lines[:COUNTED]))
        list(staff.map(sell_two, lines[1:COUNTED] + [lines[0]] * BEST_SELLER_SALES))

with server(ADMIN):
    figures = [line.get("figure") for line in timed("results/sheet", id=1)["lines"]]
    assert figures == [10 + 2 * BEST_SELLER_SALES] + [12] * (COUNTED - 1) + [None] * (ITEMS - COUNTED)
    assert len(timed("report/as_csv", id=1).splitlines()) == 1 + ITEMS
    assert timed("movement_log/page", query={})["total"] == COUNTED - 1 + BEST_SELLER_SALES

    # A megabyte of text mustn't keep the server busy.
    huge = ",".join(f"kind:{n}" for n in range(100_000))
    costly = [
        (export, list(arguments))
        for export, arguments in [
            ("movement_log/page", {"query": {"filter": huge}}),
            ("movement_log/page", {"query": {"search": huge}}),
            ("history/of_item", {"id": 1, "item_id": huge}),
            ("item_import/paste", {"id": 1, "text": "Name\n" + huge}),
            ("item_import/paste", {"id": 1, "text": "Name" + "," * 500_000 + "\nOats" * 100_000}),
        ]
        if not is_refused_quickly(export, **arguments)
    ]
    assert not costly, costly

    # Moving the moment past every sale rolls each count again, and clears every book figure.
    plan = call("stocktakes/current_plan", id=1)
    timed("stocktakes/replan", id=1, change={"was": plan, "now": plan | {"moment": minutes_ago(20)}}, books="clear")
    lines = call("results/sheet", id=1)["lines"]
    assert [line.get("figure") for line in lines[:COUNTED]] == [10] * COUNTED
    assert [line.get("book") for line in lines] == [None] * ITEMS

    # The third stock count copies the first's items, as the second has none.
    for number, unsettled in [(1, ITEMS), (2, 0)]:
        call("stocktakes/close", id=number, seen={"accepted": [], "unsettled": unsettled})
        call("stocktakes/open", plan=plan)
    timed("item_import/copy_previous", id=3)
    assert len(call("items/list", id=3)) == ITEMS

    # The till's sales are spread over every item, and then all of one. Each paste is undone.
    lines = call("results/sheet", id=3)["lines"][:COUNTED]
    with ThreadPoolExecutor(8) as staff:
        list(staff.map(lambda line: count_ten(line, 3), lines))
        list(staff.map(lambda line: sell_two(line, 3), lines))
    for number, items, choice, untouched in [(1, ITEMS, "keep", 12), (2, 1, "strike", 10)]:
        text = till_export(items)
        questions = timed("pastes/preview", id=3, text=text)["questions"]
        assert len(questions) == min(items, COUNTED)
        seen = call("pastes/preview", id=3, text=text, answered=[it | {"choice": choice} for it in questions])
        timed("pastes/save", id=3, text=text, seen=seen)
        again = timed("pastes/preview", id=3, text=text)
        assert (seen["new"], again["new"], again["already_there"]) == (TILL_ROWS, 0, TILL_ROWS)
        sold = timed("results/sheet", id=3)["lines"][: len(questions)]
        assert {line["figure"] for line in sold} == {untouched + TILL_ROWS // items}
        assert timed("movement_log/page", query={})["total"] == COUNTED + number * TILL_ROWS
        timed("pastes/undo", id=3, number=number)
        working = timed("history/of_item", id=3, item_id=lines[0]["id"])
        assert working["line"]["figure"] == untouched

    # One of the best seller's sales is restored among all the rest, but not its copy in the first paste.
    item_id, positions = lines[0]["id"], [it["position"] for it in working["events"] if it["is_from_till"]]
    first_copy, second_copy = positions[0], positions[-TILL_ROWS]
    timed("pastes/save", id=3, text=text, seen=call("pastes/preview", id=3, text=text))
    assert is_refused_quickly("restoring/restore", id=3, item_id=item_id, position=second_copy)
    call("entries/strike", id=3, item_id=item_id, position=positions[-1] + 1)
    assert timed("restoring/restore", id=3, item_id=item_id, position=second_copy)["figure"] == 10 + TILL_ROWS
    assert is_refused_quickly("restoring/restore", id=3, item_id=item_id, position=first_copy)

    # One receipt runs on for 20,000 minutes, of which an earlier paste had half. Each part can be restored.
    def long_receipt(rows):
        times = (minutes_ago(100 + n) for n in range(rows))
        return "Receipt,Day,Time,Code,Quantity\n" + "".join(f"R1,{it['date']},{it['time']},5010000000001,1\n" for it in times)

    item_id = lines[1]["id"]
    first = len(call("history/of_item", id=3, item_id=item_id)["events"])
    for rows in [TILL_ROWS // 2, TILL_ROWS]:
        seen = timed("pastes/preview", id=3, text=long_receipt(rows))
        assert seen["new"] == TILL_ROWS // 2
        timed("pastes/save", id=3, text=long_receipt(rows), seen=seen)
    for position in [first, first + TILL_ROWS - 1]:
        call("entries/strike", id=3, item_id=item_id, position=position)
        timed("restoring/restore", id=3, item_id=item_id, position=position)
