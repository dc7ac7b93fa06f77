#!/usr/bin/env python3
"""Fills a day to its limit on the built server and follows the suggested swap and order, and
undoes that order, first with the plant empty and then behind a full day's backlog."""
import concurrent.futures
import datetime
import http.cookiejar
import json
import os
import subprocess
import time
import urllib.request
import uuid

URL = os.environ["URL"]
EMAIL, PASSWORD = "admin@example.com", "a-long-password"
NOW = datetime.datetime.now(datetime.timezone.utc)
TODAY, DAY = str(NOW.date()), str(NOW.date() + datetime.timedelta(days=2))
ZONE = f"Etc/GMT{NOW.hour - 12:+}"  # It's about noon there, so today won't end during the script.
browser = urllib.request.build_opener(urllib.request.HTTPCookieProcessor(http.cookiejar.CookieJar()))


def call(name, **arguments):
    headers = {"content-type": "application/json", "origin": URL, "idempotency-key": str(uuid.uuid4())}
    request = urllib.request.Request(f"{URL}/_calls/{name}", json.dumps(arguments).encode(), headers)
    with browser.open(request, timeout=30) as reply:
        return json.loads(reply.read() or "null")


def wait_for_server():
    for _ in range(300):
        try:
            return browser.open(f"{URL}/healthz").close()
        except OSError:
            time.sleep(0.1)
    raise SystemExit("the server didn't start")


def fill_the_day():
    me = call("people/list")[0]["id"]
    hospital = call("hospitals/add", details={"name": "Mercy", "distributor_id": me})
    usual = call("board/show", chosen_day=DAY)["settings"]
    call("washer/set_up", day=DAY, change={"was": usual, "now": {**usual, "pace": 2, "dryers": 12}})
    for batch in range(30):
        linen, drying = ("towels", 45) if batch % 3 == 0 else ("sheets", 9)
        truck = f"{7 + batch * 7 % 12:02}:00"
        details = dict(hospital_id=hospital, linen=linen, drying=drying, day=DAY, truck_day=DAY, truck_time=truck)
        call("loads/add", details=details, count=10)


def start_a_backlog():
    hospital = call("hospitals/mine")[0]["id"]
    details = dict(hospital_id=hospital, linen="towels", drying=180, day=TODAY, truck_day=DAY, truck_time="12:00")
    for _ in range(15):
        call("loads/add", details=details, count=20)
    for row in call("board/show", chosen_day=TODAY)["rows"]:
        call("order/start", seen=row["card"]["load"])


def follow_the_swap():
    began = time.monotonic()
    before = call("board/show", chosen_day=DAY)
    seconds = time.monotonic() - began
    print(f"A full day's board and its best swap took {seconds:.2f} s, behind {len(before['leftovers'])} loads.")
    assert len(before["rows"]) == 300 and seconds < 10

    call("suggested_swap/follow", seen=before["swap"]["pair"])
    after = call("board/show", chosen_day=DAY)
    assert after["totals"] == before["swap"]["effect"]["after"]
    assert after["totals"]["lateness"] < before["totals"]["lateness"]
    return after


def follow_the_order():
    rows = call("board/show", chosen_day=DAY)["rows"]
    for row in rows[::50]:
        call("order/set_pinned", day=DAY, id=row["card"]["load"]["id"], is_pinned=True)
    before = call("board/show", chosen_day=DAY)
    swap = before["swap"]

    # Other calls go on being answered meanwhile, though the server has just one core.
    began, answered = time.monotonic(), 0
    with concurrent.futures.ThreadPoolExecutor() as pool:
        asking = pool.submit(call, "suggested_order/ask", day=DAY)
        while not asking.done():
            call("order/set_pinned", day=DAY, id=rows[0]["card"]["load"]["id"], is_pinned=True)
            call("board/show", chosen_day="2020-01-01")
            answered += 2
            time.sleep(0.01)
    found, seconds = asking.result(), time.monotonic() - began
    print(f"Its suggested order took {seconds:.2f} s, while {answered} other calls were answered.")
    assert seconds < 5 and answered > 6
    assert found["effect"]["after"]["lateness"] <= swap["effect"]["after"]["lateness"]

    call("suggested_order/follow", proposal=found["proposal"])
    after = call("board/show", chosen_day=DAY)
    assert after["totals"] == found["effect"]["after"]
    assert [row["card"] for row in after["rows"][::50]] == [row["card"] for row in rows[::50]]
    return before


def undo_the_order(before):
    offer = call("board/show", chosen_day=DAY)["undo"]
    began = time.monotonic()
    call("undo/apply", day=DAY, id=offer["id"])
    seconds = time.monotonic() - began
    print(f"Undoing it took {seconds:.3f} s.")
    after = call("board/show", chosen_day=DAY)
    assert seconds < 5 and after.get("undo") is None
    assert after["rows"] == before["rows"] and after["totals"] == offer["effect"]["after"]


settings = {**os.environ, "ADMIN_EMAIL": EMAIL, "ADMIN_PASSWORD": PASSWORD, "DATA": "data", "STET_CORES": "1"}
server = subprocess.Popen([os.environ["PROGRAM"]], env=settings)
try:
    wait_for_server()
    call("account/sign_in", email=EMAIL, password=PASSWORD)
    call("time_zone/set", zone=ZONE)
    fill_the_day()
    assert not follow_the_swap()["leftovers"]
    undo_the_order(follow_the_order())
    start_a_backlog()
    assert len(follow_the_swap()["leftovers"]) > 200
    undo_the_order(follow_the_order())
finally:
    server.terminate()
    server.wait()
