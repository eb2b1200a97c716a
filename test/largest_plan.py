#!/usr/bin/env python3
"""Runs the built server on a plan far larger than a real one, and checks its answers and its speed.

Ten farms each have as many blocks as they may, with the longest harvest and a year of leeway.
"""
import http.cookiejar
import json
import os
import re
import subprocess
import time
import urllib.error
import urllib.request

FARMS, BLOCKS, CAPACITY, MAX_SECONDS = 10, 200, 30_000, 20
CURVE = [10 + min(i, 51 - i) for i in range(52)]
PASSWORD = "a-long-password"
URL = os.environ["URL"]


class Person:
    def __init__(self):
        cookies = urllib.request.HTTPCookieProcessor(http.cookiejar.CookieJar())
        self.browser = urllib.request.build_opener(urllib.request.ProxyHandler({}), cookies)

    def call(self, export, /, **arguments):
        headers = {"content-type": "application/json", "origin": URL}
        request = urllib.request.Request(f"{URL}/_calls/{export}", json.dumps(arguments).encode(), headers)
        return json.loads(self.browser.open(request, timeout=60).read() or "null")


def signed_in(email):
    person = Person()
    person.call("account/sign_in", email=email, password=PASSWORD)
    return person


def wait_for(attempt):
    for _ in range(300):
        try:
            if result := attempt():
                return result
        except urllib.error.URLError:
            pass
        time.sleep(0.1)
    raise TimeoutError(open("server.log").read()[-2000:])


def invited(planner, number):
    email = f"farm{number}@example.com"
    planner.call("people/invite", name=f"Farm {number}", email=email, role="grower")
    codes = wait_for(lambda: re.findall(r"/reset#([\w.~-]+)", open("server.log").read())[number:])
    Person().call("reset/set_password", code=codes[0], password=PASSWORD)
    return signed_in(email)


def unpicked(planting_weeks):
    crop = {}
    for week in planting_weeks:
        for i, crates in enumerate(CURVE):
            crop[week + 52 + i] = crop.get(week + 52 + i, 0) + crates
    return sum(max(0, crates - CAPACITY) for crates in crop.values())


def check():
    planner = wait_for(lambda: signed_in("admin@example.com"))
    now = planner.call("capacity/schedule")["this_week"]
    planner.call("capacity/set", seen=[], stretch={"first": now, "last": now + 155, "crates": CAPACITY})
    variety = planner.call("varieties/add", variety={"name": "Long", "weeks_to_harvest": 52, "crates": CURVE})

    def add_block(grower, name, week):
        grower.call("blocks/add", block={
            "name": name, "hectares": 1, "variety_id": variety,
            "week": week, "earliest": now, "latest": now + 52, "is_planted": False,
        })

    weeks = [now + 20 + i % 10 for i in range(BLOCKS)]
    for number in range(FARMS):
        grower = invited(planner, number)
        for i, week in enumerate(weeks):
            add_block(grower, f"Block {i}", week)

    try:
        add_block(grower, "One too many", now + 1)
        raise AssertionError("a farm went over its limit of blocks")
    except urllib.error.HTTPError as refusal:
        assert b"up to 200 blocks" in refusal.read()

    started = time.monotonic()
    suggestions = planner.call("suggestions/advice")["suggestions"]
    seconds = time.monotonic() - started
    print(f"Suggestions for {FARMS * BLOCKS} blocks took {seconds:.2f} s.")
    assert seconds < MAX_SECONDS and len(suggestions) == FARMS

    best, plan = suggestions[0]["offer"], weeks * FARMS
    moved = plan + [best["to"]]
    moved.remove(best["block"]["week"])
    assert best["saving"] == unpicked(plan) - unpicked(moved) > 0

    def crop():
        return sum(sum(week["by_farm"]) for week in planner.call("plan/outlook")["weeks"])

    farm_id, farm_crop = suggestions[0]["farm_id"], BLOCKS * sum(CURVE)
    planner.call("people/set_disabled", id=farm_id, is_disabled=True)
    assert crop() == FARMS * farm_crop
    departure = planner.call("people/departure", id=farm_id)
    assert departure == {"farm_id": farm_id, "crates": farm_crop, "planted": 0}
    planner.call("people/take_out", seen=departure)
    assert crop() == (FARMS - 1) * farm_crop


settings = {"ADMIN_EMAIL": "admin@example.com", "ADMIN_PASSWORD": PASSWORD, "SMTP": "log"}
with open("server.log", "w") as log:
    server = subprocess.Popen([os.environ["PROGRAM"]], env=os.environ | settings, stdout=log, stderr=log)
    try:
        check()
    finally:
        server.terminate()
        server.wait()
