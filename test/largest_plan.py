#!/usr/bin/env python3
"""Runs the built server on a plan far larger than a real one, and checks its answers and its speed.

Ten farms each have as many blocks as they may, with the longest harvest and a year of leeway.
"""
import collections
import http.cookiejar
import json
import os
import re
import subprocess
import time
import urllib.error
import urllib.request

FARMS, BLOCKS, CAPACITY, MAX_SECONDS = 10, 200, 30_000, 20
CURVE = [10 + min(i, 51 - i) for i in range(52)]
MAX_DRAFT_SECONDS = 5
INVITATIONS = 1_000
PASSWORD = "a-long-password"
URL = os.environ["URL"]


class Person:
    def __init__(self):
        cookies = urllib.request.HTTPCookieProcessor(http.cookiejar.CookieJar())
        self.browser = urllib.request.build_opener(urllib.request.ProxyHandler({}), cookies)

    def call(self, export, /, **arguments):
        headers = {"content-type": "application/json", "origin": URL}
        request = urllib.request.Request(f"{URL}/_calls/{export}", json.dumps(arguments).encode(), headers)
        return json.loads(self.browser.open(request, timeout=60).read() or "null")


def signed_in(email):
    person = Person()
    person.call("account/sign_in", email=email, password=PASSWORD)
    return person


def wait_for(attempt):
    for _ in range(300):
        try:
            if result := attempt():
                return result
        except urllib.error.URLError:
            pass
        time.sleep(0.1)
    raise TimeoutError(open("server.log").read()[-2000:])


def invited(planner, number, role="grower"):
    email = f"farm{number}@example.com"
    planner.call("people/invite", name=f"Farm {number}", email=email, role=role)
    codes = wait_for(lambda: re.findall(r"/reset#([\w.~-]+)", open("server.log").read())[number:])
    Person().call("reset/set_password", code=codes[0], password=PASSWORD)
    return signed_in(email)


def unpicked(planting_weeks):
    crop = {}
    for week, blocks in collections.Counter(planting_weeks).items():
        for i, crates in enumerate(CURVE):
            crop[week + 52 + i] = crop.get(week + 52 + i, 0) + blocks * crates
    return sum(max(0, crates - CAPACITY) for crates in crop.values())


def timed(what, call):
    started = time.monotonic()
    result = call()
    seconds = time.monotonic() - started
    print(f"{what} took {seconds:.2f} s.")
    return result, seconds


def take_back(grower, weeks):
    """Takes back the grower's part, if they have one, and puts its blocks' old weeks in `weeks`."""
    inbox, seconds = timed("A question", lambda: grower.call("answers/inbox"))
    if not (own := inbox.get("own")):
        return
    back = own["way_back"]
    assert back["now"] == unpicked(weeks.values())
    weeks |= {move["block_id"]: move["block"]["week"] for move in own["moves"]}
    assert back["afterward"] == unpicked(weeks.values())
    seen = [{"block_id": it["block_id"], "from": it["block"]["week"], "to": it["to"]} for it in back["moves"]]
    _, more = timed(f"Taking back {len(seen)} moves", lambda: grower.call("answers/take_back", id=own["id"], seen=seen))
    assert seconds + more < MAX_DRAFT_SECONDS


def check_proposal(planner, growers, now, best_saving):
    """Drafts for every farm, tries every other week for each block, and has every farm accept and take back."""
    blocks = planner.call("blocks/list")["blocks"]
    weeks = {it["saved"]["id"]: it["saved"]["block"]["week"] for it in blocks}
    farm_ids = [farm["id"] for farm in planner.call("proposals/farms")]
    draft, seconds = timed("A draft", lambda: planner.call("proposals/draft", farm_ids=farm_ids))
    assert seconds < MAX_DRAFT_SECONDS
    terms = draft["terms"]
    moved = weeks | {move["block_id"]: move["to"] for move in terms["moves"]}
    assert terms["unpicked_before"] == unpicked(weeks.values())
    assert terms["unpicked_after"] == unpicked(moved.values()) <= terms["unpicked_before"] - best_saving

    # The blocks differ only in their weeks, so one stands for all that have the same move.
    for planned, drafted in {(weeks[id], moved[id]) for id in weeks}:
        others = collections.Counter(moved.values()) - collections.Counter([drafted])
        tried = [
            (unpicked(others + collections.Counter([to])), abs(to - planned), to)
            for to in range(now, now + 53)
        ]
        assert min(tried)[2] == drafted

    sending = {"farm_ids": farm_ids, "seen": terms, "sent_before": planner.call("proposals/history")["sent"]}
    timed(f"Sending {len(terms['moves'])} moves", lambda: planner.call("proposals/send", **sending))
    for grower in growers:
        if own := grower.call("answers/inbox").get("own"):
            assert own["prospects"]["if_all_accept"] == terms["unpicked_after"]
            grower.call("answers/accept", id=own["id"])

    progress = planner.call("proposals/progress")
    assert progress["now"] == terms["unpicked_after"]
    for grower in growers:
        take_back(grower, moved)
    assert planner.call("blocks/list")["blocks"] == blocks
    planner.call("proposals/close", id=progress["id"])


def check_invitations(admin):
    """Disables a planner who has a great many invitations out."""
    sender = invited(admin, FARMS, "planner")
    names = [f"Guest {i}" for i in range(INVITATIONS)]
    for i, name in enumerate(names):
        sender.call("people/invite", name=name, email=f"guest{i}@example.com", role="grower")

    sender_id = next(it["id"] for it in admin.call("people/list") if it["role"] == "planner")
    variety = {"name": "Short", "weeks_to_harvest": 1, "crates": [1]}
    timed("Another save", lambda: admin.call("varieties/add", variety=variety))
    named, seconds = timed("The question", lambda: admin.call("people/invitations_at_stake", id=sender_id))
    _, more = timed(f"Stopping {len(named)} invitations", lambda: admin.call("people/set_disabled", id=sender_id, is_disabled=True))
    stopped = [it["name"] for it in admin.call("people/list") if it["is_invited"] and it["is_disabled"]]
    assert sorted(named) == sorted(stopped) == sorted(names) and seconds + more < MAX_SECONDS


def check():
    planner = wait_for(lambda: signed_in("admin@example.com"))
    now = planner.call("capacity/schedule")["this_week"]
    planner.call("capacity/set", seen=[], stretch={"first": now, "last": now + 155, "crates": CAPACITY})
    variety = planner.call("varieties/add", variety={"name": "Long", "weeks_to_harvest": 52, "crates": CURVE})

    def add_block(grower, name, week):
        grower.call("blocks/add", block={
            "name": name, "hectares": 1, "variety_id": variety,
            "week": week, "earliest": now, "latest": now + 52, "is_planted": False,
        })

    weeks = [now + 20 + i % 10 for i in range(BLOCKS)]
    growers = [invited(planner, number) for number in range(FARMS)]
    for grower in growers:
        for i, week in enumerate(weeks):
            add_block(grower, f"Block {i}", week)

    try:
        add_block(grower, "One too many", now + 1)
        raise AssertionError("a farm went over its limit of blocks")
    except urllib.error.HTTPError as refusal:
        assert b"up to 200 blocks" in refusal.read()

    advice, seconds = timed(f"Suggestions for {FARMS * BLOCKS} blocks", lambda: planner.call("suggestions/advice"))
    suggestions = advice["suggestions"]
    assert seconds < MAX_SECONDS and len(suggestions) == FARMS

    best, plan = suggestions[0]["offer"], weeks * FARMS
    moved = plan + [best["to"]]
    moved.remove(best["block"]["week"])
    assert best["saving"] == unpicked(plan) - unpicked(moved) > 0
    check_proposal(planner, growers, now, best["saving"])

    def crop():
        return sum(sum(week["by_farm"]) for week in planner.call("plan/outlook")["weeks"])

    farm_id, farm_crop = suggestions[0]["farm_id"], BLOCKS * sum(CURVE)
    planner.call("people/set_disabled", id=farm_id, is_disabled=True)
    assert crop() == FARMS * farm_crop
    departure = planner.call("people/departure", id=farm_id)
    assert departure == {"farm_id": farm_id, "crates": farm_crop, "planted": 0}
    planner.call("people/take_out", seen=departure)
    assert crop() == (FARMS - 1) * farm_crop
    check_invitations(planner)


settings = {"ADMIN_EMAIL": "admin@example.com", "ADMIN_PASSWORD": PASSWORD, "SMTP": "log"}
with open("server.log", "w") as log:
    server = subprocess.Popen([os.environ["PROGRAM"]], env=os.environ | settings, stdout=log, stderr=log)
    try:
        check()
    finally:
        server.terminate()
        server.wait()
