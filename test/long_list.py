#!/usr/bin/env python3
"""Runs a list of 2,000 families through the built server, offering half the places in each call,
and then moving a child and reserving the places that open."""
import http.client
import json
import os
import random
import subprocess
import tempfile
import time
import uuid
from datetime import date, timedelta

FAMILIES = 2000
PLACES = 100
RESERVATIONS = 100
TODAY = date.today()
GRADES = ["pre_k", "kg1", "kg2"] + [f"g{n}" for n in range(1, 13)]
ADMIN = {"email": "admin@example.com", "password": "a-long-test-password"}
headers = {"content-type": "application/json", "origin": os.environ["URL"]}


def call(name, **arguments):
    connection = http.client.HTTPConnection("127.0.0.1", int(os.environ["PORT"]), timeout=60)
    once = {"idempotency-key": str(uuid.uuid4())}
    connection.request("POST", f"/_calls/{name}", json.dumps(arguments), headers | once)
    reply = connection.getresponse()
    body = reply.read()
    connection.close()
    assert reply.status < 300, (name, reply.status, body)
    if cookies := reply.headers.get_all("set-cookie"):
        headers["cookie"] = "; ".join(cookie.split(";")[0] for cookie in cookies)
    return json.loads(body or "null")


def timed(name, **arguments):
    start = time.monotonic()
    result = call(name, **arguments)
    print(f"{name}: {(time.monotonic() - start) * 1000:.0f} ms")
    return result


def sign_in():
    for _ in range(300):
        try:
            return call("account/sign_in", **ADMIN)
        except ConnectionRefusedError:
            time.sleep(0.1)
    raise TimeoutError("the server didn't start")


def enter_families():
    draw = random.Random(1)
    for n in range(FAMILIES):
        grades = draw.choices(GRADES, k=draw.randint(1, 4))
        call("families/add", entered={
            "name": f"Family {n}", "accepts_partial": n % 4 == 0,
            "children": [{"id": i, "name": f"Child {i}", "grade": g} for i, g in enumerate(grades)],
            "parent": "A parent", "email": f"family{n}@example.org", "phone": "", "notes": "",
        })


def offer_everything(places, days):
    wanted = [{"grade": grade, "places": places} for grade in GRADES]
    timed("places/set", change={"was": call("places/list"), "now": wanted})
    timed("openings/list")
    proposals = [
        {"number": line["family"]["number"], "revision": line["family"]["revision"],
         "children": [child["id"] for child in line["proposed"]]}
        for line in timed("waiting_list/lines") if line["proposed"]
    ]
    timed("offers/make", seen=proposals, reply_by=due_in(days))


def due_in(days):
    return str(TODAY + timedelta(days=days))


def deadlines():
    return {family["number"]: family["reply_by"] for family in call("answers/awaited")}


def correct_and_withdraw_a_child():
    family = next(
        it for it in call("answers/awaited")
        if it["accepts_partial"] and it["children"][0]["status"] == "offered"
    )
    number, revision = family["number"], family["revision"]
    was = timed("families/one", number=number)["details"]
    renamed = [child | {"name": f"Pupil {child['id']}"} for child in was["children"]]
    timed("corrections/save", number=number, change={"was": was, "now": was | {"children": renamed}})
    call("answers/record", seen={"number": number, "revision": revision + 1}, answer="accepted")
    timed("leaving/withdraw_child", seen={"number": number, "revision": revision + 2}, child_id=0)
    assert sum(totals["free"] for totals in call("waiting_list/by_grade")) == 1


def move_a_child_there_and_back():
    # No family is ahead of the first, so it may have the one free place.
    family = call("families/one", number=1)["family"]
    child, totals = family["children"][0], call("waiting_list/by_grade")
    free = next(it["grade"] for it in totals if it["free"])
    for step, (grade, freed) in enumerate([(free, child["grade"]), (child["grade"], free)]):
        seen = {"number": 1, "revision": family["revision"] + step}
        timed("moves/move_child", seen=seen, child_id=child["id"], grade=grade)
        assert [it["grade"] for it in call("waiting_list/by_grade") if it["free"]] == [freed]
    assert call("waiting_list/by_grade") == totals


def reserve_what_opens():
    families = [line["family"] for line in call("waiting_list/lines")]
    together = [
        it["number"] for it in families
        if not it["accepts_partial"] and len(it["children"]) > 1 and it["children"][0]["status"] == "waiting"
    ][:RESERVATIONS]
    wanted = [{"grade": grade, "places": PLACES + 5 * (i % 2)} for i, grade in enumerate(GRADES)]
    call("places/set", change={"was": call("places/list"), "now": wanted})
    for number in together:
        send = timed if number == together[-1] else call
        seen = send("reservations/effect", number=number)
        send("reservations/start", seen=seen, last_day=due_in(30))

    running = timed("reservations/running")
    assert [line["family"]["number"] for line in running] == together
    totals = timed("waiting_list/by_grade")
    reserved = sum(len(line["reservation"]["children"]) for line in running)
    assert sum(it["reserved"] for it in totals) == reserved > 0
    assert all(it["proposed"] + it["reserved"] <= it["free"] for it in totals), totals
    timed("waiting_list/lines")
    timed("openings/list")
    number, revision = together[0], running[0]["family"]["revision"]
    timed("reservations/move_last_day", seen={"number": number, "revision": revision}, last_day=due_in(9))
    timed("reservations/end", seen={"number": number, "revision": revision + 1})


with tempfile.TemporaryDirectory() as folder:
    settings = {"ADMIN_EMAIL": ADMIN["email"], "ADMIN_PASSWORD": ADMIN["password"]}
    server = subprocess.Popen(
        [os.environ["PROGRAM"]], cwd=folder, env=os.environ | settings, stderr=subprocess.DEVNULL
    )
    try:
        sign_in()
        enter_families()
        offer_everything(PLACES // 2, days=30)
        promised = deadlines()
        offer_everything(PLACES, days=7)
        for number, day in deadlines().items():
            assert day == due_in(30 if number in promised else 7), (number, day)
        offered = [totals["offered"] for totals in timed("waiting_list/by_grade")]
        assert offered == [PLACES] * len(GRADES), offered
        correct_and_withdraw_a_child()
        move_a_child_there_and_back()
        reserve_what_opens()
    finally:
        server.terminate()
        server.wait()
