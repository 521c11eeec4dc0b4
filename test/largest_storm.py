#!/usr/bin/env python3
"""Fills the largest map on the built server, and checks what a supervisor then gets.

Two adjusters report at the same time, in a checkerboard, so that every fence is compared. Then
every field is voided. In a second storm they take blocks of four, so that every fence has a slope,
and every field gets a second look. In a third, one adjuster has every field, and each is a slip.
"""
import json
import os
import re
import subprocess
import time
import urllib.request
from concurrent.futures import ThreadPoolExecutor

COLUMNS, ROWS = 26, 40
FENCES = (COLUMNS - 1) * ROWS + COLUMNS * (ROWS - 1)
PASSWORD = "a-password"
NOTE = "\N{EAR OF RICE}" * 300  # The longest note, in the widest characters.


class Person:
    def __init__(self):
        self.opener = urllib.request.build_opener(
            urllib.request.ProxyHandler({}), urllib.request.HTTPCookieProcessor()
        )

    def call(self, export, **arguments):
        body = json.dumps(arguments, ensure_ascii=False).encode()
        address = f"{os.environ['URL']}/_calls/{export}"
        request = urllib.request.Request(address, body, {"content-type": "application/json"})
        with self.opener.open(request, timeout=60) as reply:
            return json.load(reply)


def wait_for_log(pattern, count):
    """Returns the latest match, once the server's log has that many."""
    for _ in range(600):
        with open("server.log") as log:
            found = re.findall(pattern, log.read())
        if len(found) >= count:
            return found[-1]
        time.sleep(0.1)
    raise TimeoutError(f"the server never logged {pattern}")


def signed_in(name):
    person = Person()
    person.call("account/sign_in", email=f"{name}@example.com", password=PASSWORD)
    return person


def invited(admin, name, mail_number):
    admin.call("people/invite", name=name, email=f"{name}@example.com", role="adjuster")
    code = wait_for_log(r"/reset#([\w-]+)", mail_number)
    Person().call("reset/set_password", code=code, password=PASSWORD)
    return signed_in(name)


def label(row, column):
    return f"{chr(ord('A') + column)}{row + 1}"


def report_half(adjuster, storm_id, parity, loss, block=1):
    report = {"crop": "wheat", "loss": loss, "note": NOTE}
    squares = [
        label(row, column)
        for row in range(ROWS)
        for column in range(COLUMNS)
        if (row // block + column // block) % 2 == parity
    ]
    for square in squares:
        adjuster.call("reports/add", storm_id=storm_id, square=square, report=report)
    adjuster.call("reports/make_final", storm_id=storm_id, seen=[[it, report] for it in squares])


def open_largest(admin, name):
    details = {"name": name, "date": "2026-07-14", "columns": COLUMNS, "rows": ROWS}
    return admin.call("storms/open", details=details)


def check_marks(admin, ann, bo, cy):
    storm_id = open_largest(admin, "Blocks")
    report_half(ann, storm_id, 0, 40, block=2)
    report_half(bo, storm_id, 1, 55, block=2)
    crew = admin.call("look_lists/inspectors", storm_id=storm_id)
    [cy_id] = [it["id"] for it in crew if it["name"] == "cy"]
    for field in admin.call("maps/of_storm", storm_id=storm_id)["fields"]:
        place = {"storm_id": storm_id, "square": field["square"]}
        estimate = place | {"seen_adjuster": field["adjuster_id"]}
        admin.call("second_looks/pick", **estimate)
        admin.call("second_looks/send", **estimate, seen_inspector=None, inspector_id=cy_id)
        cy.call("second_looks/record", **place, report={"crop": "wheat", "loss": 44, "note": NOTE})

    started = time.monotonic()
    storm = admin.call("maps/of_storm", storm_id=storm_id)
    print(f"the map with second looks took {time.monotonic() - started:.2f} s")
    fences = (COLUMNS // 2 - 1) * ROWS + COLUMNS * (ROWS // 2 - 1)
    assert [(step["slope"], step["left_over"]) for step in storm["steps"]] == [(0, 15)] * fences
    [pair] = storm["review"]["pairs"]
    assert (pair["mark"], pair["left_overs"]) == ("beyond_slope", [15] * fences)
    half = COLUMNS * ROWS // 2
    assert pair["readings"] == {
        "higher": {"look_count": half, "average_over": 11, "is_off": True},
        "lower": {"look_count": half, "average_over": -4, "is_off": False},
    }
    assert admin.call("pairs/across_storms", season=None)["pairs"] == [pair]
    ids = {"one_id": pair["lower"]["id"], "other_id": pair["higher"]["id"]}
    assert admin.call("pairs/detail", **ids, season=None)["summary"] == pair


def check_slips(admin, ann):
    storm_id = open_largest(admin, "Slips")
    places = [(row, column) for row in range(ROWS) for column in range(COLUMNS)]
    drafts, expected = [], []
    for row, column in places:
        is_high = (row + column) % 2 == 1
        square, report = label(row, column), {"crop": "wheat", "loss": 40 * is_high, "note": NOTE}
        ann.call("reports/add", storm_id=storm_id, square=square, report=report)
        drafts.append([square, report])
        around = [it for it in places if abs(it[0] - row) + abs(it[1] - column) == 1]
        neighbors = [{"square": label(*it), "loss": 40 - report["loss"]} for it in around]
        way = "above" if is_high else "below"
        expected.append({"square": square, "way": way, "neighbors": neighbors})

    started = time.monotonic()
    storm = ann.call("maps/of_storm", storm_id=storm_id)
    print(f"the map of slips took {time.monotonic() - started:.3f} s")
    assert storm["slips"] == expected
    assert admin.call("maps/of_storm", storm_id=storm_id)["slips"] == []
    ann.call("reports/make_final", storm_id=storm_id, seen=drafts)
    storm = ann.call("maps/of_storm", storm_id=storm_id)
    assert storm["slips"] == []
    assert [[it["square"], it["report"]] for it in storm["fields"]] == drafts


def check():
    wait_for_log("listening on", 1)
    admin = signed_in("admin")
    ann, bo = invited(admin, "ann", 1), invited(admin, "bo", 2)
    storm_id = open_largest(admin, "Largest")
    with ThreadPoolExecutor() as pool:
        list(pool.map(report_half, [ann, bo], [storm_id] * 2, [0, 1], [40, 55]))

    started = time.monotonic()
    storm = admin.call("maps/of_storm", storm_id=storm_id)
    print(f"the map took {time.monotonic() - started:.2f} s")
    assert len(storm["fields"]) == COLUMNS * ROWS
    assert [step["points"] for step in storm["steps"]] == [15] * FENCES
    [pair] = admin.call("pairs/across_storms", season=None)["pairs"]
    assert (pair["higher"]["name"], pair["verdict"]) == ("bo", "pattern")
    assert pair["gaps"] == [15] * FENCES
    assert (pair["mark"], pair["left_overs"]) == ("not_checked", [None] * FENCES)

    for field in storm["fields"]:
        place = {"storm_id": storm_id, "square": field["square"]}
        admin.call("voiding/void", **place, seen=field["adjuster_id"], reason=NOTE)
    started = time.monotonic()
    storm = admin.call("maps/of_storm", storm_id=storm_id)
    print(f"the voided map took {time.monotonic() - started:.2f} s")
    assert storm["fields"] == [] and storm["steps"] == []
    assert [it["reason"] for it in storm["voided"]] == [NOTE] * COLUMNS * ROWS
    assert len(ann.call("maps/of_storm", storm_id=storm_id)["voided"]) == COLUMNS * ROWS // 2
    assert admin.call("pairs/across_storms", season=None)["pairs"] == []

    check_marks(admin, ann, bo, invited(admin, "cy", 3))
    check_slips(admin, ann)


settings = {"ADMIN_EMAIL": "admin@example.com", "ADMIN_PASSWORD": PASSWORD, "SMTP": "log"}
with open("server.log", "w") as output:
    server = subprocess.Popen(
        [os.environ["PROGRAM"]], env=os.environ | settings, stdout=output, stderr=output
    )
    try:
        check()
    finally:
        server.terminate()
        server.wait()
