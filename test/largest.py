#!/usr/bin/env python3
"""Scores the largest competition through the built server, kills it, and reads the result back.

That's 60 athletes at 40 heights. Everyone needs all three tries at each, but for the last to jump,
who clears the final height at once. It's dated before 1,000 finished competitions, and still has to
be on the first screen. Then 59 of them tie, and have a jump-off of 10 rounds. Its results
sheet is read after the 40 heights, and again after the jump-off.
"""
import csv
import http.client
import io
import json
import os
import subprocess
import time

PORT = int(os.environ["PORT"])
SETTINGS = {"ADMIN_EMAIL": "admin@example.com", "ADMIN_PASSWORD": "a-long-password"}
HEIGHTS = range(150, 190)


class Client:
    def __init__(self):
        self.connection = http.client.HTTPConnection("127.0.0.1", PORT, timeout=60)
        self.headers = {"content-type": "application/json", "origin": os.environ["URL"]}

    def call(self, export, **arguments):
        self.connection.request("POST", f"/_calls/{export}", json.dumps(arguments), self.headers)
        reply = self.connection.getresponse()
        body = reply.read()
        assert reply.status < 300, (export, reply.status, body)
        if cookie := reply.getheader("set-cookie"):
            self.headers["cookie"] = cookie.split(";")[0]
        return json.loads(body) if body else None


def start_server():
    server = subprocess.Popen(
        [os.environ["PROGRAM"]], env=os.environ | SETTINGS, stderr=subprocess.DEVNULL
    )
    for _ in range(300):
        try:
            Client().call("competitions/list")
            return server
        except ConnectionError:
            time.sleep(0.1)
    server.kill()
    raise SystemExit("the server didn't start")


def create(official, title, date):
    details = {
        "title": title,
        "venue": "",
        "date": date,
        "heights": " ".join(map(str, HEIGHTS)),
        "takes_entries": False,
    }
    return official.call("competitions/create", details=details)


def score(official):
    id = create(official, "Everyone", "2027-03-01")
    athletes = [
        official.call("start_list/add", id=id, entrant={"name": f"Athlete {number}", "club": ""})
        for number in range(1, 61)
    ]
    for height in HEIGHTS:
        official.call("scoring/raise", id=id, corrections=0, height=height)
        for athlete in athletes:
            is_winner = athlete == athletes[-1] and height == HEIGHTS[-1]
            marks = ["cleared"] if is_winner else ["missed", "missed", "cleared"]
            for number, mark in enumerate(marks, 1):
                turn = {"athlete_id": athlete, "height": height, "number": number}
                official.call("scoring/record", id=id, seen=turn, mark=mark)
    return id


def sheet(client, id):
    began = time.monotonic()
    text = client.call("sheet/download", id=id)
    print(f"the sheet took {time.monotonic() - began:.3f} s")
    return list(csv.reader(io.StringIO(text.removeprefix("\ufeff"), newline="")))


def end_and_reopen(official, id):
    official.call("scoring/end", id=id, corrections=0)
    rows = sheet(official, id)
    assert [len(row) for row in rows] == [47] * 61
    assert rows[1] == ["1", "Athlete 60", "", "", "1.89"] + ["XXO"] * 39 + ["O", "0", "78"]

    [end] = official.call("history/get", id=id, limit=1)["latest_first"]
    official.call("scoring/remove", id=id, entry_id=end["id"])
    official.call("scoring/raise", id=id, corrections=1, height=200)


def mark_calls(official, id, mark_for):
    """Records a try for everyone who is called."""
    for call in official.call("board/get", id=id)["calls"]:
        official.call("scoring/record", id=id, seen=call["turn"], mark=mark_for(call["name"]))


def jump_off(official, id):
    mark_calls(official, id, lambda name: "missed" if name == "Athlete 60" else "cleared")
    for _ in range(2):
        mark_calls(official, id, lambda _: "missed")
    official.call("scoring/raise", id=id, corrections=1, height=205)
    for _ in range(3):
        mark_calls(official, id, lambda _: "missed")
    official.call("scoring/start_jump_off", id=id, corrections=1)
    for _ in range(9):
        mark_calls(official, id, lambda _: "cleared")

    began = time.monotonic()
    assert len(official.call("board/get", id=id)["calls"]) == 59
    print(f"the jump-off's board took {time.monotonic() - began:.3f} s")
    mark_calls(official, id, lambda name: "cleared" if name == "Athlete 7" else "missed")


def sign_in():
    official = Client()
    official.call(
        "account/sign_in", email=SETTINGS["ADMIN_EMAIL"], password=SETTINGS["ADMIN_PASSWORD"]
    )
    return official


def add_results(official):
    """Returns the ids of 1,000 finished competitions, in the order that they should be listed."""
    created = []
    for number in range(1000):
        date = f"2027-04-{number % 30 + 1:02}"
        id = create(official, f"Open {number}", date)
        official.call("start_list/add", id=id, entrant={"name": "Ann", "club": ""})
        official.call("scoring/raise", id=id, corrections=0, height=150)
        official.call("scoring/end", id=id, corrections=0)
        created.append((date, number, id))
    return [id for _, _, id in sorted(created, reverse=True)]


def ids_in(group):
    return [overview["id"] for overview in group["competitions"]]


server = start_server()
try:
    official = sign_in()
    id = score(official)
    end_and_reopen(official, id)
    finished = add_results(official)
    server.kill()
    server.wait()
    server = start_server()

    began = time.monotonic()
    board = Client().call("board/get", id=id)
    print(f"the board took {time.monotonic() - began:.3f} s")
    assert [line["place"] for line in board["lines"]] == [1] + [2] * 59
    assert board["lines"][0]["name"] == "Athlete 60"
    assert board["lines"][1]["misses_up_to_best"] == 80
    assert len(board["calls"]) == 60

    began = time.monotonic()
    live, results = Client().call("competitions/list")
    print(f"the first screen took {time.monotonic() - began:.3f} s")
    assert live["stage"] == "live" and ids_in(live) == [id]
    pages = [ids_in(results)]
    while results.get("next"):
        [results] = Client().call("competitions/list", only="finished", after=results["next"])
        pages.append(ids_in(results))
    assert [len(page) for page in pages] == [30] * 33 + [10]
    assert sum(pages, []) == finished

    jump_off(sign_in(), id)
    lines = Client().call("board/get", id=id)["lines"]
    assert [line["place"] for line in lines] == [1] + [2] * 58 + [60]
    assert [line["result"] for line in lines] == [223] + [221] * 58 + [189]
    assert lines[0]["name"] == "Athlete 7" and lines[0]["best"] == 200
    rows = sheet(Client(), id)
    assert [len(row) for row in rows] == [59] * 61 and rows[0][-1] == "Round 10 at 2.23"
finally:
    server.kill()
    server.wait()
