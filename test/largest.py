#!/usr/bin/env python3
"""Scores the largest competition through the built server, kills it, and reads the result back.

That's 60 athletes at 40 heights. Everyone needs all three tries at each, but for the last to jump,
who clears the final height at once.
"""
import http.client
import json
import os
import subprocess
import time

PORT = int(os.environ["PORT"])
SETTINGS = {"ADMIN_EMAIL": "admin@example.com", "ADMIN_PASSWORD": "a-long-password"}
HEIGHTS = range(150, 190)


class Client:
    def __init__(self):
        self.connection = http.client.HTTPConnection("127.0.0.1", PORT, timeout=60)
        self.headers = {"content-type": "application/json", "origin": os.environ["URL"]}

    def call(self, export, **arguments):
        self.connection.request("POST", f"/_calls/{export}", json.dumps(arguments), self.headers)
        reply = self.connection.getresponse()
        body = reply.read()
        assert reply.status < 300, (export, reply.status, body)
        if cookie := reply.getheader("set-cookie"):
            self.headers["cookie"] = cookie.split(";")[0]
        return json.loads(body) if body else None


def start_server():
    server = subprocess.Popen(
        [os.environ["PROGRAM"]], env=os.environ | SETTINGS, stderr=subprocess.DEVNULL
    )
    for _ in range(300):
        try:
            Client().call("competitions/list")
            return server
        except ConnectionError:
            time.sleep(0.1)
    server.kill()
    raise SystemExit("the server didn't start")


def score(official):
    details = {
        "title": "Everyone",
        "venue": "",
        "date": "2027-03-01",
        "heights": " ".join(map(str, HEIGHTS)),
        "takes_entries": False,
    }
    id = official.call("competitions/create", details=details)
    athletes = [
        official.call("start_list/add", id=id, entrant={"name": f"Athlete {number}", "club": ""})
        for number in range(1, 61)
    ]
    for height in HEIGHTS:
        official.call("scoring/raise", id=id, corrections=0, height=height)
        for athlete in athletes:
            is_winner = athlete == athletes[-1] and height == HEIGHTS[-1]
            marks = ["cleared"] if is_winner else ["missed", "missed", "cleared"]
            for number, mark in enumerate(marks, 1):
                turn = {"athlete_id": athlete, "height": height, "number": number}
                official.call("scoring/record", id=id, seen=turn, mark=mark)
    official.call("scoring/raise", id=id, corrections=0, height=200)
    return id


server = start_server()
try:
    official = Client()
    official.call(
        "account/sign_in", email=SETTINGS["ADMIN_EMAIL"], password=SETTINGS["ADMIN_PASSWORD"]
    )
    id = score(official)
    server.kill()
    server.wait()
    server = start_server()

    began = time.monotonic()
    board = Client().call("board/get", id=id)
    print(f"the board took {time.monotonic() - began:.3f} s")
    assert [line["place"] for line in board["lines"]] == [1] + [2] * 59
    assert board["lines"][0]["name"] == "Athlete 60"
    assert board["lines"][1]["misses_up_to_best"] == 80
    assert len(board["calls"]) == 60
finally:
    server.kill()
    server.wait()
