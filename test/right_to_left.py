#!/usr/bin/env python3
"""Measures where Chromium draws each letter of a spectator's screen, on a phone and a wide screen.

A right-to-left name can change the order that's drawn and not the text, so no scene can see it.
It's skipped if there's no Chromium.
"""
import csv
import io
import json
import os
import shutil
import subprocess
import tempfile
import time
import urllib.error
import urllib.request

URL = os.environ["URL"]
SETTINGS = {"ADMIN_EMAIL": "admin@example.com", "ADMIN_PASSWORD": "a-long-password"}
CHROMIUM = os.environ.get("CHROME_PATH") or shutil.which("chromium")
opener = urllib.request.build_opener(
    urllib.request.ProxyHandler({}), urllib.request.HTTPCookieProcessor()
)

# Gives an element's letters as they're drawn: line by line, and from left to right in each.
DRAWN = """selector => {
  const walker = document.createTreeWalker(document.querySelector(selector), NodeFilter.SHOW_TEXT)
  const range = document.createRange(), lines = []
  for (let node; (node = walker.nextNode()); ) {
    for (let i = 0; i < node.length; i++) {
      range.setStart(node, i)
      range.setEnd(node, i + 1)
      const box = range.getBoundingClientRect()
      if (box.width == 0 || /[\\s\\p{Cf}]/u.test(node.data[i])) continue
      const middle = box.top + box.height / 2
      let line = lines.find(it => Math.abs(it.middle - middle) < box.height / 2)
      if (!line) lines.push((line = { middle, letters: [] }))
      line.letters.push([box.left, node.data[i]])
    }
  }
  return lines.flatMap(it => it.letters.sort((a, b) => a[0] - b[0])).map(it => it[1]).join("")
}"""


def call(export, **arguments):
    headers = {"content-type": "application/json", "origin": URL}
    request = urllib.request.Request(
        f"{URL}/_calls/{export}", json.dumps(arguments).encode(), headers
    )
    body = opener.open(request, timeout=60).read()
    return json.loads(body) if body else None


def wait_for(condition, what):
    for _ in range(600):
        if condition():
            return
        time.sleep(0.1)
    raise SystemExit(f"{what} didn't come")


def is_serving():
    try:
        return call("competitions/list") is not None
    except urllib.error.URLError:
        return False


class Browser:
    """Speaks the DevTools protocol to one tab, over Chromium's file descriptors 3 and 4."""

    def __init__(self, profile):
        self.process = subprocess.Popen(
            ["sh", "-c", 'exec "$@" 3<&0 4>&1 </dev/null >/dev/null 2>&1', "sh", CHROMIUM]
            + ["--headless", "--no-sandbox", "--remote-debugging-pipe", f"--user-data-dir={profile}"],
            stdin=subprocess.PIPE,
            stdout=subprocess.PIPE,
        )
        self.session = {}
        self.sent = 0
        tab = self.send("Target.createTarget", url="about:blank")
        self.session = self.send("Target.attachToTarget", flatten=True, **tab)

    def send(self, method, **params):
        self.sent += 1
        message = {"id": self.sent, "method": method, "params": params} | self.session
        self.process.stdin.write(json.dumps(message).encode() + b"\0")
        self.process.stdin.flush()
        received = b""
        while byte := self.process.stdout.read(1):
            if byte != b"\0":
                received += byte
                continue
            reply, received = json.loads(received), b""
            if reply.get("id") == self.sent:
                return reply.get("result", {})
        raise SystemExit("Chromium stopped")

    def evaluate(self, expression):
        reply = self.send("Runtime.evaluate", expression=expression, returnByValue=True)
        return reply.get("result", {}).get("value")

    def drawn(self, path, selector, width):
        self.send(
            "Emulation.setDeviceMetricsOverride",
            width=width, height=800, deviceScaleFactor=1, mobile=False,
        )
        self.evaluate("document.body.replaceChildren()")
        self.send("Page.navigate", url=URL + path)
        measuring = f"({DRAWN})({json.dumps(selector)})"
        wait_for(lambda: self.evaluate(measuring), selector)
        return self.evaluate(measuring)

    def close(self):
        self.process.terminate()
        self.process.wait()


def expect_drawn(browser, path, selector, sentence, name):
    """The name reads from the right. A line may end between its words, which are then in order."""
    wanted = [name[::-1], "".join(word[::-1] for word in name.split())]
    for width in (390, 1280):
        drawn = browser.drawn(path, selector, width)
        assert drawn in [sentence.format(it).replace(" ", "") for it in wanted], (width, drawn)


def check(browser, name):
    details = {
        "title": "Final", "venue": "", "date": "2027-03-01", "heights": "150", "takes_entries": False
    }
    id = call("competitions/create", details=details)
    for entered in ["Ann", "Bo", "Cy", name]:
        call("start_list/add", id=id, entrant={"name": entered, "club": ""})
    call("scoring/raise", id=id, corrections=0, height=150)

    def mark(entered, *marks):
        for mark in marks:
            [turn] = [it["turn"] for it in call("board/get", id=id)["calls"] if it["name"] == entered]
            call("scoring/record", id=id, seen=turn, mark=mark)

    mark("Ann", "cleared")
    mark("Bo", "cleared")
    mark("Cy", "missed", "missed", "missed")
    mark(name, "missed")
    path = f"/competitions/{id}"
    expect_drawn(browser, path, ".forecast strong", "A clearance would put {} 3rd.", name)
    expect_drawn(browser, path, ".entries p", "{} missed 1.50 on the 1st try", name)

    call("scoring/end", id=id, corrections=0)
    rows = csv.reader(io.StringIO(call("sheet/download", id=id), newline=""))
    assert [row[1] for row in rows] == ["Name", "Ann", "Bo", "Cy", name]


if not CHROMIUM:
    with open(os.environ["SKIP_FILE"], "w") as reason:
        reason.write("There's no Chromium.")
    raise SystemExit

server = subprocess.Popen(
    [os.environ["PROGRAM"]], env=os.environ | SETTINGS, stderr=subprocess.DEVNULL
)
try:
    wait_for(is_serving, "the server")
    call("account/sign_in", email=SETTINGS["ADMIN_EMAIL"], password=SETTINGS["ADMIN_PASSWORD"])
    with tempfile.TemporaryDirectory(ignore_cleanup_errors=True) as profile:
        browser = Browser(profile)
        try:
            for name in ["דנה כהן", "ليلى حداد"]:
                check(browser, name)
        finally:
            browser.close()
finally:
    server.kill()
    server.wait()
