#!/usr/bin/env python3
"""Times the search for room for a deal on the built site, and checks that the page isn't frozen.

A page test has no real worker, so only this shows that the search is off the page's thread.
"""
import fcntl
import functools
import http.server
import itertools
import json
import os
import shutil
import signal
import subprocess
import sys
import tempfile
import threading
import time


def slowest_plan():
    """It has as many tickets, cases, deals, terms, costs and steps as a plan with figures may."""
    costs = [
        {"id": i, "name": f"Cost {i}", "side": ["company", "venue"][i % 2], "amount": 1000.01}
        for i in range(60)
    ]
    steps = [{"above": (i + 1) * 1_000_000, "rate": 10 + i} for i in range(8)]
    clauses = (
        [{"fee": {"name": "Fee", "charge": {"of_remainder": 0.5}}}] * 18
        + [{"guarantee": {"amount": 5_000_000}}]
        + [{"recovery": {"cost": cost["id"]}} for cost in costs]
        + [{"percentage": {"rate": 12, "steps": steps}}]
    )
    terms = [{"id": i, "clause": clause} for i, clause in enumerate(clauses)]
    prices = [{"name": "All shows", "shows": 200, "ticket": 1000}]
    return {
        "stet_version": 2,
        "run": {"seats": 500, "prices": prices, "costs": costs},
        "forecast": {"worst": 0, "likeliest": 50, "best": 100},
        "deals": [{"id": i, "name": f"Deal {i}", "terms": terms} for i in range(6)],
    }


# Enters a red line, and gives the findings, the time to them, and the page's longest pause.
SEARCH = """(async () => {
  const pause = () => new Promise(done => setTimeout(done, 5));
  let field;
  while (!(field = document.querySelector('[aria-label="Most the company can afford to lose"]'))) {
    [...document.querySelectorAll('[role=tab]')].find(tab => tab.textContent == 'Red lines')?.click();
    await pause();
  }
  const start = performance.now();
  let last = start, longest = 0;
  field.value = '9000';
  for (const name of ['input', 'change']) field.dispatchEvent(new Event(name, { bubbles: true }));
  do {
    await pause();
    longest = Math.max(longest, performance.now() - last);
    last = performance.now();
  } while (!document.querySelector('.findings') || document.querySelector('.looking'));
  const findings = [...document.querySelectorAll('.findings p')].map(p => p.textContent);
  return [findings, last - start, longest];
})()"""


class Tab:
    """A tab of a headless Chromium, which takes commands on descriptor 3 and answers on 4."""

    def __init__(self, chromium, profile):
        (commands, self.commands), (replies, replying) = os.pipe(), os.pipe()
        ends = [fcntl.fcntl(end, fcntl.F_DUPFD, 10) for end in (commands, replying)]
        flags = ["--headless", "--remote-debugging-pipe", f"--user-data-dir={profile}"]
        if os.geteuid() == 0 or os.environ.get("STET_NO_BROWSER_SANDBOX"):
            flags.append("--no-sandbox")  # Chromium won't start as root without it.
        self.process = subprocess.Popen(
            [chromium, *flags],
            preexec_fn=lambda: (os.dup2(ends[0], 3), os.dup2(ends[1], 4)),
            close_fds=False,
            stderr=subprocess.DEVNULL,
        )
        for end in [commands, replying, *ends]:
            os.close(end)
        self.replies, self.ids, self.session = open(replies, "rb"), itertools.count(1), {}
        target = self.call("Target.createTarget", url="about:blank")
        self.session = self.call("Target.attachToTarget", flatten=True, **target)

    def call(self, method, **params):
        command = {"id": next(self.ids), "method": method, "params": params, **self.session}
        os.write(self.commands, json.dumps(command).encode() + b"\0")
        while True:
            reply = json.loads(b"".join(iter(self.next_byte, b"\0")))
            if reply.get("id") == command["id"]:
                return reply.get("result", {})

    def next_byte(self):
        return self.replies.read(1) or sys.exit("Chromium has gone.")

    def run(self, script):
        reply = self.call("Runtime.evaluate", expression=script, awaitPromise=True, returnByValue=True)
        return reply.get("result", {}).get("value")

    def visit(self, address):
        self.run("window.isOld = true")
        self.call("Page.navigate", url=address)
        while not self.run("!window.isOld && document.readyState == 'complete'"):
            time.sleep(0.05)

    def close(self):
        os.close(self.commands)
        self.process.wait()


class QuietFiles(http.server.SimpleHTTPRequestHandler):
    def log_message(self, *_):
        pass


def search(tab, name):
    findings, taken, longest = tab.run(SEARCH)
    print(f"{name}: {taken:.0f} ms, and the longest pause was {longest:.0f} ms")
    return findings, taken, longest


def main():
    names = [os.environ.get("CHROME_PATH"), os.environ.get("CHROME"), "chromium", "google-chrome"]
    chromium = next(filter(None, map(shutil.which, filter(None, names))), None)
    if not chromium:
        with open(os.environ["SKIP_FILE"], "w") as reason:
            return reason.write("There's no Chromium.")

    signal.signal(signal.SIGALRM, lambda *_: sys.exit("The search never ended."))
    signal.alarm(300)
    files = functools.partial(QuietFiles, directory=os.environ["SITE"])
    server = http.server.ThreadingHTTPServer(("127.0.0.1", 0), files)
    threading.Thread(target=server.serve_forever, daemon=True).start()
    address = f"http://127.0.0.1:{server.server_port}/"
    with tempfile.TemporaryDirectory(ignore_cleanup_errors=True) as profile:
        tab = Tab(chromium, profile)
        try:
            tab.visit(address)
            findings, _, _ = search(tab, "The sample")
            assert findings == ["£0 to £4,750 suits both sides."], findings

            tab.run(f"localStorage.setItem('plan', {json.dumps(json.dumps(slowest_plan()))})")
            tab.visit(address)
            findings, taken, longest = search(tab, "The slowest plan")
            assert findings[1:] == ["None suits the company.", "£0 to £7,867,450 suits the venue."], findings
            assert longest < taken / 4, "The search froze the page."
        finally:
            tab.close()


main()
