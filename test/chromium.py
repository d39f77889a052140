"""What the scripts share: the built site, served on the loopback address and open in Chromium."""
import contextlib
import fcntl
import functools
import http.server
import itertools
import json
import os
import shutil
import signal
import subprocess
import sys
import tempfile
import threading
import time


class Tab:
    """A tab of a headless Chromium, which takes commands on descriptor 3 and answers on 4."""

    def __init__(self, chromium, profile, address):
        self.address = address
        (commands, self.commands), (replies, replying) = os.pipe(), os.pipe()
        ends = [fcntl.fcntl(end, fcntl.F_DUPFD, 10) for end in (commands, replying)]
        flags = ["--headless", "--remote-debugging-pipe", f"--user-data-dir={profile}"]
        if os.geteuid() == 0 or os.environ.get("STET_NO_BROWSER_SANDBOX"):
            flags.append("--no-sandbox")  # Chromium won't start as root without it.
        self.process = subprocess.Popen(
            [chromium, *flags],
            preexec_fn=lambda: (os.dup2(ends[0], 3), os.dup2(ends[1], 4)),
            close_fds=False,
            stderr=subprocess.DEVNULL,
        )
        for end in [commands, replying, *ends]:
            os.close(end)
        self.replies, self.ids, self.session = open(replies, "rb"), itertools.count(1), {}
        target = self.call("Target.createTarget", url="about:blank")
        self.session = self.call("Target.attachToTarget", flatten=True, **target)

    def call(self, method, **params):
        command = {"id": next(self.ids), "method": method, "params": params, **self.session}
        os.write(self.commands, json.dumps(command).encode() + b"\0")
        while True:
            reply = json.loads(b"".join(iter(self.next_byte, b"\0")))
            if reply.get("id") == command["id"]:
                return reply.get("result", {})

    def next_byte(self):
        return self.replies.read(1) or sys.exit("Chromium has gone.")

    def run(self, script):
        reply = self.call("Runtime.evaluate", expression=script, awaitPromise=True, returnByValue=True)
        return reply.get("result", {}).get("value")

    def visit(self, plan=None):
        """Loads the site. A plan can be given once it has been loaded before."""
        if plan:
            self.run(f"localStorage.setItem('plan', {json.dumps(json.dumps(plan))})")
        self.run("window.isOld = true")
        self.call("Page.navigate", url=self.address)
        while not self.run("!window.isOld && document.readyState == 'complete'"):
            time.sleep(0.05)

    def enter(self, label, text):
        self.run(f"""(async field => {{
          field.value = {json.dumps(text)};
          for (const name of ['input', 'change']) field.dispatchEvent(new Event(name, {{ bubbles: true }}));
          await new Promise(done => setTimeout(done));
        }})(document.querySelector('input[aria-label="{label}"]'))""")

    def sample_plan(self):
        """The sample isn't saved until it's changed, so this changes it and changes it back."""
        for amount in ["7001", "7000"]:
            self.enter("Guaranteed minimum", amount)
        return json.loads(self.run("localStorage.getItem('plan')"))

    def close(self):
        os.close(self.commands)
        self.process.wait()


class QuietFiles(http.server.SimpleHTTPRequestHandler):
    def log_message(self, *_):
        pass


def skip(why):
    with open(os.environ["SKIP_FILE"], "w") as reason:
        reason.write(why)
    sys.exit()


@contextlib.contextmanager
def open_site():
    """Gives a tab that shows the sample, or skips the script if there's no Chromium."""
    names = [os.environ.get("CHROME_PATH"), os.environ.get("CHROME"), "chromium", "google-chrome"]
    chromium = next(filter(None, map(shutil.which, filter(None, names))), None)
    if not chromium:
        skip("There's no Chromium.")

    signal.signal(signal.SIGALRM, lambda *_: sys.exit("The script never ended."))
    signal.alarm(300)
    files = functools.partial(QuietFiles, directory=os.environ["SITE"])
    server = http.server.ThreadingHTTPServer(("127.0.0.1", 0), files)
    threading.Thread(target=server.serve_forever, daemon=True).start()
    with tempfile.TemporaryDirectory(ignore_cleanup_errors=True) as profile:
        tab = Tab(chromium, profile, f"http://127.0.0.1:{server.server_port}/")
        try:
            tab.visit()
            yield tab
        finally:
            tab.close()
