#!/usr/bin/env python3
"""Checks that the built page's letters and numbers can be read in forced colors.

Stet's page tests can't force colors, so this drives Chromium itself. It takes one picture with the
text and one without, and compares the pixels that differ.
"""
import functools
import http.server
import json
import os
import shutil
import subprocess
import sys
import tempfile
import threading
import time
from pathlib import Path

LEAST_CONTRAST = 4.5


def cut(names):
    return [f"Corner {letter}" for letter in names.replace(" ", "")]


# Each has a puzzle's code, what to click there, and the part of the page to measure. Between them
# they have every depth of the sea, and every kind of bead, corner, diamond and button.
SCENES = [
    ("ember-4", [], "body"),
    ("dragon-1", ["Hint"], "body"),
    ("mint-1", cut("AC") + ["Corner D"], "body"),
    ("empress-2", cut("AC AD AE AF AG AH AI BJ"), "body"),
    ("empress-2", ["AI,", "Try", "2", "Rule out"], "body"),
    ("empress-2", ["AI,", "Try", "2", "Rule out", "Try", "AC,", "9", *cut("DF"), "AI,"], "body"),
    ("apricot-1", cut("CF DF"), "body"),
    ("apricot-1", cut("BD BE BF") + ["Let it ripple", "Corner A"], "body"),
    ("apricot-1", ["BD,", "2", "damage the save", "BD,", "2"], ".unsaved"),
    ("apricot-1", ["How to play"], "dialog"),
    ("apricot-1", ["Field guide"], "dialog"),
    ("squid-4", [], ".toast"),
]


class Tab:
    """A Chromium with one tab, which is driven over a pipe."""

    def __init__(self, program, profile):
        flags = ["--headless", "--remote-debugging-pipe", f"--user-data-dir={profile}"]
        if os.geteuid() == 0:
            flags.append("--no-sandbox")  # Chromium won't start as root without this.

        # It reads from descriptor 3, and writes to 4.
        command = ["sh", "-c", 'exec "$@" 3<&0 4>&1 >/dev/null 2>&1', "sh", program, *flags]
        self.process = subprocess.Popen(command, stdin=subprocess.PIPE, stdout=subprocess.PIPE)
        self.unread, self.session = b"", {}
        target = self.call("Target.createTarget", url="about:blank")
        self.session = self.call("Target.attachToTarget", **target, flatten=True)

    def call(self, method, **params):
        request = {"id": 1, "method": method, "params": params, **self.session}
        self.process.stdin.write(json.dumps(request).encode() + b"\0")
        self.process.stdin.flush()
        while True:
            while b"\0" not in self.unread:
                self.unread += self.process.stdout.read1() or sys.exit("Chromium has gone")
            message, self.unread = self.unread.split(b"\0", 1)
            reply = json.loads(message)
            if "id" in reply:
                return reply["result"] if "result" in reply else sys.exit(f"{method}: {reply}")

    def run(self, code):
        reply = self.call("Runtime.evaluate", expression=code, returnByValue=True, awaitPromise=True)
        if "exceptionDetails" in reply:
            sys.exit(f"{code[:80]}: {reply['exceptionDetails']}")
        return reply["result"].get("value")

    def open(self, address):
        self.run("window.isOld = true")
        self.call("Page.navigate", url=address)
        deadline = time.monotonic() + 60
        while not self.run("!window.isOld && document.querySelector('.knob') !== null"):
            if time.monotonic() > deadline:
                sys.exit(f"{address} didn't open")
            time.sleep(0.05)

    def picture(self):
        self.run("settle()")
        return self.call("Page.captureScreenshot", optimizeForSpeed=True)["data"]

    def close(self):
        self.session = {}
        self.call("Browser.close")
        self.process.wait()


class QuietHandler(http.server.SimpleHTTPRequestHandler):
    def log_message(self, *_):
        pass


def measure(tab, site, scene):
    """Gives each text in a scene, and its contrast with what's behind it."""
    code, clicks, part = scene
    height = 1400 if part == "dialog" else 768  # A dialog would otherwise scroll.
    size = {"width": 1366, "height": height, "deviceScaleFactor": 2, "mobile": False}
    tab.call("Emulation.setDeviceMetricsOverride", **size)
    tab.open(f"{site}/?slug={code}")
    tab.run((Path(__file__).parent / "page" / "contrast.js").read_text())
    for name in clicks:
        if name == "damage the save":
            tab.run("localStorage.logbook = 'spoiled'")
        else:
            tab.run(f"click({json.dumps(name)})")

    shown = tab.picture()
    tab.run(f"hideTexts({json.dumps(part)})")
    texts = tab.run(f"contrasts('{shown}', '{tab.picture()}')")
    tab.run("localStorage.clear()")
    return texts or sys.exit(f"{part} has no text in {code}")


def main():
    names = [os.environ.get("CHROME"), os.environ.get("CHROME_PATH"), "chromium", "google-chrome"]
    program = next((name for name in names if name and shutil.which(name)), None)
    if program is None:
        Path(os.environ["SKIP_FILE"]).write_text("It needs Chromium.")
        return

    handler = functools.partial(QuietHandler, directory=os.environ["SITE"])
    server = http.server.ThreadingHTTPServer(("127.0.0.1", 0), handler)
    threading.Thread(target=server.serve_forever, daemon=True).start()
    site = f"http://127.0.0.1:{server.server_port}"

    faults = []
    with tempfile.TemporaryDirectory(ignore_cleanup_errors=True) as profile:
        tab = Tab(program, profile)
        for scheme in ["light", "dark"]:
            media = {
                "forced-colors": "active",
                "prefers-color-scheme": scheme,
                "prefers-reduced-motion": "reduce",
            }
            features = [{"name": name, "value": value} for name, value in media.items()]
            tab.call("Emulation.setEmulatedMedia", features=features)
            for scene in SCENES:
                for text, contrast in measure(tab, site, scene):
                    if contrast < LEAST_CONTRAST:
                        faults.append(f"{scheme}, {scene[0]}: {text} has {contrast:.1f} to 1")
        tab.close()

    if faults:
        sys.exit("\n".join(faults))


main()
