#!/usr/bin/env python3
"""Checks that the picture comes back when the browser restarts its graphics.

A page test can't do that to a 2D canvas, so this drives Chromium over DevTools, on the built site.
"""
import contextlib
import functools
import http.server
import json
import os
import select
import shutil
import subprocess
import tempfile
import threading
import time
from pathlib import Path

# The canvases have to be drawn by a GPU to be lost with it. This one is emulated.
FLAGS = """--headless --no-sandbox --remote-debugging-pipe --force-prefers-reduced-motion
    --window-size=900,700 --ignore-gpu-blocklist --enable-gpu --use-angle=swiftshader
    --enable-unsafe-swiftshader --enable-gpu-rasterization --disable-gpu-process-crash-limit
    --disable-background-networking""".split()

DRIFTMERE = "cllslksljslislhslgslfsmfflesmesmdtldz"
SLEETHOLLOW = "7-cllslksljslislhflgslfslesldslctmbskgtkcskismhsjjfjhsjitlbsmffnfsngfkefmdfkktmcfne"

# This runs before the page's own script.
PROBE = """
const lost = new Set(), all = new Set()
let restorations = 0
const getContext = HTMLCanvasElement.prototype.getContext
HTMLCanvasElement.prototype.getContext = function (...options) {
  if (!all.has(this)) {
    all.add(this)
    this.addEventListener("contextlost", () => lost.add(this))
    this.addEventListener("contextrestored", () => { lost.delete(this); restorations += 1 })
  }
  return getContext.apply(this, options)
}

// A copy is read, since a canvas that's read itself may be taken off the GPU.
function pixelsOf(image) {
  const pen = new OffscreenCanvas(image.width, image.height)
    .getContext("2d", { willReadFrequently: true })
  pen.drawImage(image, 0, 0)
  return pen.getImageData(0, 0, image.width, image.height).data
}

const shown = () => [...document.querySelectorAll("canvas")].map(pixelsOf)
const frames = async () => { for (let i = 0; i < 3; i++) await new Promise(requestAnimationFrame) }
const isSame = (these, those) => these.length == those.length && these.every((pixels, i) =>
  pixels.length == those[i].length && pixels.every((byte, at) => byte == those[i][at]))
"""


class Page:
    def __init__(self, commands, replies, address):
        self.commands, self.replies, self.address = commands, replies, address
        self.unread, self.last_id, self.session = b"", 0, None
        target = self.ask("Target.createTarget", url="about:blank")["targetId"]
        self.session = self.ask("Target.attachToTarget", targetId=target, flatten=True)["sessionId"]
        self.ask("Page.enable")
        self.ask("Page.addScriptToEvaluateOnNewDocument", source=PROBE)

    def ask(self, method, **params):
        self.last_id += 1
        command = {"id": self.last_id, "method": method, "params": params}
        if self.session and not method.startswith("Browser."):
            command["sessionId"] = self.session
        self.commands.write(json.dumps(command).encode() + b"\0")
        self.commands.flush()
        while True:
            while b"\0" not in self.unread:
                assert select.select([self.replies], [], [], 60)[0], f"{method} got no answer"
                more = os.read(self.replies.fileno(), 1 << 20)
                assert more, "Chromium has gone"
                self.unread += more
            text, self.unread = self.unread.split(b"\0", 1)
            reply = json.loads(text)
            if reply.get("id") == self.last_id:
                assert "error" not in reply, reply
                return reply["result"]

    def run(self, script):
        answer = self.ask("Runtime.evaluate", expression=script, awaitPromise=True, returnByValue=True)
        assert "exceptionDetails" not in answer, answer
        return answer["result"].get("value")

    def wait_for(self, script):
        deadline = time.monotonic() + 30
        while not self.run(script):
            assert time.monotonic() < deadline, f"never true: {script}"
            time.sleep(0.05)

    def visit(self, path):
        self.run("window.isOld = true")
        self.ask("Page.navigate", url=self.address + path)
        self.wait_for("!window.isOld && !!document.querySelector('#bubble')")
        self.run("frames()")

    def click(self, label):
        self.run(f"""[...document.querySelectorAll("button")]
            .find(button => (button.ariaLabel ?? button.innerText).trim() == "{label}").click(), frames()""")

    def remember_picture(self):
        self.run("void (window.before = shown())")

    # The page is given frames, and not seconds, so that a slow machine doesn't fail it.
    def has_same_picture(self):
        return self.run("frames().then(() => isSame(shown(), before))")

    def restart_graphics(self):
        self.run("restorations = 0")
        self.ask("Browser.crashGpuProcess")
        self.wait_for("restorations > 0 && lost.size == 0")


class QuietHandler(http.server.SimpleHTTPRequestHandler):
    def log_message(self, *_):
        pass


@contextlib.contextmanager
def open_page(chromium):
    handler = functools.partial(QuietHandler, directory=os.environ["SITE"])
    server = http.server.ThreadingHTTPServer(("127.0.0.1", 0), handler)
    threading.Thread(target=server.serve_forever, daemon=True).start()
    with tempfile.TemporaryDirectory(ignore_cleanup_errors=True) as profile:
        # DevTools reads descriptor 3 and writes descriptor 4.
        browser = subprocess.Popen(
            ["sh", "-c", 'exec "$@" 3<&0 4>&1 </dev/null >/dev/null 2>&1', "sh", chromium, *FLAGS,
             f"--user-data-dir={profile}"],
            stdin=subprocess.PIPE, stdout=subprocess.PIPE)
        try:
            yield Page(browser.stdin, browser.stdout, f"http://127.0.0.1:{server.server_port}")
        finally:
            browser.terminate()
            browser.wait()


def start_driftmere(page):
    pieces = {"c": "crystal", "s": "street", "t": "spire", "f": "fern"}
    moves = [
        {"piece": pieces[piece], "cell": {"q": ord(q) - ord("l"), "r": ord(r) - ord("l")}}
        for piece, q, r in zip(*[iter(DRIFTMERE)] * 3)
    ]
    page.visit("/")
    page.run(f"localStorage['frost-town'] = JSON.stringify({json.dumps({'building': {'seed': 7, 'moves': moves}})})")
    page.visit("/")


def press(page, *keys):
    for key in keys:
        page.ask("Input.dispatchKeyEvent", type="keyDown", key=key)
        page.ask("Input.dispatchKeyEvent", type="keyUp", key=key)
    page.run("frames()")


def a_town_in_progress_comes_back(page):
    def place_a_street():
        press(page, "ArrowUp", "ArrowUp", "ArrowUp", "ArrowUp", "ArrowRight", "Enter")
        assert page.run("document.querySelector('.count').innerText") == "186 sprites"

    start_driftmere(page)
    place_a_street()
    with_street = page.run("shown().map(pixels => pixels.reduce((sum, byte) => sum + byte))")
    start_driftmere(page)
    page.remember_picture()
    page.restart_graphics()
    assert page.has_same_picture(), "the town didn't come back"
    place_a_street()
    assert page.run("shown().map(pixels => pixels.reduce((sum, byte) => sum + byte))") == with_street


def a_finished_town_comes_back_and_saves_whole(page):
    def save_picture():
        page.run("window.picture = null")
        page.click("Save a picture")
        page.wait_for("!!window.picture")
        return page.run("""picture.arrayBuffer().then(bytes => crypto.subtle.digest("SHA-256", bytes))
            .then(digest => new Uint8Array(digest).join())""")

    page.visit(f"/?town={SLEETHOLLOW}")
    page.ask("Browser.setDownloadBehavior", behavior="deny")
    page.run("""const addressOf = URL.createObjectURL
        URL.createObjectURL = file => addressOf(window.picture = file)""")
    saved = save_picture()
    page.remember_picture()
    page.restart_graphics()
    assert page.has_same_picture(), "the finished town didn't come back"
    assert save_picture() == saved, "the saved picture isn't whole"


CHECKS = [a_town_in_progress_comes_back, a_finished_town_comes_back_and_saves_whole]


def main():
    names = [os.environ.get("CHROME"), os.environ.get("CHROME_PATH"), "chromium", "google-chrome"]
    chromium = next((name for name in names if name and shutil.which(name)), None)
    if chromium is None:
        Path(os.environ["SKIP_FILE"]).write_text("There's no Chromium.")
        return
    with open_page(chromium) as page:
        for check in CHECKS:
            check(page)


main()
