#!/usr/bin/env python3
"""Checks that the picture comes back when the browser restarts its graphics.

A page test can't do that to a 2D canvas, so this drives Chromium over DevTools, on the built site.
"""
import contextlib
import functools
import http.server
import json
import os
import select
import shutil
import subprocess
import tempfile
import threading
import time
from pathlib import Path

FLAGS = """--headless --no-sandbox --remote-debugging-pipe --force-prefers-reduced-motion
    --window-size=640,480 --disable-background-networking""".split()

# The canvases have to be drawn by a GPU to be lost with it. This one is emulated.
WITH_GPU = """--ignore-gpu-blocklist --enable-gpu --use-angle=swiftshader
    --enable-unsafe-swiftshader --enable-gpu-rasterization""".split()

# After a crash, Chromium may draw some canvases without the GPU, which smooths edges differently.
# That moves the mean of 16 by 16 pixels by up to 7. Losing just the sprites moves one by 14.
SMOOTHING = 10

DRIFTMERE = "cllslksljslislhslgslfsmfflesmesmdtldz"
SLEETHOLLOW = "7-cllslksljslislhflgslfslesldslctmbskgtkcskismhsjjfjhsjitlbsmffnfsngfkefmdfkktmcfne"

# This runs before the page's own script.
PROBE = """
const lost = new Set(), all = new Set()
let restorations = 0
const getContext = HTMLCanvasElement.prototype.getContext
HTMLCanvasElement.prototype.getContext = function (...options) {
  if (!all.has(this)) {
    all.add(this)
    this.addEventListener("contextlost", () => lost.add(this))
    this.addEventListener("contextrestored", () => { lost.delete(this); restorations += 1 })
  }
  return getContext.apply(this, options)
}

// The mean red, green and blue of each square of 16 pixels, over black. A copy is read, since a
// canvas that's read itself may be taken off the GPU.
function meansOf(image) {
  const { width, height } = image, across = Math.ceil(width / 16)
  const pen = new OffscreenCanvas(width, height).getContext("2d", { willReadFrequently: true })
  pen.fillRect(0, 0, width, height)
  pen.drawImage(image, 0, 0)
  const bytes = pen.getImageData(0, 0, width, height).data
  const means = Array(3 * across * Math.ceil(height / 16)).fill(0)
  for (let pixel = 0; pixel < width * height; pixel++) {
    const square = (pixel / width >> 4) * across + (pixel % width >> 4)
    for (let color = 0; color < 3; color++) means[3 * square + color] += bytes[4 * pixel + color] / 256
  }
  return means
}

const frames = async () => { for (let i = 0; i < 3; i++) await new Promise(requestAnimationFrame) }
"""


class Page:
    def __init__(self, commands, replies, address):
        self.commands, self.replies, self.address = commands, replies, address
        self.unread, self.last_id, self.session = b"", 0, None
        target = self.ask("Target.createTarget", url="about:blank")["targetId"]
        self.session = self.ask("Target.attachToTarget", targetId=target, flatten=True)["sessionId"]
        self.ask("Page.enable")
        self.ask("Page.addScriptToEvaluateOnNewDocument", source=PROBE)

    def ask(self, method, **params):
        self.last_id += 1
        command = {"id": self.last_id, "method": method, "params": params}
        if self.session and not method.startswith("Browser."):
            command["sessionId"] = self.session
        self.commands.write(json.dumps(command).encode() + b"\0")
        self.commands.flush()
        while True:
            while b"\0" not in self.unread:
                assert select.select([self.replies], [], [], 60)[0], f"{method} got no answer"
                more = os.read(self.replies.fileno(), 1 << 20)
                assert more, "Chromium has gone"
                self.unread += more
            text, self.unread = self.unread.split(b"\0", 1)
            reply = json.loads(text)
            if reply.get("id") == self.last_id:
                assert "error" not in reply, reply
                return reply["result"]

    def run(self, script):
        answer = self.ask("Runtime.evaluate", expression=script, awaitPromise=True, returnByValue=True)
        assert "exceptionDetails" not in answer, answer
        return answer["result"].get("value")

    def wait_for(self, script):
        deadline = time.monotonic() + 30
        while not self.run(script):
            assert time.monotonic() < deadline, f"never true: {script}"
            time.sleep(0.05)

    def visit(self, path):
        self.run("window.isOld = true")
        self.ask("Page.navigate", url=self.address + path)
        self.wait_for("!window.isOld && !!document.querySelector('#bubble')")
        self.run("frames()")

    def click(self, label):
        self.run(f"""[...document.querySelectorAll("button")]
            .find(button => (button.ariaLabel ?? button.innerText).trim() == "{label}").click(), frames()""")

    # The page is given frames, and not seconds, so that a slow machine doesn't fail it.
    def picture(self):
        return self.run("frames().then(() => [...document.querySelectorAll('canvas')].flatMap(meansOf))")

    def restart_graphics(self):
        self.ask("Browser.crashGpuProcess")
        self.wait_for("restorations > 0 && lost.size == 0")


class QuietHandler(http.server.SimpleHTTPRequestHandler):
    def log_message(self, *_):
        pass


@contextlib.contextmanager
def open_page(chromium, flags):
    handler = functools.partial(QuietHandler, directory=os.environ["SITE"])
    server = http.server.ThreadingHTTPServer(("127.0.0.1", 0), handler)
    threading.Thread(target=server.serve_forever, daemon=True).start()
    with tempfile.TemporaryDirectory(ignore_cleanup_errors=True) as profile:
        # DevTools reads descriptor 3 and writes descriptor 4.
        browser = subprocess.Popen(
            ["sh", "-c", 'exec "$@" 3<&0 4>&1 </dev/null >/dev/null 2>&1', "sh", chromium, *FLAGS,
             *flags, f"--user-data-dir={profile}"],
            stdin=subprocess.PIPE, stdout=subprocess.PIPE)
        try:
            yield Page(browser.stdin, browser.stdout, f"http://127.0.0.1:{server.server_port}")
        finally:
            browser.terminate()
            browser.wait()


def start_driftmere(page):
    pieces = {"c": "crystal", "s": "street", "t": "spire", "f": "fern"}
    moves = [
        {"piece": pieces[piece], "cell": {"q": ord(q) - ord("l"), "r": ord(r) - ord("l")}}
        for piece, q, r in zip(*[iter(DRIFTMERE)] * 3)
    ]
    page.visit("/")
    page.run(f"localStorage['frost-town'] = JSON.stringify({json.dumps({'building': {'seed': 7, 'moves': moves}})})")
    page.visit("/")


def press(page, *keys):
    for key in keys:
        page.ask("Input.dispatchKeyEvent", type="keyDown", key=key)
        page.ask("Input.dispatchKeyEvent", type="keyUp", key=key)
    page.run("frames()")


def looks_the_same(picture, other):
    return len(picture) == len(other) and all(abs(a - b) <= SMOOTHING for a, b in zip(picture, other))


def expect_to_outlast_a_restart(page, screen):
    before = page.picture()
    page.restart_graphics()
    assert looks_the_same(page.picture(), before), f"{screen} didn't come back"


def the_first_screen_and_the_help_come_back(page):
    page.visit("/")
    page.click("How to play")
    expect_to_outlast_a_restart(page, "the first screen or the help")


def a_town_in_progress_comes_back(page):
    def with_a_street():
        press(page, "ArrowUp", "ArrowUp", "ArrowUp", "ArrowUp", "ArrowRight", "Enter")
        assert page.run("document.querySelector('.count').innerText") == "186 sprites"
        return page.picture()

    start_driftmere(page)
    expected = with_a_street()
    start_driftmere(page)
    expect_to_outlast_a_restart(page, "the town")
    assert looks_the_same(with_a_street(), expected), "the next move lost part of the picture"


def a_finished_town_comes_back_and_saves_whole(page):
    def saved_picture():
        page.run("window.saved = null")
        page.click("Save a picture")
        page.wait_for("!!window.saved")
        return page.run("createImageBitmap(saved, { resizeWidth: 400, resizeQuality: 'high' }).then(meansOf)")

    page.visit(f"/?town={SLEETHOLLOW}")
    page.ask("Browser.setDownloadBehavior", behavior="deny")
    page.run("""const addressOf = URL.createObjectURL
        URL.createObjectURL = file => addressOf(window.saved = file)""")
    expected = saved_picture()
    expect_to_outlast_a_restart(page, "the finished town")
    assert looks_the_same(saved_picture(), expected), "the saved picture isn't whole"


def on_each_screen(page):
    page.visit("/")
    page.click("How to play")
    yield "the first screen or the help"
    start_driftmere(page)
    yield "a town in progress"
    page.visit(f"/?town={SLEETHOLLOW}")
    yield "a finished town"


# A browser needn't lose all the canvases, or restore them together. So each one that the page has
# ever drawn on is wiped alone, as a restored one is. With no GPU, the picture has to match exactly.
def every_canvas_comes_back_alone(page):
    for screen in on_each_screen(page):
        before = page.picture()
        for number in range(page.run("all.size")):
            page.run(f"""{{
                const canvas = [...all][{number}]
                canvas.getContext("2d").reset()
                canvas.dispatchEvent(new Event("contextrestored"))
            }}""")
            assert page.picture() == before, f"canvas {number} of {screen} didn't come back"


CHECKS = [
    (every_canvas_comes_back_alone, ["--disable-gpu"]),
    (the_first_screen_and_the_help_come_back, WITH_GPU),
    (a_town_in_progress_comes_back, WITH_GPU),
    (a_finished_town_comes_back_and_saves_whole, WITH_GPU),
]


def main():
    names = [os.environ.get("CHROME"), os.environ.get("CHROME_PATH"), "chromium", "google-chrome"]
    chromium = next((name for name in names if name and shutil.which(name)), None)
    if chromium is None:
        Path(os.environ["SKIP_FILE"]).write_text("There's no Chromium.")
        return
    for check, flags in CHECKS:
        with open_page(chromium, flags) as page:
            check(page)


main()
