"""Drives the built site in Chromium, for what a page test can't do to the browser."""
import base64
import contextlib
import functools
import http.server
import json
import os
import select
import shutil
import subprocess
import tempfile
import threading
import time

PATIENCE = 30


class QuietFiles(http.server.SimpleHTTPRequestHandler):
    def log_message(self, *_):
        pass


@contextlib.contextmanager
def open_tab(*flags):
    """A tab in a browser that has kept nothing, and is started with these flags."""
    files = functools.partial(QuietFiles, directory=os.environ["SITE"])
    server = http.server.ThreadingHTTPServer(("127.0.0.1", 0), files)
    threading.Thread(target=server.serve_forever, daemon=True).start()
    program = os.environ.get("CHROME") or os.environ.get("CHROME_PATH") or shutil.which("chromium")
    with tempfile.TemporaryDirectory(ignore_cleanup_errors=True) as profile:
        # DevTools reads from descriptor 3 and writes to 4. As root, Chromium has no sandbox.
        command = ["sh", "-c", 'exec "$@" 3<&0 4>&1 >/dev/null 2>&1', "sh", program, "--headless",
                   "--remote-debugging-pipe", f"--user-data-dir={profile}", *flags]
        if os.geteuid() == 0:
            command.append("--no-sandbox")
        with subprocess.Popen(command, stdin=subprocess.PIPE, stdout=subprocess.PIPE) as browser:
            try:
                yield Tab(browser, f"http://127.0.0.1:{server.server_port}")
            finally:
                browser.terminate()


def wait_until(condition, what):
    deadline = time.monotonic() + PATIENCE
    while not condition():
        assert time.monotonic() < deadline, f"it never came true that {what}"
        time.sleep(0.1)


class Screenshot:
    def __init__(self, width, pixel_ratio, pixels):
        self.width, self.pixel_ratio, self.pixels = width, pixel_ratio, pixels

    def color_at(self, x, y):
        start = 4 * (int(y * self.pixel_ratio) * self.width + int(x * self.pixel_ratio))
        return self.pixels[start:start + 3]

    def colors_in(self, box):
        left, top, right, bottom = (round(edge * self.pixel_ratio) for edge in box)
        right, bottom = max(right, left + 1), max(bottom, top + 1)
        starts = (4 * (y * self.width + x) for y in range(top, bottom) for x in range(left, right))
        return [self.pixels[start:start + 3] for start in starts]


class Tab:
    def __init__(self, browser, site):
        self.browser, self.site = browser, site
        self.unread, self.last_id, self.session = bytearray(), 0, None
        target = self.call("Target.createTarget", url="about:blank")
        self.session = self.call("Target.attachToTarget", flatten=True, **target)["sessionId"]
        self.resize(1280, 800)
        self.set_media()

    def call(self, method, **params):
        self.last_id += 1
        request = {"id": self.last_id, "method": method, "params": params}
        if self.session and not method.startswith("Browser."):
            request["sessionId"] = self.session
        self.browser.stdin.write(json.dumps(request).encode() + b"\0")
        self.browser.stdin.flush()
        while (reply := self.next_message()).get("id") != self.last_id:
            pass
        assert "error" not in reply, f"{method}: {reply['error']}"
        return reply["result"]

    def next_message(self):
        while (end := self.unread.find(0)) < 0:
            assert select.select([self.browser.stdout], [], [], PATIENCE)[0], "Chromium hangs"
            more = os.read(self.browser.stdout.fileno(), 1 << 20)
            assert more, "Chromium has gone"
            self.unread += more
        message, self.unread = self.unread[:end], self.unread[end + 1:]
        return json.loads(message)

    def run(self, script):
        reply = self.call("Runtime.evaluate", expression=script, awaitPromise=True, returnByValue=True)
        assert "exceptionDetails" not in reply, f"{script}: {reply['result'].get('description')}"
        return reply["result"].get("value")

    def resize(self, width, height, pixel_ratio=1):
        self.call("Emulation.setDeviceMetricsOverride",
                  width=width, height=height, deviceScaleFactor=pixel_ratio, mobile=False)

    def set_media(self, **features):
        """Motion is always reduced, so that a colony opens paused and a reveal is drawn at once."""
        features["prefers_reduced_motion"] = "reduce"
        named = [{"name": name.replace("_", "-"), "value": value} for name, value in features.items()]
        self.call("Emulation.setEmulatedMedia", features=named)

    def visit(self, address):
        self.call("Page.navigate", url=self.site + address)
        wait_until(lambda: self.texts(".marker"), "the crabs are there")

    def texts(self, selector):
        return self.run(f"[...document.querySelectorAll({selector!r})].map(it => it.textContent)")

    def click(self, *labels):
        """Presses the first button with each label in turn. For a name, that's the crab."""
        for label in labels:
            press = f"""{{
                const button = [...document.querySelectorAll("button:enabled")]
                    .find(it => (it.ariaLabel ?? it.textContent).trim() == {label!r})
                button?.click()
                button != null
            }}"""
            wait_until(lambda: self.run(press), f"there's a button for {label}")
            self.next_frames()

    def point_at(self, box):
        left, top, right, bottom = box
        self.call("Input.dispatchMouseEvent", type="mouseMoved", x=(left + right) / 2, y=(top + bottom) / 2)
        self.next_frames()

    def go_to_tick(self, tick):
        self.run(f"""{{
            const slider = document.querySelector("[aria-label=Tick]")
            slider.value = {tick}
            slider.dispatchEvent(new Event("input", {{ bubbles: true }}))
        }}""")
        self.next_frames()

    def boxes(self, selector):
        """Each match's left, top, right and bottom."""
        return self.run(f"""[...document.querySelectorAll({selector!r})]
            .map(it => it.getBoundingClientRect()).map(it => [it.left, it.top, it.right, it.bottom])""")

    def screenshot(self):
        wait_until(lambda: self.run("document.getAnimations().length == 0"), "the styles are at rest")
        png = self.call("Page.captureScreenshot", optimizeForSpeed=True)["data"]
        width, ratio, pixels = self.run(f"""(async () => {{
            const image = await createImageBitmap(new Blob([Uint8Array.fromBase64("{png}")]))
            const pen = new OffscreenCanvas(image.width, image.height).getContext("2d")
            pen.drawImage(image, 0, 0)
            const pixels = new Uint8Array(pen.getImageData(0, 0, image.width, image.height).data)
            return [image.width, devicePixelRatio, pixels.toBase64()]
        }})()""")
        return Screenshot(width, ratio, base64.b64decode(pixels))

    def next_frames(self):
        self.run("new Promise(done => requestAnimationFrame(() => requestAnimationFrame(done)))")
