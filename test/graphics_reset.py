#!/usr/bin/env python3
"""Restarts Chromium's graphics process under the built page, which a page test can't do."""
import functools
import http.server
import json
import os
import shutil
import signal
import subprocess
import sys
import tempfile
import threading
import time

# These put the canvases on a graphics card that's drawn in software.
FLAGS = """--headless --no-sandbox --remote-debugging-pipe --window-size=900,700
    --force-prefers-reduced-motion --enable-gpu --use-gl=angle --use-angle=swiftshader
    --enable-unsafe-swiftshader --ignore-gpu-blocklist --enable-gpu-rasterization
    --disable-gpu-process-crash-limit --disable-background-networking""".split()


class Browser:
    """A Chromium with one tab, driven by the DevTools protocol."""

    def __init__(self, profile):
        program = os.environ.get("CHROME_PATH") or os.environ.get("CHROME") or "chromium"
        self.process = subprocess.Popen(
            ["sh", "-c", 'exec "$@" 3<&0 4>&1 </dev/null >/dev/null', "sh", program, *FLAGS,
             f"--user-data-dir={profile}"],
            stdin=subprocess.PIPE, stdout=subprocess.PIPE, stderr=subprocess.DEVNULL,
            start_new_session=True)
        self.unread, self.last_id = b"", 0
        target = self.call("Target.createTarget", url="about:blank")["targetId"]
        self.tab = self.call("Target.attachToTarget", targetId=target, flatten=True)["sessionId"]

    def call(self, method, session=None, **params):
        self.last_id += 1
        request = {"id": self.last_id, "method": method, "params": params}
        if session:
            request["sessionId"] = session
        self.process.stdin.write(json.dumps(request).encode() + b"\0")
        self.process.stdin.flush()
        while True:
            while b"\0" not in self.unread:
                more = self.process.stdout.read1()
                assert more, "Chromium has gone"
                self.unread += more
            text, self.unread = self.unread.split(b"\0", 1)
            reply = json.loads(text)
            if reply.get("id") == self.last_id:
                assert "error" not in reply, reply
                return reply["result"]

    def run(self, code):
        reply = self.call("Runtime.evaluate", self.tab, expression=code, returnByValue=True,
                          awaitPromise=True)
        assert "exceptionDetails" not in reply, reply
        return reply["result"].get("value")

    def close(self):
        os.killpg(self.process.pid, signal.SIGKILL)
        self.process.wait()


class Quiet(http.server.SimpleHTTPRequestHandler):
    def log_message(self, *_):
        pass


# The red, green, blue and opacity of each canvas, on a grid. They're read from a copy, because
# Chromium takes a canvas off the graphics card if it's read often.
SAMPLE = """[...document.querySelectorAll("canvas")].flatMap(canvas => {
  const pen = new OffscreenCanvas(40, 40).getContext("2d", {willReadFrequently: true});
  pen.drawImage(canvas, 0, 0, 40, 40);
  return [...pen.getImageData(0, 0, 40, 40).data];
})"""


def wait_until(condition, what):
    deadline = time.monotonic() + 90
    while not condition():
        assert time.monotonic() < deadline, f"expected that {what}"
        time.sleep(0.3)


def click(browser, label):
    browser.run(f"""[...document.querySelectorAll("button")]
      .find(button => button.textContent.trim() == {json.dumps(label)}).click()""")


def picture(browser):
    """What the canvases show. With reduced motion, they're at rest after a frame."""
    for _ in range(4):
        browser.run("new Promise(requestAnimationFrame)")
    return browser.run(SAMPLE)


def shows(browser, wanted):
    """Edges may be smoothed differently by the new process, so colors needn't be exact."""
    seen = picture(browser)
    return len(seen) == len(wanted) and all(abs(a - b) < 30 for a, b in zip(seen, wanted))


def reset_graphics(browser):
    browser.run("""window.is_restored = false;
      document.querySelector("canvas")
        .addEventListener("contextrestored", () => is_restored = true)""")
    browser.call("Browser.crashGpuProcess")
    wait_until(lambda: browser.run("is_restored"), "the canvas is lost and restored")


def open_year_5(browser, address):
    browser.call("Page.navigate", browser.tab, url=address)
    wait_until(lambda: browser.run("!!document.querySelector('canvas')"), "the page opens")
    browser.run("""{ const burst = document.querySelector("[aria-label=Burst]");
      burst.value = 100; burst.dispatchEvent(new Event("input", {bubbles: true})) }""")
    for _ in range(4):
        click(browser, "Burst the seed head")
        click(browser, "Skip ahead")
    assert "year 5, on mountain 1" in notebook(browser)


def notebook(browser):
    return browser.run("document.querySelector('.notebook').innerText")


def check(browser):
    click(browser, "Map")
    whole_map = picture(browser)
    click(browser, "Close the map")
    slope, words = picture(browser), notebook(browser)
    assert min(slope[3::4]) == 255 and not shows(browser, whole_map)

    reset_graphics(browser)
    wait_until(lambda: shows(browser, slope), "the slope comes back by itself")
    assert notebook(browser) == words
    click(browser, "Map")
    wait_until(lambda: shows(browser, whole_map), "the map has its land")

    # A second reset finds the map on show, and over it the guide, which has canvases of its own.
    click(browser, "How to play")
    before = picture(browser)
    assert len(before) > len(whole_map)
    reset_graphics(browser)
    wait_until(lambda: shows(browser, before), "every canvas comes back")


def main():
    # However Chromium behaves, this ends.
    signal.signal(signal.SIGALRM, lambda *_: sys.exit("timed out"))
    signal.alarm(400)
    files = functools.partial(Quiet, directory=os.environ["SITE"])
    server = http.server.ThreadingHTTPServer(("127.0.0.1", 0), files)
    threading.Thread(target=server.serve_forever, daemon=True).start()
    profile = tempfile.mkdtemp()
    browser = Browser(profile)
    try:
        open_year_5(browser, f"http://127.0.0.1:{server.server_port}/")
        check(browser)
    finally:
        browser.close()
        shutil.rmtree(profile, ignore_errors=True)


if __name__ == "__main__":
    main()
