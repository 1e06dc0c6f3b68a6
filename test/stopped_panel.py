#!/usr/bin/env python3
"""Tries the stopped press's panel on touch screens of many sizes, with large text and a fingertip.

A page test can set neither the browser's font nor the width of a finger, so this drives Chromium
itself. `stet test --scripts` gives it the built site in SITE.
"""
import functools
import http.server
import itertools
import json
import os
import shutil
import subprocess
import sys
import tempfile
import threading
import time

# Each screen is a width, a height and the browser's font size, in pixels.
TAPPED_SCREENS = [(360, 640, 24), (320, 568, 24), (280, 653, 20), (240, 430, 16), (653, 200, 16)]
SIZES = [(240, 430), (280, 653), (320, 568), (390, 664), (640, 960), (641, 960), (768, 1024)]
SIZES += [(height, width) for width, height in SIZES] + [(653, 200), (1920, 1080)]
MEASURED_SCREENS = [(*size, font) for size in SIZES for font in (12, 16, 20, 24, 32)]

FINGERTIP_RADIUS = 12

# What's wrong with the panel as it's laid out now.
FAULTS = """(() => {
  const all = selector => [...document.querySelectorAll(selector)]
  const letters = element => {
    const range = document.createRange()
    range.selectNodeContents(element)
    return range.getBoundingClientRect()
  }
  const is_within = (a, b) =>
    a.left >= b.left && a.right <= b.right && a.top >= b.top && a.bottom <= b.bottom
  const overlaps = (a, b) =>
    a.left < b.right && b.left < a.right && a.top < b.bottom && b.top < a.bottom

  const picture = all("canvas")[0].getBoundingClientRect()
  const [x, y] = [picture.x + picture.width / 2, picture.y + picture.height / 2]
  const middle = { left: x - RADIUS, right: x + RADIUS, top: y - RADIUS, bottom: y + RADIUS }
  const faults = []
  for (const part of all(".paused :is(h2, p, button)")) {
    if (!is_within(letters(part), picture)) faults.push(`"${part.innerText}" leaves the picture`)
  }

  for (const button of all(".paused button")) {
    const [box, name] = [button.getBoundingClientRect(), `"${button.innerText}"`]
    if (!is_within(box, picture) || !is_within(letters(button), box)) faults.push(`${name} is cut`)
    if (overlaps(box, middle)) faults.push(`${name} is under a finger in the middle`)
    for (const words of all(".paused :is(h2, p), .cue span")) {
      if (overlaps(box, letters(words))) faults.push(`${name} covers "${words.innerText}"`)
    }
  }

  return faults
})()""".replace("RADIUS", str(FINGERTIP_RADIUS))


class Phone:
    """A tab in Chromium, which reads its commands from descriptor 3 and answers on 4."""

    def __init__(self, chromium, profile):
        flags = ["--headless", "--remote-debugging-pipe", f"--user-data-dir={profile}"]
        if os.geteuid() == 0:
            flags.append("--no-sandbox")  # Chromium has no sandbox for root.
        self.process = subprocess.Popen(
            ["sh", "-c", 'exec "$@" 3<&0 4>&1 >/dev/null 2>&1', "sh", chromium, *flags],
            stdin=subprocess.PIPE,
            stdout=subprocess.PIPE,
        )
        self.ids, self.unread, self.session = itertools.count(1), b"", {}
        tab = self.send("Target.createTarget", url="about:blank")
        self.session = self.send("Target.attachToTarget", flatten=True, **tab)
        self.send("Emulation.setTouchEmulationEnabled", enabled=True)
        self.send("Emulation.setFocusEmulationEnabled", enabled=True)

    def close(self):
        self.process.stdin.close()
        self.process.wait()

    def send(self, method, **params):
        command = {"id": next(self.ids), "method": method, "params": params, **self.session}
        self.process.stdin.write(json.dumps(command).encode() + b"\0")
        self.process.stdin.flush()
        while True:
            while b"\0" not in self.unread:
                self.unread += self.process.stdout.read1() or sys.exit("Chromium has stopped")
            message, self.unread = self.unread.split(b"\0", 1)
            reply = json.loads(message)
            if reply.get("id") == command["id"]:
                return reply["result"] if "result" in reply else sys.exit(f"{method}: {reply}")

    def evaluate(self, code):
        reply = self.send("Runtime.evaluate", expression=code, returnByValue=True, awaitPromise=True)
        return sys.exit(f"{code}: {reply}") if "exceptionDetails" in reply else reply["result"].get("value")

    def wait_for(self, condition):
        deadline = time.monotonic() + 60
        while not self.evaluate(f"Boolean({condition})"):
            if time.monotonic() > deadline:
                sys.exit(f"this never came true: {condition}")
            time.sleep(0.02)

    def click(self, selector):
        self.wait_for(find(selector))
        self.evaluate(f"{find(selector)}.click()")

    def set_screen(self, width, height, font):
        self.send(
            "Emulation.setDeviceMetricsOverride",
            width=width, height=height, deviceScaleFactor=1, mobile=True,
        )
        self.send("Page.setFontSizes", fontSizes={"standard": font})

    def box(self, selector):
        return self.evaluate(f"{find(selector)}.getBoundingClientRect().toJSON()")

    def tap(self, x, y):
        finger = {"x": x, "y": y, "radiusX": FINGERTIP_RADIUS, "radiusY": FINGERTIP_RADIUS}
        self.send("Input.dispatchTouchEvent", type="touchStart", touchPoints=[finger])
        self.send("Input.dispatchTouchEvent", type="touchEnd", touchPoints=[])


def find(selector):
    return f"document.querySelector({json.dumps(selector)})"


COPIES = f"Number({find('.count strong')}?.innerText)"


def stop_a_shift(phone, address, day):
    phone.evaluate("document.body.replaceChildren()")
    phone.send("Page.navigate", url=address)
    phone.click(f".week button:nth-child({1 if day == 'Monday' else 7})")
    phone.click(".briefing button")
    phone.wait_for(f"{COPIES} > 0")
    phone.click("[aria-label=Pause]")
    phone.wait_for(find(".paused button"))


def middle_of_picture(phone):
    box = phone.box("canvas")
    return box["x"] + box["width"] / 2, box["y"] + box["height"] / 2


def just_below_button(phone):
    box = phone.box(".paused button")
    return box["x"] + box["width"] / 2, box["bottom"] + 6


def just_inside_button(phone):
    x, y = just_below_button(phone)
    return x, y - 9


def carries_on(phone, place):
    copies = phone.evaluate(COPIES)
    phone.tap(*place(phone))
    phone.wait_for(f"!{find('.paused')}")
    return phone.evaluate(f"{find('[aria-label=Pause]')} != null && {COPIES} >= {copies}")


def faults(phone, address):
    for day in ["Monday", "Sunday"]:
        for screen in TAPPED_SCREENS:
            phone.set_screen(*screen)
            for place in [middle_of_picture, just_below_button, just_inside_button]:
                stop_a_shift(phone, address, day)
                if carries_on(phone, place) == (place == just_inside_button):
                    yield f"{day} at {screen}: a tap at {place.__name__} does the wrong thing"

        stop_a_shift(phone, address, day)
        for screen in TAPPED_SCREENS + MEASURED_SCREENS:
            phone.set_screen(*screen)
            phone.wait_for(f"getComputedStyle(document.documentElement).fontSize == '{screen[2]}px'")
            for fault in phone.evaluate(FAULTS):
                yield f"{day} at {screen}: {fault}"


class QuietFiles(http.server.SimpleHTTPRequestHandler):
    def log_message(self, *_):
        pass


def main():
    chromium = os.environ.get("CHROME_PATH") or shutil.which("chromium") or sys.exit("no Chromium")
    files = functools.partial(QuietFiles, directory=os.environ["SITE"])
    server = http.server.ThreadingHTTPServer(("127.0.0.1", 0), files)
    threading.Thread(target=server.serve_forever, daemon=True).start()
    with tempfile.TemporaryDirectory(ignore_cleanup_errors=True) as profile:
        phone = Phone(chromium, profile)
        try:
            found = list(faults(phone, f"http://127.0.0.1:{server.server_port}/"))
        finally:
            phone.close()

    if found:
        sys.exit("\n".join(found))


if __name__ == "__main__":
    main()
