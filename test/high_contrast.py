#!/usr/bin/env python3
# Reads the lamps from pictures of the built site. A page test can't turn on forced colors, so this
# drives Chromium by its DevTools protocol.
import functools, http.server, itertools, json, os, shutil, subprocess, sys, tempfile, threading, time


class Files(http.server.SimpleHTTPRequestHandler):
    def log_message(self, *_):
        pass


class Tab:
    def __init__(self, chromium, site):
        self.chromium, self.site, self.count, self.unread, self.session = chromium, site, 0, b"", {}
        target = self.call("Target.createTarget", url="about:blank")
        self.session = self.call("Target.attachToTarget", flatten=True, **target)

        # It's tall enough that the run bar covers no cell.
        self.call(
            "Emulation.setDeviceMetricsOverride",
            width=1280, height=1200, deviceScaleFactor=2, mobile=False,
        )

    def call(self, method, **params):
        self.count += 1
        request = {"id": self.count, "method": method, "params": params, **self.session}
        self.chromium.stdin.write(json.dumps(request).encode() + b"\0")
        self.chromium.stdin.flush()
        while True:
            while b"\0" not in self.unread:
                self.unread += self.chromium.stdout.read1() or sys.exit("Chromium stopped")
            text, self.unread = self.unread.split(b"\0", 1)
            reply = json.loads(text)
            if reply.get("id") == self.count:
                assert "result" in reply and "exceptionDetails" not in reply["result"], reply
                return reply["result"]

    def run(self, script):
        reply = self.call("Runtime.evaluate", expression=script, awaitPromise=True, returnByValue=True)
        return reply["result"].get("value")

    def open_case(self, number, forced_colors, scheme):
        media = {"forced-colors": forced_colors, "prefers-color-scheme": scheme}
        self.call("Emulation.setEmulatedMedia", features=[dict(name=n, value=v) for n, v in media.items()])
        self.call("Page.navigate", url=f"{self.site}?case={number}")
        deadline = time.monotonic() + 60
        while not self.run("document.querySelector('.lamp') != null"):
            assert time.monotonic() < deadline, f"case {number} didn't open"
            time.sleep(0.05)

    def type_order(self, amounts):
        for at, amount in enumerate(amounts):
            self.run(f"document.querySelectorAll('[type=number]')[{at}].select()")
            self.call("Input.insertText", text=str(amount))

    # Each lamp's cell, what a screen reader is told, and whether it's drawn as a ring or a dot.
    def lamps(self):
        self.run(settle)
        picture = self.call("Page.captureScreenshot")["data"]
        return [(cell, words, shape(line)) for cell, words, line in self.run(f"({read_lamps})('{picture}')")]


settle = """(async () => {
  await new Promise(done => requestAnimationFrame(() => requestAnimationFrame(done)))
  for (const it of document.getAnimations()) if (it instanceof CSSTransition) it.finish()
})()"""

# With each lamp comes a line of pixels through its middle, from just outside it on either side.
read_lamps = """async picture => {
  const image = await createImageBitmap(new Blob([Uint8Array.from(atob(picture), c => c.charCodeAt())]))
  const pen = new OffscreenCanvas(image.width, image.height).getContext('2d')
  pen.drawImage(image, 0, 0)
  return [...document.querySelectorAll('.lamp')].map(lamp => {
    const box = lamp.getBoundingClientRect(), width = parseFloat(getComputedStyle(lamp, '::before').width)
    const line = pen.getImageData(2 * box.x - 4, 2 * box.y + box.height, 2 * width + 8, 1)
    return [lamp.closest('.cell').querySelector('b').textContent, lamp.textContent, [...line.data]]
  })
}"""


def shape(line):
    lightness = [sum(line[at:at + 3]) / 3 for at in range(0, len(line), 4)]
    is_ink = [abs(it - lightness[0]) > 50 for it in lightness]
    strokes = sum(key for key, _ in itertools.groupby(is_ink))
    return {(2, False): "ring", (1, True): "dot"}.get((strokes, is_ink[len(is_ink) // 2]), "neither")


def check_a_third_cake_lights_icing(tab):
    for scheme in ["light", "dark"]:
        tab.open_case(3, "active", scheme)
        for cakes, wanted in [(2, ("icing", "if off", "ring")), (3, ("icing", "if on", "dot"))]:
            tab.type_order([9, cakes])
            seen = [lamp for lamp in tab.lamps() if lamp[0] == "icing"]
            assert seen == [wanted], f"{scheme} theme, {cakes} cakes: {seen}"


def check_every_lamp_looks_as_it_reads(tab):
    for number, forced_colors, scheme in itertools.product([3, 5, 8], ["none", "active"], ["light", "dark"]):
        tab.open_case(number, forced_colors, scheme)
        shapes = set()
        for limit in ["min", "max"]:
            tab.type_order(tab.run(f"[...document.querySelectorAll('[type=number]')].map(it => it.{limit})"))
            for cell, words, seen in tab.lamps():
                wanted = "dot" if words.endswith(" on") else "ring"
                assert seen == wanted, f"case {number}, forced {forced_colors}, {scheme}: {cell}'s {words} is {seen}"
                shapes.add(seen)

        assert shapes == {"dot", "ring"}


def main():
    names = [os.environ.get("CHROME"), os.environ.get("CHROME_PATH"), "chromium", "google-chrome"]
    program = next((name for name in names if name and shutil.which(name)), None)
    assert program, "Chromium wasn't found on PATH, or by CHROME or CHROME_PATH"
    files = functools.partial(Files, directory=os.environ["SITE"])
    server = http.server.ThreadingHTTPServer(("127.0.0.1", 0), files)
    threading.Thread(target=server.serve_forever, daemon=True).start()
    with tempfile.TemporaryDirectory(ignore_cleanup_errors=True) as profile:
        # Chromium talks on descriptors 3 and 4, and quits when they're closed.
        command = ["sh", "-c", 'exec "$@" 3<&0 4>&1 >/dev/null 2>&1', "sh", program]
        flags = ["--headless", "--remote-debugging-pipe", f"--user-data-dir={profile}"]

        # Chromium won't start as root with its sandbox on. Any other machine that can't give it one
        # says so by the variable that Stet's own tests go by.
        if os.geteuid() == 0 or os.environ.get("STET_NO_BROWSER_SANDBOX") == "1":
            flags.append("--no-sandbox")

        with subprocess.Popen(command + flags, stdin=subprocess.PIPE, stdout=subprocess.PIPE) as chromium:
            tab = Tab(chromium, f"http://127.0.0.1:{server.server_port}/")
            check_every_lamp_looks_as_it_reads(tab)
            check_a_third_cake_lights_icing(tab)


main()
