"""Drives Chromium, for what a scene's tab can't do: force its colors, and read the window's pixels."""
import contextlib
import json
import os
import shutil
import subprocess
import time

PROGRAM = os.environ.get("CHROME_PATH") or shutil.which("chromium") or shutil.which("google-chrome")


@contextlib.contextmanager
def open_tab(folder):
    flags = ["--headless", "--remote-debugging-pipe", f"--user-data-dir={folder}/chromium", "--no-proxy-server"]
    if os.environ.get("STET_NO_BROWSER_SANDBOX"):
        flags.append("--no-sandbox")

    # Chromium reads its commands from descriptor 3, and answers on 4.
    command = ["sh", "-c", 'exec "$@" 3<&0 4>&1 >/dev/null 2>&1', "sh", PROGRAM, *flags]
    with subprocess.Popen(command, stdin=subprocess.PIPE, stdout=subprocess.PIPE) as process:
        try:
            yield Tab(process)
        finally:
            process.terminate()


class Tab:
    def __init__(self, process):
        self.process, self.unread, self.last_id, self.session = process, b"", 0, {}
        target = self.send("Target.createTarget", url="about:blank")
        self.session = self.send("Target.attachToTarget", flatten=True, **target)
        self.send("Emulation.setDeviceMetricsOverride", width=1280, height=800, deviceScaleFactor=1, mobile=False)

    def send(self, method, **params):
        self.last_id += 1
        message = {"id": self.last_id, "method": method, "params": params} | self.session
        self.process.stdin.write(json.dumps(message).encode() + b"\0")
        self.process.stdin.flush()
        while (reply := self.receive()).get("id") != self.last_id:
            pass
        assert "result" in reply, reply
        return reply["result"]

    def receive(self):
        while b"\0" not in self.unread:
            more = self.process.stdout.read1()
            assert more, "Chromium has ended."
            self.unread += more
        message, _, self.unread = self.unread.partition(b"\0")
        return json.loads(message)

    def run(self, script):
        reply = self.send("Runtime.evaluate", expression=script, awaitPromise=True, returnByValue=True)
        assert "exceptionDetails" not in reply, reply
        return reply["result"].get("value")

    def set_theme(self, scheme, is_forced):
        media = {"prefers-color-scheme": scheme, "forced-colors": "active" if is_forced else "none"}
        self.send("Emulation.setEmulatedMedia", features=[{"name": it, "value": media[it]} for it in media])

    def visit(self, address):
        self.send("Page.navigate", url=address)
        self.run("""new Promise(done => {
            const draw = () => requestAnimationFrame(() => requestAnimationFrame(done))
            document.readyState == "complete" ? draw() : addEventListener("load", draw)
        })""")

    def boxes(self, selector):
        """Waits for a match, and gives each one's x, y, width and height."""
        matches = f"[...document.querySelectorAll({json.dumps(selector)})]"
        for _ in range(600):
            if found := self.run(f"{matches}.map(it => it.getBoundingClientRect().toJSON())"):
                return [(it["x"], it["y"], it["width"], it["height"]) for it in found]
            time.sleep(0.1)
        raise AssertionError(f"Nothing matches {selector}.")

    def hover(self, selector):
        [(x, y, width, height)] = self.boxes(selector)
        middle = {"x": x + width / 2, "y": y + height / 2}
        self.send("Input.dispatchMouseEvent", type="mouseMoved", **middle)
        return middle

    def click(self, selector):
        middle = self.hover(selector)
        for step in ("mousePressed", "mouseReleased"):
            self.send("Input.dispatchMouseEvent", type=step, button="left", clickCount=1, **middle)

    def pixels(self, boxes):
        """For each box, the red, green and blue of each of its pixels, once nothing is moving."""
        self.run("Promise.allSettled(document.getAnimations().map(it => it.finished))")
        picture = self.send("Page.captureScreenshot")["data"]
        found = self.run(f"""(async () => {{
            const bytes = Uint8Array.from(atob("{picture}"), it => it.charCodeAt(0))
            const image = await createImageBitmap(new Blob([bytes]))
            const pen = new OffscreenCanvas(image.width, image.height).getContext("2d")
            pen.drawImage(image, 0, 0)
            return {json.dumps(boxes)}.map(box => [...pen.getImageData(...box.map(Math.round)).data])
        }})()""")
        return [[tuple(it[at : at + 3]) for at in range(0, len(it), 4)] for it in found]
