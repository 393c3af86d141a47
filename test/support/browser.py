"""Drives Chromium through its debugging pipe. A scene can't do this job, since it can't read pixels."""
import contextlib
import json
import os
import shutil
import subprocess
import tempfile

from served import eventually

CHROMIUM = os.environ.get("CHROME_PATH") or shutil.which("chromium") or shutil.which("google-chrome")


class Tab:
    def __init__(self, process):
        self.process, self.unread, self.last_id, self.session = process, b"", 0, {}
        target = self.send("Target.createTarget", url="about:blank")
        self.session = self.send("Target.attachToTarget", flatten=True, **target)
        self.send("Emulation.setFocusEmulationEnabled", enabled=True)

    def send(self, method, **params):
        self.last_id += 1
        command = {"id": self.last_id, "method": method, "params": params} | self.session
        self.process.stdin.write(json.dumps(command).encode() + b"\0")
        self.process.stdin.flush()
        while True:
            while b"\0" not in self.unread:
                more = self.process.stdout.read1()
                assert more, "Chromium has stopped."
                self.unread += more
            message, self.unread = self.unread.split(b"\0", 1)
            reply = json.loads(message)
            if reply.get("id") == self.last_id:
                assert "error" not in reply, (method, reply)
                return reply["result"]

    def run(self, function, *arguments):
        call = f"({function})(...{json.dumps(arguments)})"
        reply = self.send("Runtime.evaluate", expression=call, returnByValue=True, awaitPromise=True)
        assert "exceptionDetails" not in reply, reply
        return reply["result"].get("value")

    def visit(self, client, path, width):
        """The window is tall enough that nothing has to be scrolled to, and nothing is animated."""
        origin = f"http://127.0.0.1:{client.port}"
        self.send("Page.navigate", url="about:blank")
        self.send("Emulation.setScriptExecutionDisabled", value=False)
        self.send("Emulation.setDeviceMetricsOverride", width=width, height=3000, deviceScaleFactor=1, mobile=False)
        for cookie in client.cookie.split("; "):
            name, value = cookie.split("=", 1)
            self.send("Network.setCookie", name=name, value=value, url=origin, secure=name.startswith("__"))
        self.send("Page.navigate", url=origin + path)
        # The server draws the screen first, and its buttons have this until the page's code takes over.
        self.wait_for("body:not([aria-busy]) [aria-label=Account]:not([data-stet-presses])")
        self.run("""() => {
          const sheet = new CSSStyleSheet();
          sheet.replaceSync(`*, ::before, ::after, ::backdrop {
            animation: none !important; transition: none !important; caret-color: transparent
          }`);
          document.adoptedStyleSheets.push(sheet);
        }""")

    def wait_for(self, selector):
        eventually(lambda: self.run("selector => !!document.querySelector(selector)", selector), selector)

    def click(self, label):
        """Waits for a control whose label begins with this, and presses it."""
        find = """label => {
          const box = [...document.querySelectorAll("button, input, [role=menuitem], [role=option]")]
            .findLast(it => (it.ariaLabel || it.name || it.textContent).startsWith(label))
            ?.getBoundingClientRect();
          return box?.width && { x: box.left + box.width / 2, y: box.top + box.height / 2 };
        }"""
        point = eventually(lambda: self.run(find, label), label)
        for kind in ["mouseMoved", "mousePressed", "mouseReleased"]:
            self.send("Input.dispatchMouseEvent", type=kind, button="left", clickCount=1, **point)

    def type(self, text):
        self.run("() => document.activeElement.select()")
        self.send("Input.insertText", text=text)

    def freeze(self):
        """Stops the page's own code, so that two pictures can be compared."""
        self.send("Emulation.setScriptExecutionDisabled", value=True)

    def picture(self):
        return self.send("Page.captureScreenshot", optimizeForSpeed=True)["data"]

    def look_alike(self, first, second):
        """Chromium shades a curve's edge a little differently from one drawing to the next."""
        return first == second or self.run("""async (...pictures) => {
          const [first, second] = await Promise.all(pictures.map(async picture => {
            const image = await createImageBitmap(new Blob([Uint8Array.from(atob(picture), it => it.charCodeAt(0))]));
            const canvas = new OffscreenCanvas(image.width, image.height).getContext("2d");
            canvas.drawImage(image, 0, 0);
            return canvas.getImageData(0, 0, image.width, image.height).data;
          }));
          return first.every((level, at) => Math.abs(level - second[at]) < 32);
        }""", first, second)


@contextlib.contextmanager
def open_tab():
    with tempfile.TemporaryDirectory(ignore_cleanup_errors=True) as profile:
        flags = ["--headless", "--remote-debugging-pipe", f"--user-data-dir={profile}", "--disable-partial-raster"]
        if os.environ.get("STET_NO_BROWSER_SANDBOX"):
            flags.append("--no-sandbox")

        # Chromium reads its commands from descriptor 3, and answers on 4.
        command = ["sh", "-c", 'exec "$@" 3<&0 4>&1 >/dev/null 2>&1', "sh", CHROMIUM, *flags]
        process = subprocess.Popen(command, stdin=subprocess.PIPE, stdout=subprocess.PIPE)
        try:
            yield Tab(process)
        finally:
            process.terminate()
            process.wait()
