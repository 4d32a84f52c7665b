"""The built site in Chromium, driven through DevTools, for what a page test can't do."""
import functools, http.server, json, os, shutil, subprocess, tempfile, threading, time

# These give it accelerated canvases on a machine with no GPU.
SOFTWARE_GPU = [
    "--enable-gpu", "--use-angle=swiftshader", "--enable-unsafe-swiftshader",
    "--ignore-gpu-blocklist", "--enable-gpu-rasterization",
]


class QuietFiles(http.server.SimpleHTTPRequestHandler):
    def log_message(self, *_):
        pass


def becomes_true(condition, seconds=30):
    deadline = time.monotonic() + seconds
    while not condition():
        if time.monotonic() > deadline:
            return False
        time.sleep(0.2)
    return True


class Tab:
    def __init__(self, has_gpu):
        self.flags = SOFTWARE_GPU if has_gpu else ["--disable-gpu"]

    def __enter__(self):
        files = functools.partial(QuietFiles, directory=os.environ["SITE"])
        self.server = http.server.ThreadingHTTPServer(("127.0.0.1", 0), files)
        threading.Thread(target=self.server.serve_forever, daemon=True).start()

        # Chromium reads its commands from descriptor 3, and answers on 4.
        program = os.getenv("CHROME") or os.getenv("CHROME_PATH") or shutil.which("chromium")
        self.profile = tempfile.TemporaryDirectory(ignore_cleanup_errors=True)
        self.browser = subprocess.Popen(
            ["sh", "-c", 'exec "$@" 3<&0 4>&1 >/dev/null 2>&1', "sh", program, "--headless",
             "--no-sandbox", "--remote-debugging-pipe", f"--user-data-dir={self.profile.name}",
             *self.flags],
            stdin=subprocess.PIPE, stdout=subprocess.PIPE, bufsize=0)
        self.unread, self.last_id, self.session = b"", 0, None
        target = self.send("Target.createTarget", url="about:blank")["targetId"]
        self.session = self.send("Target.attachToTarget", targetId=target, flatten=True)["sessionId"]
        return self

    def __exit__(self, *_):
        self.browser.terminate()
        self.browser.wait()
        self.server.shutdown()
        self.profile.cleanup()

    def send(self, method, **params):
        self.last_id += 1
        command = {"id": self.last_id, "method": method, "params": params}
        if self.session and not method.startswith("Browser."):
            command["sessionId"] = self.session
        self.browser.stdin.write(json.dumps(command).encode() + b"\0")
        while True:
            while b"\0" not in self.unread:
                more = self.browser.stdout.read(1 << 16)
                assert more, "Chromium has quit"
                self.unread += more
            message, self.unread = self.unread.split(b"\0", 1)
            reply = json.loads(message)
            if reply.get("id") == self.last_id:
                assert "result" in reply, reply
                return reply["result"]

    def evaluate(self, code):
        reply = self.send("Runtime.evaluate", expression=code, returnByValue=True, awaitPromise=True)
        assert "exceptionDetails" not in reply, reply
        return reply["result"].get("value")

    def open(self, width, height):
        self.send("Emulation.setDeviceMetricsOverride",
                  width=width, height=height, deviceScaleFactor=1, mobile=False)
        self.send("Page.navigate", url=f"http://127.0.0.1:{self.server.server_port}/")

    def mouse(self, event, selector, across=0.5, down=0.5):
        """Sends an event at a point of an element, which is given as shares of its size."""
        find = f"document.querySelector({json.dumps(selector)})?.getBoundingClientRect().toJSON()"
        assert becomes_true(lambda: self.evaluate(find)), f"there's no {selector}"
        box = self.evaluate(find)
        self.send("Input.dispatchMouseEvent", type=event, button="left", clickCount=1,
                  x=box["x"] + across * box["width"], y=box["y"] + down * box["height"])

    def click(self, selector, across=0.5):
        for event in ["mousePressed", "mouseReleased"]:
            self.mouse(event, selector, across)
