# Drives the built page in Chromium, for the scripts beside it.
import contextlib, functools, http.server, json, os, shutil, subprocess, sys, tempfile, threading, time

CREEK_LINK = "/?road=creek-9000-" + "I" * 122 + "Q" * 11 + "D" * 16 + "I" * 92
KEY_CODES = {"Enter": 13, "Shift": 16, "Alt": 18, "Escape": 27, "ArrowRight": 39, "m": 77, "p": 80}


class QuietFiles(http.server.SimpleHTTPRequestHandler):
    def log_message(self, *_):
        pass


class Browser:
    def __init__(self, process, site):
        self.process, self.site, self.calls, self.unread = process, site, 0, b""

    def send(self, **message):
        self.calls += 1
        self.process.stdin.write(json.dumps({"id": self.calls, **message}).encode() + b"\0")

    def wait_for(self, is_wanted):
        while True:
            while b"\0" not in self.unread:
                self.unread += self.process.stdout.read(65536) or sys.exit("Chromium has gone")
            text, self.unread = self.unread.split(b"\0", 1)
            message = json.loads(text)
            if is_wanted(message):
                return message


class Tab:
    def __init__(self, browser, path="/", first_script=""):
        self.browser, self.session = browser, {}
        target = self.call("Target.createTarget", url="about:blank")
        self.session = self.call("Target.attachToTarget", flatten=True, **target)
        self.call("Page.enable")
        self.call("Page.addScriptToEvaluateOnNewDocument", source=first_script)
        self.visit(path)

    def call(self, method, **params):
        self.browser.send(method=method, params=params, **self.session)
        return self.browser.wait_for(lambda reply: reply.get("id") == self.browser.calls).get("result", {})

    def visit(self, path):
        self.call("Page.navigate", url=self.browser.site + path)

    # `key` is what the key types, and `code` is its place on the keyboard.
    def key_event(self, kind, key, code=None):
        text = "\r" if key == "Enter" and kind == "keyDown" else ""
        event = {"key": key, "code": code or key, "windowsVirtualKeyCode": KEY_CODES.get(key, 0)}
        self.call("Input.dispatchKeyEvent", type=kind, text=text, **event)

    def press(self, key, code=None):
        self.key_event("keyDown", key, code)
        self.key_event("keyUp", key, code)

    def value(self, expression):
        return self.call("Runtime.evaluate", expression=expression).get("result", {}).get("value")

    def expect(self, condition, complaint):
        deadline = time.monotonic() + 20
        while not self.value(condition):
            if time.monotonic() > deadline:
                sys.exit(complaint)
            time.sleep(0.05)


def texts(selector):
    return f"[...document.querySelectorAll({json.dumps(selector)})].map(it => it.textContent).join()"


def expect_text(tab, selector, text, complaint):
    tab.expect(f"{texts(selector)} == {json.dumps(text)}", complaint)


def click(tab, selector):
    element = f"document.querySelector({json.dumps(selector)})"
    tab.expect(f"!!{element}", f"there is no {selector}")
    tab.value(f"{element}.click()")


# If there is no Chromium, this ends the script as skipped.
@contextlib.contextmanager
def open_browser():
    names = [os.environ.get("CHROME_PATH"), "chromium", "chromium-browser", "chrome-headless-shell"]
    chromium = next((shutil.which(name) for name in names if name and shutil.which(name)), None)
    if not chromium:
        with open(os.environ["SKIP_FILE"], "w") as reason:
            reason.write("there is no Chromium")
        sys.exit()

    files = functools.partial(QuietFiles, directory=os.environ["SITE"])
    server = http.server.ThreadingHTTPServer(("127.0.0.1", 0), files)
    threading.Thread(target=server.serve_forever, daemon=True).start()

    with tempfile.TemporaryDirectory(ignore_cleanup_errors=True) as profile:
        # Chromium takes its orders on descriptors 3 and 4. It won't run as root with its sandbox.
        command = ["sh", "-c", 'exec "$@" 3<&0 4>&1 >/dev/null 2>&1', "sh", chromium, "--headless"]
        command += ["--remote-debugging-pipe", f"--user-data-dir={profile}", "--mute-audio"]
        command += ["--autoplay-policy=document-user-activation-required"]
        command += ["--no-sandbox"] if os.getuid() == 0 else []

        # It quits when its orders end.
        with subprocess.Popen(command, 0, stdin=subprocess.PIPE, stdout=subprocess.PIPE) as process:
            yield Browser(process, f"http://127.0.0.1:{server.server_port}")
