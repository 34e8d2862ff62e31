#!/usr/bin/env python3
# Listens to the built page in Chromium, with the browser's rule against unasked-for sound in force.
# A page test can't hear anything, so this is a script.
import contextlib, functools, http.server, json, os, shutil, subprocess, sys, tempfile, threading, time

# The sound was left on at the last visit, and whatever goes to the speakers goes to a meter too.
METER = """
localStorage.setItem("sound", "true");
let meter;
const connect = AudioNode.prototype.connect;
AudioNode.prototype.connect = function (to) {
  if (to instanceof AudioDestinationNode) connect.call(this, meter ??= new AnalyserNode(to.context));
  return connect.call(this, to);
};
window.isSounding = () => {
  const samples = new Float32Array(2048);
  meter?.getFloatTimeDomainData(samples);
  return Math.max(...samples) > 0.005;
};
"""

KEY_CODES = {"Enter": 13, "Shift": 16, "Alt": 18, "Escape": 27, "ArrowRight": 39, "m": 77, "p": 80}


class QuietFiles(http.server.SimpleHTTPRequestHandler):
    def log_message(self, *_):
        pass


class Tab:
    def __init__(self, browser, url):
        self.browser, self.calls, self.unread, self.session = browser, 0, b"", {}
        target = self.call("Target.createTarget", url="about:blank")
        self.session = self.call("Target.attachToTarget", flatten=True, **target)
        self.call("Page.enable")
        self.call("Page.addScriptToEvaluateOnNewDocument", source=METER)
        self.call("Page.navigate", url=url)

    def call(self, method, **params):
        self.calls += 1
        message = {"id": self.calls, "method": method, "params": params, **self.session}
        self.browser.stdin.write(json.dumps(message).encode() + b"\0")
        while True:
            while b"\0" not in self.unread:
                self.unread += self.browser.stdout.read(65536) or sys.exit("Chromium has gone")
            text, self.unread = self.unread.split(b"\0", 1)
            reply = json.loads(text)
            if reply.get("id") == self.calls:
                return reply.get("result", {})

    def press(self, key):
        event = {"key": key, "code": key, "windowsVirtualKeyCode": KEY_CODES[key]}
        text = "\r" if key == "Enter" else ""
        self.call("Input.dispatchKeyEvent", type="keyDown", text=text, **event)
        self.call("Input.dispatchKeyEvent", type="keyUp", **event)

    def expect(self, condition, complaint):
        deadline = time.monotonic() + 20
        while not self.call("Runtime.evaluate", expression=condition).get("result", {}).get("value"):
            if time.monotonic() > deadline:
                sys.exit(complaint)
            time.sleep(0.05)


@contextlib.contextmanager
def open_tab(chromium, url):
    with tempfile.TemporaryDirectory(ignore_cleanup_errors=True) as profile:
        # Chromium takes its orders on descriptors 3 and 4. It won't run as root with its sandbox.
        command = ["sh", "-c", 'exec "$@" 3<&0 4>&1 >/dev/null 2>&1', "sh", chromium, "--headless"]
        command += ["--remote-debugging-pipe", f"--user-data-dir={profile}", "--mute-audio"]
        command += ["--autoplay-policy=document-user-activation-required"]
        command += ["--no-sandbox"] if os.getuid() == 0 else []

        # It quits when its orders end.
        with subprocess.Popen(command, 0, stdin=subprocess.PIPE, stdout=subprocess.PIPE) as browser:
            yield Tab(browser, url)


def listen(tab, first_key):
    tab.expect("document.activeElement?.id == 'course-creek'", "the title didn't appear")
    if first_key:
        tab.press(first_key)
    tab.press("Enter")
    tab.expect("!!document.querySelector('.callout button')", "Dry Creek didn't open")
    tab.press("ArrowRight")
    tab.expect("isSounding()", f"the paver is silent, with {first_key} as the first key")
    for key in ["p", "m"]:
        tab.press(key)
        tab.expect("!isSounding()", f"{key} didn't stop the sound")
        tab.press(key)
        tab.expect("isSounding()", f"{key} didn't bring the sound back")


def main():
    names = [os.environ.get("CHROME_PATH"), "chromium", "chromium-browser", "chrome-headless-shell"]
    chromium = next((shutil.which(name) for name in names if name and shutil.which(name)), None)
    if not chromium:
        with open(os.environ["SKIP_FILE"], "w") as reason:
            reason.write("there is no Chromium")
        return

    files = functools.partial(QuietFiles, directory=os.environ["SITE"])
    server = http.server.ThreadingHTTPServer(("127.0.0.1", 0), files)
    threading.Thread(target=server.serve_forever, daemon=True).start()

    # A browser doesn't take Alt, Shift or Escape as leave to make a sound.
    for first_key in [None, "Alt", "Shift", "Escape"]:
        with open_tab(chromium, f"http://127.0.0.1:{server.server_port}/") as tab:
            listen(tab, first_key)


main()
