"""Opens the built site in Chromium, for what a page test can't do: being a phone, and forced colors.

This isn't a test. The scripts beside it import it.
"""
import contextlib
import functools
import http.server
import json
import os
import select
import shutil
import subprocess
import tempfile
import threading
import time

STORAGE_KEY = "commas-in-letters-home"
PATIENCE_IN_SECONDS = 60

# The page gets the same random numbers on every run, so that a failure repeats.
FIXED_RANDOM = """{
  let state = 1;
  const next = () => state = state * 48271 % 2147483647;
  crypto.getRandomValues = numbers => {
    const bytes = new Uint8Array(numbers.buffer, numbers.byteOffset, numbers.byteLength);
    bytes.set(bytes.map(next));
    return numbers;
  };
}"""


class QuietHandler(http.server.SimpleHTTPRequestHandler):
    def log_message(self, *arguments):
        pass


class Tab:
    def __init__(self, commands, replies, address):
        self.commands, self.replies, self.address = commands, replies, address
        self.last_id, self.unread, self.session = 0, b"", {}
        target = self.send("Target.createTarget", url="about:blank")
        self.session = self.send("Target.attachToTarget", flatten=True, **target)
        self.send("Page.enable")
        self.send("Page.addScriptToEvaluateOnNewDocument", source=FIXED_RANDOM)

    def send(self, method, **params):
        """Sends a command of Chromium's DevTools protocol, and returns its result."""
        self.last_id += 1
        command = {"id": self.last_id, "method": method, "params": params, **self.session}
        self.commands.write(json.dumps(command).encode() + b"\0")
        self.commands.flush()
        while True:
            while b"\0" not in self.unread:
                assert select.select([self.replies], [], [], PATIENCE_IN_SECONDS)[0], f"{method} hung"
                piece = os.read(self.replies.fileno(), 1 << 20)
                assert piece, "Chromium has stopped"
                self.unread += piece
            text, self.unread = self.unread.split(b"\0", 1)
            reply = json.loads(text)
            if reply.get("id") == self.last_id:
                assert "error" not in reply, f"{method}: {reply['error']}"
                return reply["result"]

    def run(self, code):
        reply = self.send("Runtime.evaluate", expression=code, awaitPromise=True, returnByValue=True)
        assert "exceptionDetails" not in reply, f"{code}\n{reply['result'].get('description')}"
        return reply["result"].get("value")

    def wait_for(self, condition):
        deadline = time.monotonic() + PATIENCE_IN_SECONDS
        while not self.run(f"Boolean({condition})"):
            assert time.monotonic() < deadline, f"this never came true: {condition}"
            time.sleep(0.02)

    def wait_for_frame(self):
        self.run("new Promise(done => requestAnimationFrame(() => requestAnimationFrame(done)))")

    def set_media(self, features):
        features = [{"name": name, "value": value} for name, value in features.items()]
        self.send("Emulation.setEmulatedMedia", features=features)

    def load(self):
        self.send("Page.navigate", url=self.address)
        self.wait_for("document.querySelector('h1')")
        self.wait_for_frame()

    def start(self, desk=None):
        """Loads the page with this saved work, or with none."""
        self.load()
        self.run("localStorage.clear()")
        if desk:
            self.run(f"localStorage.setItem('{STORAGE_KEY}', {json.dumps(json.dumps({'desk': desk}))})")
        self.load()

    def click(self, selector):
        self.click_on(f"document.querySelector({json.dumps(selector)})")

    def press(self, label):
        """Clicks the first button whose label begins with this."""
        self.click_on(f"""[...document.querySelectorAll('button')].find(button =>
          button.checkVisibility() && (button.ariaLabel ?? button.innerText).startsWith({json.dumps(label)}))""")

    def click_on(self, element):
        self.wait_for(element)
        self.run(f"{element}.click()")
        self.wait_for_frame()


@contextlib.contextmanager
def open_tab():
    program = os.environ.get("CHROME") or os.environ.get("CHROME_PATH") or shutil.which("chromium")
    assert program, "put chromium on the PATH, or set CHROME_PATH"
    handler = functools.partial(QuietHandler, directory=os.environ["SITE"])
    with http.server.ThreadingHTTPServer(("127.0.0.1", 0), handler) as server:
        threading.Thread(target=server.serve_forever, daemon=True).start()
        with tempfile.TemporaryDirectory(ignore_cleanup_errors=True) as profile:
            # Chromium reads commands from descriptor 3, and answers on 4. Its sandbox won't start as
            # root, and it loads nothing but this site.
            chromium = subprocess.Popen(
                ["sh", "-c", 'exec "$@" 3<&0 4>&1 </dev/null >/dev/null 2>&1', "sh", program,
                 "--headless", "--no-sandbox", "--remote-debugging-pipe", f"--user-data-dir={profile}"],
                stdin=subprocess.PIPE, stdout=subprocess.PIPE)
            try:
                yield Tab(chromium.stdin, chromium.stdout, f"http://127.0.0.1:{server.server_port}/")
            finally:
                chromium.terminate()
                chromium.wait()
                server.shutdown()
