"""Drives the built site in Chromium, for what a page test's browser can't show."""
import functools
import http.server
import json
import os
import shutil
import subprocess
import tempfile
import threading
import time


class Files(http.server.SimpleHTTPRequestHandler):
    def log_message(self, *_):
        pass


class Tab:
    def __enter__(self):
        files = functools.partial(Files, directory=os.environ["SITE"])
        self.server = http.server.ThreadingHTTPServer(("127.0.0.1", 0), files)
        threading.Thread(target=self.server.serve_forever, daemon=True).start()
        self.profile = tempfile.mkdtemp()
        program = os.environ.get("CHROME_PATH") or os.environ.get("CHROME") or "chromium"

        # Chromium reads its commands from descriptor 3, and answers on 4.
        self.browser = subprocess.Popen(
            ["sh", "-c", 'exec "$@" 3<&0 4>&1 </dev/null >/dev/null 2>&1', "sh", program,
             "--headless", "--no-sandbox", "--remote-debugging-pipe",
             "--force-prefers-reduced-motion", f"--user-data-dir={self.profile}"],
            stdin=subprocess.PIPE, stdout=subprocess.PIPE)
        self.unread, self.serial, self.session = b"", 0, {}
        target = self.ask("Target.createTarget", url="about:blank")
        self.session = self.ask("Target.attachToTarget", flatten=True, **target)
        return self

    def __exit__(self, *_):
        # It quits when its commands end.
        self.browser.stdin.close()
        self.browser.wait()
        self.server.shutdown()
        shutil.rmtree(self.profile, ignore_errors=True)

    def ask(self, method, **params):
        self.serial += 1
        command = {"id": self.serial, "method": method, "params": params, **self.session}
        self.browser.stdin.write(json.dumps(command).encode() + b"\0")
        self.browser.stdin.flush()
        while True:
            while b"\0" not in self.unread:
                more = self.browser.stdout.read1()
                assert more, "Chromium has quit"
                self.unread += more
            text, self.unread = self.unread.split(b"\0", 1)
            reply = json.loads(text)
            if reply.get("id") == self.serial:
                if "error" in reply:
                    raise RuntimeError(reply["error"])
                return reply["result"]

    def run(self, script):
        reply = self.ask("Runtime.evaluate", expression=script, returnByValue=True)
        if "exceptionDetails" in reply:
            raise RuntimeError(reply["exceptionDetails"])
        return reply["result"].get("value")

    def wait_for(self, script, wanted=True):
        deadline = time.monotonic() + 30
        while True:
            try:
                seen = self.run(script)
            except RuntimeError as error:  # The page may be between documents.
                seen = error
            if seen == wanted:
                return
            assert time.monotonic() < deadline, f"{script} is {seen!r}, and not {wanted!r}"
            time.sleep(0.05)

    def visit(self, query):
        self.run("window.isOld = true")
        self.ask("Page.navigate", url=f"http://127.0.0.1:{self.server.server_port}/{query}")
        self.wait_for("!window.isOld && document.querySelector('#pond') != null")
