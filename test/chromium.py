"""Just enough of Chromium's debugging protocol for a script to drive one tab, over a pipe."""
import json
import os
import select
import shutil
import subprocess
import time

PATH = os.environ.get("CHROME") or shutil.which("chromium") or shutil.which("google-chrome")
PATIENCE = 60  # seconds


class Tab:
    def __init__(self, profile):
        (commands, self.commands), (self.replies, replies) = os.pipe(), os.pipe()
        flags = ["--headless", "--remote-debugging-pipe", "--no-proxy-server", f"--user-data-dir={profile}"]
        flags += ["--disable-background-networking", "--window-size=1280,900"]
        if os.environ.get("STET_NO_BROWSER_SANDBOX"):
            flags.append("--no-sandbox")

        # Chromium reads commands from descriptor 3, and replies on 4.
        self.process = subprocess.Popen(
            ["sh", "-c", 'exec "$@" 3<&0 4>&1 </dev/null >/dev/null', "sh", PATH, *flags],
            stdin=commands, stdout=replies, stderr=subprocess.DEVNULL,
        )
        os.close(commands)
        os.close(replies)
        self.unread, self.last_id, self.session, self.errors = b"", 0, {}, []

    def __enter__(self):
        target = self.send("Target.createTarget", url="about:blank")
        self.session = self.send("Target.attachToTarget", flatten=True, **target)
        self.send("Runtime.enable")
        return self

    def __exit__(self, *_):
        self.process.terminate()
        self.process.wait()

    def send(self, method, **params):
        self.last_id += 1
        command = {"id": self.last_id, "method": method, "params": params, **self.session}
        os.write(self.commands, json.dumps(command).encode() + b"\0")
        while (message := self.receive()).get("id") != self.last_id:
            event = message.get("params", {})
            if "exceptionDetails" in event or event.get("type") == "error":
                self.errors.append(event)

        assert "error" not in message, message
        return message["result"]

    def receive(self):
        while b"\0" not in self.unread:
            assert select.select([self.replies], [], [], PATIENCE)[0], "the page hangs"
            chunk = os.read(self.replies, 1 << 16)
            assert chunk, "Chromium has stopped"
            self.unread += chunk

        message, self.unread = self.unread.split(b"\0", 1)
        return json.loads(message)

    def run(self, script):
        reply = self.send("Runtime.evaluate", expression=script, returnByValue=True, awaitPromise=True)
        assert "exceptionDetails" not in reply, reply
        return reply["result"].get("value")

    def visit(self, url):
        self.send("Page.navigate", url=url)

    def click(self, selector):
        self.run(f"document.querySelector({json.dumps(selector)}).click()")

    def type(self, selector, text):
        self.run(f"document.querySelector({json.dumps(selector)}).focus()")
        self.send("Input.insertText", text=text)

    def slide(self, selector, value):
        slider = f"document.querySelector({json.dumps(selector)})"
        self.run(f"{slider}.value = {value}; {slider}.dispatchEvent(new Event('input', {{bubbles: true}}))")

    def texts(self, selector):
        return self.run(f"[...document.querySelectorAll({json.dumps(selector)})].map(it => it.textContent)")

    def wait_for(self, selector, expected):
        """Waits until what the selector finds has just these texts, and has been drawn."""
        deadline = time.monotonic() + PATIENCE
        while (found := self.texts(selector)) != expected:
            assert time.monotonic() < deadline, f"{selector} has {found[:40]}, and not {expected[:40]}"
            time.sleep(0.02)

        self.run("new Promise(done => requestAnimationFrame(() => setTimeout(done)))")
        assert not self.errors, self.errors
