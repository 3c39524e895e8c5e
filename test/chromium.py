"""Drives the built page in a headless Chromium, for the scripts beside this file."""
import fcntl
import functools
import http.server
import json
import os
import pathlib
import shutil
import signal
import subprocess
import sys
import tempfile
import threading
import time


class QuietHandler(http.server.SimpleHTTPRequestHandler):
    def log_message(self, *_):
        pass


class Tab:
    """A tab of a headless Chromium, which reads commands from descriptor 3 and answers on 4."""

    def __init__(self, program, folder):
        (their_input, commands), (answers, their_output) = os.pipe(), os.pipe()

        def connect():
            ends = [fcntl.fcntl(end, fcntl.F_DUPFD, 10) for end in (their_input, their_output)]
            os.dup2(ends[0], 3)
            os.dup2(ends[1], 4)

        # Chromium won't start as root with its sandbox on.
        flags = ["--no-sandbox"] if os.geteuid() == 0 else []
        self.process = subprocess.Popen(
            [program, "--headless", "--remote-debugging-pipe", f"--user-data-dir={folder}/profile"]
            + ["--disable-background-networking", "--window-size=1280,800", *flags],
            preexec_fn=connect,
            close_fds=False,
            start_new_session=True,
            stderr=subprocess.DEVNULL,
        )
        os.close(their_input)
        os.close(their_output)
        self.commands, self.answers, self.unread = commands, answers, b""
        self.count, self.session = 0, {}

    def open(self, address, downloads):
        self.send("Browser.setDownloadBehavior", behavior="allow", downloadPath=downloads)
        target = self.send("Target.createTarget", url=address)["targetId"]
        self.session = self.send("Target.attachToTarget", targetId=target, flatten=True)

    def close(self):
        os.killpg(self.process.pid, signal.SIGKILL)
        self.process.wait()

    def send(self, method, **params):
        self.count += 1
        command = {"id": self.count, "method": method, "params": params, **self.session}
        os.write(self.commands, json.dumps(command).encode() + b"\0")
        while True:
            while b"\0" not in self.unread:
                self.unread += os.read(self.answers, 65536) or sys.exit("Chromium has gone.")
            message, self.unread = self.unread.split(b"\0", 1)
            answer = json.loads(message)
            if answer.get("id") == self.count:
                return answer["result"] if "result" in answer else sys.exit(f"{method}: {answer}")

    def value(self, expression):
        answer = self.send("Runtime.evaluate", expression=expression, returnByValue=True)
        return answer["result"].get("value")

    def texts(self, selector):
        return self.value(f"[...document.querySelectorAll('{selector}')].map(it => it.textContent)")

    def click(self, label):
        button = f"""[...document.querySelectorAll("button:enabled")]
            .find(it => (it.ariaLabel ?? it.textContent) == "{label}")"""
        wait_for(lambda: self.value(f"Boolean({button})"))
        self.value(f"{button}.click()")

    def wait_for_frame(self):
        frame = "new Promise(done => requestAnimationFrame(() => setTimeout(done)))"
        self.send("Runtime.evaluate", expression=frame, awaitPromise=True)

    def compose(self, draft):
        end = len(draft)
        self.send("Input.imeSetComposition", text=draft, selectionStart=end, selectionEnd=end)

    def commit(self, text):
        self.send("Input.insertText", text=text)

    def tap(self, code, key, modifiers=0):
        for kind in ["rawKeyDown", "keyUp"]:
            self.send("Input.dispatchKeyEvent", type=kind, code=code, key=key, modifiers=modifiers)


def wait_for(condition):
    while not condition():
        time.sleep(0.05)


def expect(actual, expected):
    if actual != expected:
        sys.exit(f"expected {expected}\n but got {actual}")


def run(steps, time_limit):
    """Opens the page, and calls `steps` with its tab and the folder that downloads go to."""
    program = os.environ.get("CHROME_PATH") or os.environ.get("CHROME") or shutil.which("chromium")
    if not program:
        sys.exit("This needs Chromium, on the PATH or in CHROME_PATH.")

    signal.signal(signal.SIGALRM, lambda *_: sys.exit(f"It didn't finish in {time_limit} s."))
    signal.alarm(time_limit)
    with tempfile.TemporaryDirectory(ignore_cleanup_errors=True) as folder:
        tab = Tab(program, folder)
        try:
            handler = functools.partial(QuietHandler, directory=os.environ["SITE"])
            server = http.server.ThreadingHTTPServer(("127.0.0.1", 0), handler)
            threading.Thread(target=server.serve_forever, daemon=True).start()
            tab.open(f"http://127.0.0.1:{server.server_port}/", folder)
            steps(tab, pathlib.Path(folder))
        finally:
            tab.close()
