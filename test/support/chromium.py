"""Drives the built site in a real Chromium, whose print dialog saves a PDF without asking."""
import fcntl
import functools
import http.server
import json
import os
import pathlib
import shutil
import subprocess
import tempfile
import threading
import time


def wait_for(what, find, seconds=120):
    deadline = time.monotonic() + seconds
    while not (found := find()):
        assert time.monotonic() < deadline, f"gave up waiting for {what}"
        time.sleep(0.05)
    return found


class QuietHandler(http.server.SimpleHTTPRequestHandler):
    def log_message(self, *_):
        pass


def save_prints_in(profile, folder):
    printer = {"id": "Save as PDF", "origin": "local", "account": ""}
    settings = {"version": 2, "recentDestinations": [printer], "isHeaderFooterEnabled": False}
    (profile / "Default").mkdir(parents=True)
    (profile / "Default/Preferences").write_text(json.dumps({
        "printing": {"print_preview_sticky_settings": {"appState": json.dumps(settings)}},
        "savefile": {"default_directory": str(folder)},
    }))


class Chromium:
    """One tab in a new profile, on the site that SITE names. Use it in a `with`."""

    def __enter__(self):
        handler = functools.partial(QuietHandler, directory=os.environ["SITE"])
        self.server = http.server.ThreadingHTTPServer(("127.0.0.1", 0), handler)
        threading.Thread(target=self.server.serve_forever, daemon=True).start()
        self.folder = pathlib.Path(tempfile.mkdtemp())
        save_prints_in(self.folder / "profile", self.folder)

        # DevTools reads commands from descriptor 3, and answers on 4.
        (its_input, commands), (answers, its_output) = os.pipe(), os.pipe()
        ends = [fcntl.fcntl(end, fcntl.F_DUPFD, 5) for end in (its_input, its_output)]
        program = os.environ.get("CHROME_PATH") or "chromium"
        self.process = subprocess.Popen(
            ["bash", "-c", f'exec "$@" 3<&{ends[0]} 4>&{ends[1]}', "-", program,
             "--remote-debugging-pipe", "--ozone-platform=headless", "--kiosk-printing",
             "--ozone-override-screen-size=1920,1200", "--no-first-run", "--lang=en-US",
             "--disable-background-networking", f"--user-data-dir={self.folder}/profile",
             *(["--no-sandbox"] if os.geteuid() == 0 else []), "about:blank"],
            pass_fds=ends, stdout=subprocess.DEVNULL, stderr=subprocess.DEVNULL)
        for end in [its_input, its_output, *ends]:
            os.close(end)
        self.commands, self.answers = open(commands, "wb"), open(answers, "rb", buffering=0)
        self.unread, self.last_id, self.session = b"", 0, None

        tab = self.send("Target.createTarget", url="about:blank")["targetId"]
        self.session = self.send("Target.attachToTarget", targetId=tab, flatten=True)["sessionId"]
        self.send("Page.navigate", url=f"http://127.0.0.1:{self.server.server_port}/")
        return self

    def __exit__(self, *_):
        self.process.terminate()
        self.process.wait()
        self.server.shutdown()
        shutil.rmtree(self.folder, ignore_errors=True)

    def send(self, method, **params):
        self.last_id += 1
        message = {"id": self.last_id, "method": method, "params": params}
        if self.session:
            message["sessionId"] = self.session
        self.commands.write(json.dumps(message).encode() + b"\0")
        self.commands.flush()
        while True:
            while b"\0" not in self.unread:
                more = self.answers.read(1 << 20)
                assert more, "Chromium has stopped"
                self.unread += more
            text, self.unread = self.unread.split(b"\0", 1)
            answer = json.loads(text)
            if answer.get("id") == self.last_id:
                assert "error" not in answer, answer
                return answer["result"]

    def run(self, script):
        answer = self.send("Runtime.evaluate", expression=script, returnByValue=True,
                           awaitPromise=True, userGesture=True)
        assert "exceptionDetails" not in answer, answer
        return answer["result"].get("value")

    def resize(self, width, height):
        self.send("Emulation.setDeviceMetricsOverride", width=width, height=height,
                  deviceScaleFactor=1, mobile=False)

    def click(self, label):
        find = f"[...document.querySelectorAll('button')].find(it => it.textContent == {label!r})"
        wait_for(label, lambda: self.run(f"!!{find}"))
        self.run(f"{find}.click()")

    def open_backup(self, plate):
        path = self.folder / "backup.json"
        path.write_text(json.dumps(plate))
        find = "document.querySelector('input[type=file]')"
        wait_for("the first screen", lambda: self.run(f"!!{find}"))
        field = self.send("Runtime.evaluate", expression=find)["result"]["objectId"]
        self.send("DOM.setFileInputFiles", files=[str(path)], objectId=field)

    def saved_pdf(self):
        """Waits for the print dialog to save its file, and takes it."""
        path = wait_for("a PDF", lambda: next(self.folder.glob("*.pdf"), None))
        wait_for("the PDF's end", lambda: path.read_bytes().rstrip().endswith(b"%%EOF"))
        pdf = path.read_bytes()
        path.unlink()
        return pdf
