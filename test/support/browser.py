"""The built page in Chromium, for what a page test can't reach: the font size, and the letters as
they're drawn. It needs only Python's own library."""
import contextlib
import fcntl
import functools
import http.server
import json
import os
import pathlib
import shutil
import subprocess
import sys
import tempfile
import threading

IN_PAGE = [pathlib.Path(__file__).with_name(name) for name in ("drive.js", "measure.js")]


class Tab:
    def __init__(self, commands, replies):
        self.commands, self.replies, self.count, self.session = commands, replies, 0, {}
        target = self.send("Target.createTarget", url="about:blank")
        self.session = self.send("Target.attachToTarget", flatten=True, **target)

    def send(self, method, **params):
        self.count += 1
        command = {"id": self.count, "method": method, "params": params, **self.session}
        self.commands.write(json.dumps(command).encode() + b"\0")
        self.commands.flush()
        reply = self.wait_for(lambda message: message.get("id") == self.count)
        if "error" in reply:
            raise RuntimeError(f"{method}: {reply['error']}")
        return reply["result"]

    def wait_for(self, is_wanted):
        return next(message for message in self.replies if is_wanted(message))

    def call(self, function, *arguments):
        """Calls one of the functions in drive.js or measure.js."""
        source = f"{function}(...{json.dumps(arguments)})"
        reply = self.send("Runtime.evaluate", expression=source, awaitPromise=True, returnByValue=True)
        if "exceptionDetails" in reply:
            raise RuntimeError(f"{function}: {reply['result'].get('description')}")
        return reply["result"].get("value")

    def set_window(self, font_size, width, height=740):
        """The font size is the one in the browser's settings."""
        self.send("Page.setFontSizes", fontSizes={"standard": font_size})
        self.send(
            "Emulation.setDeviceMetricsOverride",
            width=width, height=height, deviceScaleFactor=1, mobile=False,
        )


class QuietFiles(http.server.SimpleHTTPRequestHandler):
    def log_message(self, *_):
        pass


def messages(pipe):
    rest = b""
    while chunk := os.read(pipe, 1 << 20):
        *whole, rest = (rest + chunk).split(b"\0")
        yield from map(json.loads, whole)


@contextlib.contextmanager
def open_page():
    chromium = os.environ.get("CHROME_PATH") or shutil.which("chromium")
    if not chromium:
        sys.exit("This needs Chromium, on PATH or in CHROME_PATH.")

    files = functools.partial(QuietFiles, directory=os.environ["SITE"])
    server = http.server.ThreadingHTTPServer(("127.0.0.1", 0), files)
    threading.Thread(target=server.serve_forever, daemon=True).start()

    # Chromium reads commands from descriptor 3, and writes to 4.
    (its_input, commands), (replies, its_output) = os.pipe(), os.pipe()

    def place_pipes():
        spares = [fcntl.fcntl(pipe, fcntl.F_DUPFD_CLOEXEC, 10) for pipe in (its_input, its_output)]
        os.dup2(spares[0], 3)
        os.dup2(spares[1], 4)

    with tempfile.TemporaryDirectory(ignore_cleanup_errors=True) as profile:
        flags = ["--headless", "--remote-debugging-pipe", f"--user-data-dir={profile}"]
        if os.geteuid() == 0:
            flags.append("--no-sandbox")  # Chromium won't start as root without it.
        browser = subprocess.Popen(
            [chromium, *flags], preexec_fn=place_pipes, close_fds=False, stderr=subprocess.DEVNULL
        )
        os.close(its_input)
        os.close(its_output)
        try:
            tab = Tab(os.fdopen(commands, "wb"), messages(replies))
            tab.send("Page.enable")
            for script in IN_PAGE:
                tab.send("Page.addScriptToEvaluateOnNewDocument", source=script.read_text())
            stillness = [{"name": "prefers-reduced-motion", "value": "reduce"}]
            tab.send("Emulation.setEmulatedMedia", features=stillness)
            tab.send("Page.navigate", url=f"http://127.0.0.1:{server.server_port}/")
            tab.wait_for(lambda message: message.get("method") == "Page.loadEventFired")
            yield tab
        finally:
            browser.terminate()
            browser.wait()
            server.shutdown()


def finish(faults):
    for fault in faults[:40]:
        print(fault)
    sys.exit(f"{len(faults)} faults" if faults else 0)


def renamed(save, name):
    """The saved game, with this name for the living and for every ancestor."""
    game = json.loads(save)
    for life in [game["lineage"]["living"], *game["lineage"]["ancestors"]]:
        life["name"] = name
    return json.dumps(game)
