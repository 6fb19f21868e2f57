"""Drives the built site in a real Chromium, for what page tests can't do: tabs that run at the same
time, a crash, a storage that's really full, and the places of single words on the screen."""
import base64
import contextlib
import fcntl
import functools
import http.server
import json
import os
import signal
import subprocess
import tempfile
import threading
import time


class Site(http.server.SimpleHTTPRequestHandler):
    script_delay = 0

    def do_GET(self):
        if self.path.endswith(".js"):
            time.sleep(Site.script_delay)
        with contextlib.suppress(ConnectionError):
            super().do_GET()

    def log_message(self, *_):
        pass


@functools.cache
def origin():
    handler = functools.partial(Site, directory=os.environ["SITE"])
    server = http.server.ThreadingHTTPServer(("127.0.0.1", 0), handler)
    threading.Thread(target=server.serve_forever, daemon=True).start()
    return f"http://127.0.0.1:{server.server_port}"


def level(name, rooms, corridors, **rest):
    """A map as its file has it. The rooms are numbered from 1."""
    spots = [{"x": at % 3 * 300, "y": at // 3 * 300} for at in range(len(rooms))]
    return {
        "name": name,
        "rooms": [[at + 1, {"name": room, "spot": spots[at]}] for at, room in enumerate(rooms)],
        "corridors": list(enumerate(corridors, 1)),
        **rest,
    }


def link(map):
    return "/#map=" + base64.urlsafe_b64encode(json.dumps(map).encode()).decode().rstrip("=")


class Browser:
    """Has a fresh profile for the length of a `with`."""

    def __enter__(self):
        self.profile = tempfile.TemporaryDirectory(ignore_cleanup_errors=True)
        self.start()
        return self

    def __exit__(self, *_):
        self.kill()
        self.profile.cleanup()

    def start(self):
        (commands, self.commands), (self.replies, replies) = os.pipe(), os.pipe()

        def give_pipes():
            spares = [fcntl.fcntl(end, fcntl.F_DUPFD, 10) for end in (commands, replies)]
            for number, end in enumerate(spares, 3):
                os.dup2(end, number)

        program = os.environ.get("CHROME_PATH", "chromium")
        flags = ["--headless", "--no-sandbox", "--remote-debugging-pipe", "--window-size=1280,900"]
        self.process = subprocess.Popen(
            [program, *flags, f"--user-data-dir={self.profile.name}", "about:blank"],
            preexec_fn=give_pipes,
            close_fds=False,
            start_new_session=True,
            stdout=subprocess.DEVNULL,
            stderr=subprocess.DEVNULL,
        )
        os.close(commands)
        os.close(replies)
        self.count, self.unread = 0, b""

    def kill(self):
        with contextlib.suppress(ProcessLookupError):
            os.killpg(self.process.pid, signal.SIGKILL)
        self.process.wait()
        os.close(self.commands)
        os.close(self.replies)

    def restart(self, crashes):
        if not crashes:
            self.send("Browser.close")
            self.process.wait(30)
        self.kill()
        self.start()

    def send(self, method, session=None, **params):
        self.count += 1
        message = {"id": self.count, "method": method, "params": params}
        if session:
            message["sessionId"] = session
        os.write(self.commands, json.dumps(message).encode() + b"\0")

    def call(self, method, session=None, **params):
        self.send(method, session, **params)
        while True:
            while b"\0" not in self.unread:
                more = os.read(self.replies, 1 << 20)
                assert more, "Chromium has stopped"
                self.unread += more
            line, self.unread = self.unread.split(b"\0", 1)
            reply = json.loads(line)
            if reply.get("id") == self.count:
                return reply.get("result", {})

    def open(self, address="/"):
        tab = Tab(self)
        tab.start_loading(address)
        tab.wait_until("document.querySelector('.map-name')")
        return tab


class Tab:
    def __init__(self, browser):
        self.browser = browser
        target = browser.call("Target.createTarget", url="about:blank", background=True)
        self.session = browser.call("Target.attachToTarget", flatten=True, **target)["sessionId"]

    def call(self, method, **params):
        return self.browser.call(method, self.session, **params)

    def start_loading(self, address):
        self.browser.send("Page.navigate", self.session, url=origin() + address)

    def run(self, script):
        reply = self.call("Runtime.evaluate", expression=script, awaitPromise=True, returnByValue=True)
        assert "exceptionDetails" not in reply, reply
        return reply.get("result", {}).get("value")

    def wait_until(self, condition):
        self.call("Page.bringToFront")
        deadline = time.monotonic() + 30
        while not self.run(f"Boolean({condition})"):
            assert time.monotonic() < deadline, f"{condition} never came true"
            time.sleep(0.02)

    def act_on(self, selector, steps):
        """Runs `steps` with the element as `it`, and waits for the page to be drawn."""
        element = f"document.querySelector({json.dumps(selector)})"
        self.wait_until(element)
        self.run(f"(it => {{ {steps} }})({element}); new Promise(requestAnimationFrame)")

    def click(self, selector):
        self.act_on(selector, "it.scrollIntoView({block: 'nearest'})")
        box = self.run(f"document.querySelector({json.dumps(selector)}).getBoundingClientRect().toJSON()")
        x, y = box["x"] + box["width"] / 2, box["y"] + box["height"] / 2
        for step in ["mousePressed", "mouseReleased"]:
            self.call("Input.dispatchMouseEvent", type=step, x=x, y=y, button="left", clickCount=1)
        self.run("new Promise(requestAnimationFrame)")

    def choose(self, piece):
        """Selects a piece on the board."""
        self.act_on(piece, "it.dispatchEvent(new KeyboardEvent('keydown', {key: 'Enter', bubbles: true}))")

    def texts(self, selector):
        return self.run(f"[...document.querySelectorAll({json.dumps(selector)})].map(it => it.textContent)")
