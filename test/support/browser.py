"""Serves the built site on the loopback address, and drives it in Chromium through a pipe."""
import contextlib
import functools
import http.server
import json
import os
import shutil
import subprocess
import tempfile
import threading


def find_chromium():
    names = [os.environ.get("CHROME_PATH"), "chromium", "chrome-headless-shell", "google-chrome"]
    return next(filter(None, (shutil.which(name) for name in names if name)), None)


class Tab:
    def __init__(self, commands, replies):
        self.commands, self.replies = commands, replies
        self.unread, self.last_id, self.session = b"", 0, {}
        self.requests = []
        target = self.call("Target.createTarget", url="about:blank")
        self.session = self.call("Target.attachToTarget", flatten=True, **target)
        self.call("Network.enable")

    def call(self, method, **params):
        self.last_id += 1
        command = {"id": self.last_id, "method": method, "params": params, **self.session}
        os.write(self.commands, json.dumps(command).encode() + b"\0")
        while True:
            message = self.receive()
            if message.get("method") == "Network.requestWillBeSent":
                self.requests.append(message["params"]["request"]["url"])
            if message.get("id") == self.last_id:
                assert "result" in message, message
                return message["result"]

    def receive(self):
        while b"\0" not in self.unread:
            more = os.read(self.replies, 1 << 20)
            assert more, "Chromium has gone, or ran out of time."
            self.unread += more
        message, self.unread = self.unread.split(b"\0", 1)
        return json.loads(message)

    def run(self, script, **options):
        reply = self.call("Runtime.evaluate", expression=script, awaitPromise=True, **options)
        assert "exceptionDetails" not in reply, reply
        return reply["result"]

    def value(self, script):
        return self.run(script, returnByValue=True).get("value")

    def texts(self, selector):
        return self.value(f"[...document.querySelectorAll({selector!r})].map(it => it.textContent)")

    def draw(self):
        self.run("new Promise(done => requestAnimationFrame(() => setTimeout(done)))")

    def wait_until(self, is_ready):
        while not is_ready():
            self.run("new Promise(done => setTimeout(done, 20))")
        self.draw()

    def click(self, label):
        self.run(f"""[...document.querySelectorAll("button")]
            .find(it => (it.ariaLabel ?? it.textContent.trim()) == {label!r}).click()""")
        self.draw()

    def reload(self):
        self.call("Page.enable")
        self.call("Page.reload")
        while self.receive().get("method") != "Page.loadEventFired":
            pass
        self.wait_until(lambda: self.texts(".scoreboard"))

    def choose_file(self, path):
        field = self.run("document.querySelector('input[type=file]')")
        self.call("DOM.setFileInputFiles", files=[str(path)], objectId=field["objectId"])


class QuietHandler(http.server.SimpleHTTPRequestHandler):
    def log_message(self, *_):
        pass


@contextlib.contextmanager
def open_site(site, most_seconds):
    handler = functools.partial(QuietHandler, directory=site)
    server = http.server.ThreadingHTTPServer(("127.0.0.1", 0), handler)
    threading.Thread(target=server.serve_forever, daemon=True).start()
    (its_commands, commands), (replies, its_replies) = os.pipe(), os.pipe()
    with tempfile.TemporaryDirectory(ignore_cleanup_errors=True) as profile:
        # Chromium takes commands on descriptor 3, and answers on 4.
        chromium = subprocess.Popen(
            ["sh", "-c", 'exec "$@" 3<&0 4>&1 </dev/null >/dev/null 2>&1', "sh", find_chromium(),
             "--headless", "--no-sandbox", "--remote-debugging-pipe", "--window-size=1280,900",
             "--disable-background-networking", f"--user-data-dir={profile}"],
            stdin=its_commands, stdout=its_replies)
        os.close(its_commands)
        os.close(its_replies)
        deadline = threading.Timer(most_seconds, chromium.terminate)
        deadline.start()
        try:
            tab = Tab(commands, replies)
            tab.call("Page.navigate", url=f"http://127.0.0.1:{server.server_port}/")
            tab.wait_until(lambda: tab.texts(".scoreboard"))
            yield tab
        finally:
            deadline.cancel()
            chromium.terminate()
            chromium.wait()
            server.shutdown()
