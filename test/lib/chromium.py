"""Opens the built page in Chromium, for input that a page test can't give, such as a pen's."""
import contextlib, functools, http.server, json, os, shutil, subprocess, tempfile, threading, time


class QuietHandler(http.server.SimpleHTTPRequestHandler):
    def log_message(self, *_):
        pass


class Tab:
    def __init__(self, commands, replies):
        self.commands, self.replies, self.unread, self.count = commands, replies, b"", 0
        self.session = {}
        target = self.send("Target.createTarget", url="about:blank")
        self.session = self.send("Target.attachToTarget", **target, flatten=True)

    def send(self, method, **params):
        self.count += 1
        command = {"id": self.count, "method": method, "params": params, **self.session}
        os.write(self.commands, json.dumps(command).encode() + b"\0")
        while True:
            while b"\0" not in self.unread:
                more = os.read(self.replies, 1 << 16)
                assert more, "Chromium has gone"
                self.unread += more
            message, self.unread = self.unread.split(b"\0", 1)
            reply = json.loads(message)
            if reply.get("id") == self.count:
                assert "error" not in reply, reply
                return reply["result"]

    def ask(self, script):
        reply = self.send("Runtime.evaluate", expression=script, returnByValue=True, awaitPromise=True)
        assert "exceptionDetails" not in reply, reply
        return reply["result"].get("value")

    def visit(self, address):
        self.send("Page.navigate", url=address)
        deadline = time.time() + 60
        while not self.ask("!!document.querySelector('#paper')"):
            assert time.time() < deadline, "the page didn't load"
            time.sleep(0.05)


@contextlib.contextmanager
def served_site():
    handler = functools.partial(QuietHandler, directory=os.environ["SITE"])
    with http.server.ThreadingHTTPServer(("127.0.0.1", 0), handler) as server:
        threading.Thread(target=server.serve_forever, daemon=True).start()
        yield f"http://127.0.0.1:{server.server_port}/"
        server.shutdown()


@contextlib.contextmanager
def open_tab():
    program = os.environ.get("CHROME_PATH") or shutil.which("chromium")
    assert program, "Chromium isn't on PATH, and CHROME_PATH isn't set"
    (its_commands, commands), (replies, its_replies) = os.pipe(), os.pipe()
    with tempfile.TemporaryDirectory(ignore_cleanup_errors=True) as profile:
        # Chromium reads its commands from descriptor 3, and replies on 4.
        browser = subprocess.Popen(
            ["sh", "-c", 'exec "$@" 3<&0 4>&1 </dev/null >/dev/null', "sh", program, "--headless",
             "--no-sandbox", "--remote-debugging-pipe", "--window-size=1440,1000",
             f"--user-data-dir={profile}"],
            stdin=its_commands, stdout=its_replies, stderr=subprocess.DEVNULL)
        os.close(its_commands)
        os.close(its_replies)
        try:
            yield Tab(commands, replies)
        finally:
            browser.terminate()
            browser.wait()
