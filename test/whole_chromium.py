# Opens the built site in a whole Chromium, for what the page tests' browser lacks.
import contextlib, fcntl, functools, http.server, json, os, select, shutil, signal, subprocess, sys
import tempfile, threading, time

PATIENCE = 60  # seconds


class Chromium:
    """Speaks the DevTools protocol, which Chromium reads from file 3 and answers on file 4."""

    def __init__(self, program, profile, address):
        (theirs_in, self.requests), (self.replies, theirs_out) = os.pipe(), os.pipe()
        ends = [fcntl.fcntl(end, fcntl.F_DUPFD, 5) for end in (theirs_in, theirs_out)]
        self.process = subprocess.Popen(
            [program, "--ozone-platform=headless", "--ozone-override-screen-size=1440,900",
             "--window-size=1440,900", "--no-sandbox", "--no-first-run", "--disable-gpu",
             "--lang=en-US", "--remote-debugging-pipe", f"--user-data-dir={profile}", address],
            preexec_fn=lambda: (os.dup2(ends[0], 3), os.dup2(ends[1], 4)), close_fds=False,
            start_new_session=True, stdout=subprocess.DEVNULL, stderr=subprocess.DEVNULL)
        self.sent, self.unread = 0, b""

    def send(self, session, method, **params):
        self.sent += 1
        request = {"id": self.sent, "method": method, "params": params}
        if session:
            request["sessionId"] = session
        os.write(self.requests, json.dumps(request).encode() + b"\0")

    def call(self, session, method, **params):
        self.send(session, method, **params)
        while True:
            while b"\0" not in self.unread:
                if not select.select([self.replies], [], [], PATIENCE)[0]:
                    sys.exit(f"Chromium didn't answer {method}")
                self.unread += os.read(self.replies, 1 << 16)
            line, self.unread = self.unread.split(b"\0", 1)
            reply = json.loads(line)
            if reply.get("id") == self.sent:
                return reply.get("result", {})

    def target(self, address):
        targets = self.call(None, "Target.getTargets")["targetInfos"]
        return next((it["targetId"] for it in targets if it["url"].startswith(address)), None)

    def attach(self, address):
        target = wait_for(address, lambda: self.target(address))
        return self.call(None, "Target.attachToTarget", targetId=target, flatten=True)["sessionId"]

    def read(self, session, script):
        def look():
            answer = self.call(session, "Runtime.evaluate", expression=script, returnByValue=True)
            return answer.get("result", {}).get("value")

        return wait_for(script, look)


def wait_for(what, look):
    deadline = time.monotonic() + PATIENCE
    while not (found := look()):
        if time.monotonic() > deadline:
            sys.exit(f"gave up waiting for {what}")
        time.sleep(0.1)
    return found


class Files(http.server.SimpleHTTPRequestHandler):
    def log_message(self, *_):
        pass


@contextlib.contextmanager
def open_site():
    """Gives a Chromium and its session with the page, or else skips the script."""
    names = [os.environ.get("CHROME_PATH", ""), "chromium", "chromium-browser", "google-chrome"]
    program = next(filter(None, map(shutil.which, names)), None)
    if not program or "headless" in program or sys.platform != "linux":
        with open(os.environ["SKIP_FILE"], "w") as reason:
            reason.write("this needs a whole Chromium, on Linux")
        sys.exit(0)

    files = functools.partial(Files, directory=os.environ["SITE"])
    server = http.server.ThreadingHTTPServer(("127.0.0.1", 0), files)
    address = f"http://127.0.0.1:{server.server_port}/"
    with tempfile.TemporaryDirectory(ignore_cleanup_errors=True) as profile:
        chromium = Chromium(program, profile, address)
        threading.Thread(target=server.serve_forever, daemon=True).start()
        try:
            yield chromium, chromium.attach(address)
        finally:
            os.killpg(chromium.process.pid, signal.SIGKILL)
            chromium.process.wait()
