#!/usr/bin/env python3
# Clicks Print the proof in a whole Chromium, and reads the count of pages off its print preview.
# A page test can't do that, since its browser has no preview.
import fcntl, functools, http.server, json, os, select, shutil, signal, subprocess, sys
import tempfile, threading, time

PATIENCE = 60  # seconds

# The preview keeps its controls in nested shadow roots.
FIND = """(function find(root, selector) {
  return root.querySelector(selector) ?? [...root.querySelectorAll("*")]
    .map(it => it.shadowRoot && find(it.shadowRoot, selector)).find(it => it)
})"""


class Chromium:
    """Speaks the DevTools protocol, which Chromium reads from file 3 and answers on file 4."""

    def __init__(self, program, profile, address):
        (theirs_in, self.requests), (self.replies, theirs_out) = os.pipe(), os.pipe()
        ends = [fcntl.fcntl(end, fcntl.F_DUPFD, 5) for end in (theirs_in, theirs_out)]
        self.process = subprocess.Popen(
            [program, "--ozone-platform=headless", "--ozone-override-screen-size=1440,900",
             "--window-size=1440,900", "--no-sandbox", "--no-first-run", "--disable-gpu",
             "--lang=en-US", "--remote-debugging-pipe", f"--user-data-dir={profile}", address],
            preexec_fn=lambda: (os.dup2(ends[0], 3), os.dup2(ends[1], 4)), close_fds=False,
            start_new_session=True, stdout=subprocess.DEVNULL, stderr=subprocess.DEVNULL)
        self.sent, self.unread = 0, b""

    def send(self, session, method, **params):
        self.sent += 1
        request = {"id": self.sent, "method": method, "params": params}
        if session:
            request["sessionId"] = session
        os.write(self.requests, json.dumps(request).encode() + b"\0")

    def call(self, session, method, **params):
        self.send(session, method, **params)
        while True:
            while b"\0" not in self.unread:
                if not select.select([self.replies], [], [], PATIENCE)[0]:
                    sys.exit(f"Chromium didn't answer {method}")
                self.unread += os.read(self.replies, 1 << 16)
            line, self.unread = self.unread.split(b"\0", 1)
            reply = json.loads(line)
            if reply.get("id") == self.sent:
                return reply.get("result", {})

    def target(self, address):
        targets = self.call(None, "Target.getTargets")["targetInfos"]
        return next((it["targetId"] for it in targets if it["url"].startswith(address)), None)

    def attach(self, address):
        target = wait_for(address, lambda: self.target(address))
        return self.call(None, "Target.attachToTarget", targetId=target, flatten=True)["sessionId"]

    def read(self, session, script):
        def look():
            answer = self.call(session, "Runtime.evaluate", expression=script, returnByValue=True)
            return answer.get("result", {}).get("value")

        return wait_for(script, look)


def wait_for(what, look):
    deadline = time.monotonic() + PATIENCE
    while not (found := look()):
        if time.monotonic() > deadline:
            sys.exit(f"gave up waiting for {what}")
        time.sleep(0.1)
    return found


def print_and_cancel(chromium, page):
    box = chromium.read(page, """document.querySelector("[aria-label='Print the proof']")
        ?.getBoundingClientRect().toJSON()""")
    click = dict(x=box["x"] + 10, y=box["y"] + 10, button="left", clickCount=1)
    chromium.call(page, "Input.dispatchMouseEvent", type="mousePressed", **click)
    time.sleep(0.1)

    # The page answers nothing while the preview is up.
    chromium.send(page, "Input.dispatchMouseEvent", type="mouseReleased", **click)
    preview = chromium.attach("chrome://print")
    pages = chromium.read(preview, f"{FIND}(document, '.summary')?.textContent.trim()")
    cancel = f"{FIND}(document, '.cancel-button').click()"
    chromium.send(preview, "Runtime.evaluate", expression=cancel)
    wait_for("the preview to close", lambda: not chromium.target("chrome://print"))
    return pages


class Files(http.server.SimpleHTTPRequestHandler):
    def log_message(self, *_):
        pass


def main():
    names = [os.environ.get("CHROME_PATH", ""), "chromium", "chromium-browser", "google-chrome"]
    program = next(filter(None, map(shutil.which, names)), None)
    if not program or "headless" in program or sys.platform != "linux":
        with open(os.environ["SKIP_FILE"], "w") as reason:
            reason.write("this needs a whole Chromium, on Linux")
        return

    files = functools.partial(Files, directory=os.environ["SITE"])
    server = http.server.ThreadingHTTPServer(("127.0.0.1", 0), files)
    address = f"http://127.0.0.1:{server.server_port}/"
    with tempfile.TemporaryDirectory(ignore_cleanup_errors=True) as profile:
        chromium = Chromium(program, profile, address)
        threading.Thread(target=server.serve_forever, daemon=True).start()
        try:
            page = chromium.attach(address)
            previews = [print_and_cancel(chromium, page) for _ in range(4)]
        finally:
            os.killpg(chromium.process.pid, signal.SIGKILL)
            chromium.process.wait()

    # The sample has 19 pages, and its report takes one.
    if previews != ["20 pages"] * 4:
        sys.exit(f"the previews had {previews}")


main()
