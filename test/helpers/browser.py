# Serves the built site, and drives a real Chromium on it.
import contextlib, fcntl, functools, http.server, json, os, shutil, signal, socket, subprocess
import sys, tempfile, threading, time

from .waiting import wait_for

chromium = os.environ.get("CHROME_PATH") or shutil.which("chromium")
if not chromium:
    with open(os.environ["SKIP_FILE"], "w") as reason:
        reason.write("Chromium wasn't found")
    sys.exit()


class QuietFiles(http.server.SimpleHTTPRequestHandler):
    def log_message(self, *_):
        pass


class DevTools:
    """The DevTools protocol, whose messages each end in a zero byte."""

    def __init__(self, pipe):
        self.pipe, self.unread, self.sent = pipe, b"", 0

    def call(self, session, method, **params):
        self.sent += 1
        request = {"id": self.sent, "method": method, "params": params, **session}
        self.pipe.sendall(json.dumps(request).encode() + b"\0")
        while True:
            while b"\0" not in self.unread:
                self.unread += self.pipe.recv(65536) or sys.exit("Chromium has gone")
            message, self.unread = self.unread.split(b"\0", 1)
            reply = json.loads(message)
            if reply.get("id") == self.sent:
                return reply.get("result", {})


def storage_entry(key):
    """JavaScript for the place where the page keeps what it saves under this key."""
    return f"localStorage['stet-account/:unsent/{key}']"


class Tab:
    """A tab in a window of its own."""

    def __init__(self, tools):
        self.tools = tools
        target = tools.call({}, "Target.createTarget", url=url, newWindow=True)
        self.session = tools.call({}, "Target.attachToTarget", **target, flatten=True)

    def another_window(self):
        return Tab(self.tools)

    def call(self, method, **params):
        return self.tools.call(self.session, method, **params)

    def value_of(self, script):
        reply = self.call("Runtime.evaluate", expression=script, awaitPromise=True)
        return reply.get("result", {}).get("value")

    def words(self):
        return self.value_of("document.body.innerText")

    def repeat_until_true(self, script, what):
        wait_for(lambda: bool(self.value_of(script)), True,
                 lambda: f"That was waiting for {what!r} in {self.words()!r}")

    def wait_for_text(self, text):
        self.repeat_until_true(f"document.body.innerText.includes({json.dumps(text)})", text)

    def click(self, label):
        button = f"""[...document.querySelectorAll("button:enabled")]
            .find(button => button.innerText == {json.dumps(label)})"""
        self.repeat_until_true(f"{button}.click(), true", label)

    def choose(self, paths):
        field = self.call("Runtime.evaluate", expression="document.querySelector('[type=file]')")
        self.call("DOM.setFileInputFiles", files=paths, objectId=field["result"]["objectId"])

    def resize(self, width, height, pixel_ratio=1, is_phone=False):
        self.call("Emulation.setDeviceMetricsOverride",
                  width=width, height=height, deviceScaleFactor=pixel_ratio, mobile=is_phone)

    def reload(self):
        self.value_of("window.isStale = true")
        self.call("Page.reload")
        self.repeat_until_true("!window.isStale && !!document.querySelector('h1')", "a fresh page")

    def open_study(self, text):
        self.repeat_until_true("!!document.querySelector('h1')", "the page")
        self.value_of(f"{storage_entry('study')} = {json.dumps(text)}")
        self.reload()

    def saved(self, key):
        return self.value_of(storage_entry(key))

    def erase(self, key):
        self.value_of(f"delete {storage_entry(key)}")


@contextlib.contextmanager
def fresh_tab():
    """A tab in a browser that has nothing saved."""
    with new_profile() as profile, browser_on(profile) as tab:
        yield tab


@contextlib.contextmanager
def tab_until_killed(profile, alone=False):
    """The browser is killed afterward, and the next one on this profile shows what was kept."""
    with browser_on(profile, alone) as tab:
        yield tab
        # A save reaches the disk a moment after it's made.
        time.sleep(3)


def new_profile():
    return tempfile.TemporaryDirectory(ignore_cleanup_errors=True)


@contextlib.contextmanager
def browser_on(profile, alone=False):
    # Scripts run side by side, so one that times the page waits until no other has a browser open.
    machine = open(__file__)
    fcntl.flock(machine, fcntl.LOCK_EX if alone else fcntl.LOCK_SH)
    ours, theirs = socket.socketpair()
    ours.settimeout(60)
    # Chromium reads its commands from descriptor 3, and replies on 4.
    browser = subprocess.Popen(
        ["sh", "-c", 'exec "$@" 3<&0 4>&0 </dev/null', "sh", chromium, "--headless", "--no-sandbox",
         "--disable-background-networking", "--remote-debugging-pipe",
         f"--user-data-dir={profile}"],
        stdin=theirs, stderr=subprocess.DEVNULL, start_new_session=True)
    theirs.close()
    try:
        yield Tab(DevTools(ours))
    finally:
        os.killpg(browser.pid, signal.SIGKILL)
        browser.wait()
        machine.close()


files = functools.partial(QuietFiles, directory=os.environ["SITE"])
server = http.server.ThreadingHTTPServer(("127.0.0.1", 0), files)
threading.Thread(target=server.serve_forever, daemon=True).start()
url = f"http://127.0.0.1:{server.server_port}/"
