"""Opens the built page in a headless Chromium, for the scripts in test/."""
import base64, contextlib, functools, http.server, json, os, shutil, subprocess, tempfile
import threading, time


class Tab:
    """A tab of a headless Chromium, which reads commands on descriptor 3 and answers on 4."""

    def __init__(self, profile):
        program = os.environ.get("CHROME_PATH") or shutil.which("chromium")
        flags = ["--headless", "--no-sandbox", "--remote-debugging-pipe", f"--user-data-dir={profile}"]
        self.process = subprocess.Popen(
            ["sh", "-c", 'exec "$@" 3<&0 4>&1 >/dev/null 2>&1', "sh", program, *flags],
            stdin=subprocess.PIPE, stdout=subprocess.PIPE)
        self.unread, self.session = b"", {}
        target = self.call("Target.createTarget", url="about:blank")
        self.session = self.call("Target.attachToTarget", flatten=True, **target)

    def call(self, method, **params):
        command = {"id": 1, "method": method, "params": params, **self.session}
        self.process.stdin.write(json.dumps(command).encode() + b"\0")
        self.process.stdin.flush()
        while True:
            while b"\0" not in self.unread:
                more = self.process.stdout.read1()
                assert more, "Chromium has stopped"
                self.unread += more
            message, _, self.unread = self.unread.partition(b"\0")
            if "id" in (reply := json.loads(message)):
                return reply["result"]

    def wait_for(self, script):
        deadline = time.monotonic() + 90
        while not self.call("Runtime.evaluate", expression=script)["result"].get("value"):
            assert time.monotonic() < deadline, f"gave up waiting for {script}"
            time.sleep(0.1)

    def click(self, label):
        self.wait_for(f"""[...document.querySelectorAll("button:enabled")]
            .some(it => it.textContent.trim() == {json.dumps(label)} && (it.click(), true))""")

    def find_faces(self, count):
        """Takes the hints on the stage until this many faces are found."""
        for label in ["Mark the pivot", "Pin it for me"]:
            self.click(label)
        for found in range(1, count + 1):
            self.click("Find a face for me")
            self.wait_for(f"document.querySelectorAll('.finds button').length == {found}")

    def pdf(self, paper):
        width, height = (millimeters / 25.4 for millimeters in paper)
        printed = self.call("Page.printToPDF", paperWidth=width, paperHeight=height, printBackground=True)
        return base64.b64decode(printed["data"])


class Site(http.server.SimpleHTTPRequestHandler):
    def log_message(self, *_):
        pass


@contextlib.contextmanager
def open_page():
    handler = functools.partial(Site, directory=os.environ["SITE"])
    server = http.server.ThreadingHTTPServer(("127.0.0.1", 0), handler)
    threading.Thread(target=server.serve_forever, daemon=True).start()
    with tempfile.TemporaryDirectory(ignore_cleanup_errors=True) as profile:
        tab = Tab(profile)
        try:
            tab.call("Page.navigate", url=f"http://127.0.0.1:{server.server_port}/")
            yield tab
        finally:
            tab.process.terminate()
            tab.process.wait()
