#!/usr/bin/env python3
"""Has Chromium print the built page to PDF, and measures what lands on each sheet of paper.

The page tests can't do this, since they never split a page into sheets.
"""
import base64, contextlib, functools, http.server, json, os, re, shutil, subprocess, tempfile
import threading, time, zlib

PAPERS = {"A4": (210.0, 297.0), "Letter": (215.9, 279.4)}
MARGIN = 10.0


class Tab:
    """A tab of a headless Chromium, which reads commands on descriptor 3 and answers on 4."""

    def __init__(self, profile):
        program = os.environ.get("CHROME_PATH") or shutil.which("chromium")
        flags = ["--headless", "--no-sandbox", "--remote-debugging-pipe", f"--user-data-dir={profile}"]
        self.process = subprocess.Popen(
            ["sh", "-c", 'exec "$@" 3<&0 4>&1 >/dev/null 2>&1', "sh", program, *flags],
            stdin=subprocess.PIPE, stdout=subprocess.PIPE)
        self.unread, self.session = b"", {}
        target = self.call("Target.createTarget", url="about:blank")
        self.session = self.call("Target.attachToTarget", flatten=True, **target)

    def call(self, method, **params):
        command = {"id": 1, "method": method, "params": params, **self.session}
        self.process.stdin.write(json.dumps(command).encode() + b"\0")
        self.process.stdin.flush()
        while True:
            while b"\0" not in self.unread:
                more = self.process.stdout.read1()
                assert more, "Chromium has stopped"
                self.unread += more
            message, _, self.unread = self.unread.partition(b"\0")
            if "id" in (reply := json.loads(message)):
                return reply["result"]

    def wait_for(self, script):
        deadline = time.monotonic() + 90
        while not self.call("Runtime.evaluate", expression=script)["result"].get("value"):
            assert time.monotonic() < deadline, f"gave up waiting for {script}"
            time.sleep(0.1)

    def click(self, label):
        self.wait_for(f"""[...document.querySelectorAll("button:enabled")]
            .some(it => it.textContent.trim() == {json.dumps(label)} && (it.click(), true))""")

    def pdf(self, paper):
        width, height = (millimeters / 25.4 for millimeters in paper)
        printed = self.call("Page.printToPDF", paperWidth=width, paperHeight=height, printBackground=True)
        return base64.b64decode(printed["data"])


def pages_of(pdf):
    """The commands that draw each page."""
    pages = []
    for number in re.findall(rb"/Contents (\d+) 0 R", pdf):
        stream = re.search(rb"\n%s 0 obj.*?stream\n(.*)" % number, pdf, re.S)[1]
        pages.append(zlib.decompressobj().decompress(stream).decode("latin-1"))
    return pages


def strokes_in(content):
    """The straight lines that are stroked on a page, in millimeters from its lower left corner."""
    matrices, path, strokes, pen = [(25.4 / 72, 0, 0, 25.4 / 72, 0, 0)], [], [], None
    for *words, operator in filter(None, map(str.split, content.splitlines())):
        a, b, c, d, e, f = matrices[-1]
        if operator == "q":
            matrices.append(matrices[-1])
        elif operator == "Q":
            matrices.pop()
        elif operator == "cm":
            g, h, i, j, k, l = map(float, words[-6:])
            matrices[-1] = (g * a + h * c, g * b + h * d, i * a + j * c, i * b + j * d,
                            k * a + l * c + e, k * b + l * d + f)
        elif operator in ("m", "l", "c"):
            x, y = map(float, words[-2:])
            start, pen = pen, (x * a + y * c + e, x * b + y * d + f)
            if operator == "l":
                path.append((start, pen))
        elif operator in ("S", "f", "f*", "n"):
            strokes += path if operator == "S" else []
            path = []
    return strokes


def check_both_sizes(tab, room):
    for size, page_count in [("Small", 1), ("Large", 2)]:
        tab.click(size)
        tab.wait_for(f"document.querySelectorAll('.sheet svg').length == {page_count}")
        for name, paper in PAPERS.items():
            case = f"{size} on {name}, from {room}"
            pages = pages_of(tab.pdf(paper))
            assert len(pages) == page_count, f"{case}: {len(pages)} pages"
            for page in pages:
                colors = set(re.findall(r"(\S+ \S+ \S+) rg", page))
                assert colors <= {"0 0 0", "1 1 1"}, f"{case}: the film is tinted, by {colors}"
                strokes = strokes_in(page)
                spans = [(round(abs(p[0] - q[0]), 2), round(abs(p[1] - q[1]), 2)) for p, q in strokes]
                assert spans.count((50, 0)) == spans.count((0, 50)) == 1, f"{case}: {spans}"
                for end in (end for stroke in strokes for end in stroke):
                    assert all(MARGIN <= at <= side - MARGIN for at, side in zip(end, paper)), case
    tab.click("Close")


class Site(http.server.SimpleHTTPRequestHandler):
    def log_message(self, *_):
        pass


@contextlib.contextmanager
def open_page():
    handler = functools.partial(Site, directory=os.environ["SITE"])
    server = http.server.ThreadingHTTPServer(("127.0.0.1", 0), handler)
    threading.Thread(target=server.serve_forever, daemon=True).start()
    with tempfile.TemporaryDirectory(ignore_cleanup_errors=True) as profile:
        tab = Tab(profile)
        try:
            tab.call("Page.navigate", url=f"http://127.0.0.1:{server.server_port}/")
            yield tab
        finally:
            tab.process.terminate()
            tab.process.wait()


def main():
    with open_page() as tab:
        for label in ["Mark the pivot", "Pin it for me", "Find a face for me"]:
            tab.click(label)
        tab.wait_for("document.querySelectorAll('.finds button').length == 1")
        tab.click("Find a face for me")
        tab.click("Print this pair")
        check_both_sizes(tab, "the stage")
        tab.click("Make your own")
        tab.click("Print on film")
        check_both_sizes(tab, "the workshop")


if __name__ == "__main__":
    main()
