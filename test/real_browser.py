#!/usr/bin/env python3
"""Tries the built site in a real Chromium, which can be killed and has a service worker."""
import contextlib, functools, http.server, json, os, shutil, signal, subprocess, sys
import tempfile, threading, time, unittest

CHROMIUM = (
    os.environ.get("CHROME_PATH") or shutil.which("chromium") or shutil.which("google-chrome")
)
PATIENCE = 30  # seconds

UP_TO_THE_CUT = [
    "A bubble", "Square and clean", "An even glow", "Sharp and bright",
    "The scrap splices well", "There are no marks", "No glow", "Spend 35 mm", "Spend it",
]
THE_BULGE = ["A bulge", "An even glow", "Sharp and bright", "Evenly rounded"]
EVERY_FAULT = """poor_cleave dull_blade dirty_ends taut_tail dirty_grooves dirty_lens worn_electrodes
    hot_arc cold_arc overfeed clinging_coating cracked_glass off_center_core mismatch""".split()
OTHER_QUESTIONS = """ends cores jackets arc slack electrodes scrap_splice scrap_cleaves seating marks
    arc_test locator otdr restrip roll resplice""".split()
GAUGE = ".tail .gauge p > *"
AFTER_THE_CUT = ["5 retries left", "205 mm of tail, 35 mm a retry", "35 mm spent"]


class QuietHandler(http.server.SimpleHTTPRequestHandler):
    def log_message(self, *_):
        pass


@contextlib.contextmanager
def served_site():
    handler = functools.partial(QuietHandler, directory=os.environ["SITE"])
    with http.server.ThreadingHTTPServer(("127.0.0.1", 0), handler) as server:
        threading.Thread(target=server.serve_forever, daemon=True).start()
        try:
            yield f"http://127.0.0.1:{server.server_port}/"
        finally:
            server.shutdown()


class Browser:
    """One tab, driven over the DevTools pipe. Leaving its `with` block kills the browser."""

    def __init__(self, profile):
        # Chromium takes commands on descriptor 3, and replies on 4.
        self.process = subprocess.Popen(
            ["sh", "-c", 'exec "$@" 3<&0 4>&1 </dev/null >/dev/null 2>&1', "sh", CHROMIUM,
             "--headless", "--no-sandbox", "--disable-background-networking",
             "--remote-debugging-pipe", f"--user-data-dir={profile}"],
            stdin=subprocess.PIPE, stdout=subprocess.PIPE, start_new_session=True,
        )
        self.calls = 0
        self.tab = {}

    def __enter__(self):
        target = self.call("Target.createTarget", url="about:blank")
        self.tab = self.call("Target.attachToTarget", flatten=True, **target)
        return self

    def __exit__(self, *_):
        os.killpg(self.process.pid, signal.SIGKILL)
        self.process.communicate()

    def call(self, method, **params):
        self.calls += 1
        command = {"id": self.calls, "method": method, "params": params, **self.tab}
        self.process.stdin.write(json.dumps(command).encode() + b"\0")
        self.process.stdin.flush()
        while (reply := self.next_message()).get("id") != self.calls:
            pass
        return reply.get("result", {})

    def next_message(self):
        message = bytearray()
        while (byte := self.process.stdout.read(1)) != b"\0":
            assert byte, "Chromium has stopped"
            message += byte
        return json.loads(message)

    def wait_for(self, script, expected=True):
        deadline = time.monotonic() + PATIENCE
        while True:
            reply = self.call("Runtime.evaluate", expression=script, returnByValue=True)
            found = reply.get("result", {}).get("value")
            if found == expected:
                return
            assert time.monotonic() < deadline, f"{script} gave {found}, and not {expected}"
            time.sleep(0.1)

    def visit(self, address):
        self.call("Page.navigate", url=address)

    def expect_texts(self, selector, texts):
        self.wait_for(f"[...document.querySelectorAll('{selector}')].map(e => e.textContent)", texts)

    def click(self, label):
        self.wait_for(f"""[...document.querySelectorAll('button')]
            .some(button => button.textContent == '{label}' && (button.click(), true))""")

    def enter_tail(self, length):
        self.wait_for(f"""document.querySelector('input').select(),
            document.execCommand('insertText', false, '{length}')""")

    def start_key(self):
        self.enter_tail(240)
        self.click("Start the key")

    def open_saved(self, inquiry):
        text = json.dumps({"inquiry": inquiry}, separators=(",", ":"))
        self.wait_for(f"""Object.keys(localStorage).some(key => key.endsWith('/splice')
            && (localStorage.setItem(key, {json.dumps(text)}), true))""")
        self.call("Page.reload")

    def make_a_cut(self):
        for label in UP_TO_THE_CUT:
            self.click(label)
        self.expect_texts(GAUGE, AFTER_THE_CUT)


class RealBrowser(unittest.TestCase):
    def setUp(self):
        self.profile = tempfile.mkdtemp()
        self.addCleanup(shutil.rmtree, self.profile, ignore_errors=True)

    def test_a_cut_outlasts_a_browser_that_is_killed_five_seconds_later(self):
        with served_site() as address:
            with Browser(self.profile) as browser:
                browser.visit(address)
                browser.start_key()
                # Chromium writes a first save to disk in five seconds, and then holds later ones.
                time.sleep(7)
                browser.make_a_cut()
                time.sleep(5)
            with Browser(self.profile) as browser:
                browser.visit(address)
                browser.expect_texts(GAUGE, AFTER_THE_CUT)

    def test_after_one_visit_the_key_works_with_its_server_gone(self):
        with Browser(self.profile) as browser:
            with served_site() as address:
                browser.visit(address)
                browser.wait_for("navigator.serviceWorker.controller?.state", "activated")
            browser.visit("about:blank")
            browser.call("Network.clearBrowserCache")
            browser.visit(address)
            browser.start_key()
            browser.make_a_cut()

    def test_the_longest_tail_can_be_spent_a_millimeter_at_a_time(self):
        failure = {"purpose": {"retry": [EVERY_FAULT, "failed"]}, "length": 1}
        with served_site() as address, Browser(self.profile) as browser:
            browser.visit(address)
            browser.start_key()
            browser.open_saved({
                "tail": {"left": 1, "loss_per_retry": 1, "spent": 9998},
                "evidence": {"answers": []}, "cut_for": [], "cuts": [failure] * 9998,
            })
            browser.expect_texts(".spent", ["9998 mm spent"])
            for label in THE_BULGE + ["Can’t tell"] * 8 + ["I retried, and it worked", "Count it"]:
                browser.click(label)
            browser.expect_texts(".step h2", ["Spliced"])
            browser.click("Adjust")
            browser.enter_tail(120)
            browser.click("Save")
            browser.expect_texts(".outlook", ["120 mm of tail left"])
            browser.visit("about:blank")
            browser.visit(address)
            browser.expect_texts(".spent, .step h2", ["9999 mm spent", "Spliced"])
            browser.wait_for("document.querySelectorAll('.record li').length", 9999)

    def test_back_works_after_a_thousand_changes_to_a_full_list_of_answers(self):
        untold = [[question, "cant_tell"] for question in OTHER_QUESTIONS]
        bubble, bulge = ({"answers": [["joint", {"saw": it}]] + untold} for it in ["bubble", "bulge"])
        with served_site() as address, Browser(self.profile) as browser:
            browser.visit(address)
            browser.start_key()
            browser.open_saved({
                "tail": {"left": 240, "loss_per_retry": 35, "spent": 0},
                "evidence": bubble, "cut_for": [], "history": [bubble, bulge] * 500,
            })
            for standing in [6, 3] * 5:
                browser.expect_texts(".suspects [role=status]", [f"{standing} of 14 left"])
                browser.click("Back")


if __name__ == "__main__":
    if not CHROMIUM:
        with open(os.environ["SKIP_FILE"], "w") as skip:
            skip.write("There's no Chromium here.")
        sys.exit()
    unittest.main()
