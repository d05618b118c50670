"""Opens the built site in Chromium, for the scripts beside this file."""
import contextlib, functools, http.server, json, os, shutil, signal, subprocess, tempfile, threading


class Tab:
    """A tab in Chromium, driven by the DevTools protocol over a pipe."""

    def __init__(self, profile, address):
        self.address = address
        program = os.getenv("CHROME_PATH") or os.getenv("CHROME") or shutil.which("chromium")
        self.browser = subprocess.Popen(
            ["sh", "-c", 'exec "$@" 3<&0 4>&1 >/dev/null 2>&1', "sh", program, "--headless",
             "--no-sandbox", "--disable-background-networking", "--remote-debugging-pipe",
             f"--user-data-dir={profile}"],
            stdin=subprocess.PIPE, stdout=subprocess.PIPE)
        self.unread = bytearray()
        self.session = {}
        target = self.call("Target.createTarget", url="about:blank")
        self.session = self.call("Target.attachToTarget", flatten=True, **target)
        self.call("Page.enable")

    def receive(self):
        while b"\0" not in self.unread:
            more = self.browser.stdout.read1()
            assert more, "Chromium has gone"
            self.unread += more
        message, _, self.unread = self.unread.partition(b"\0")
        return json.loads(message)

    def call(self, method, **params):
        request = {"id": 1, "method": method, "params": params, **self.session}
        self.browser.stdin.write(json.dumps(request).encode() + b"\0")
        self.browser.stdin.flush()
        while "id" not in (reply := self.receive()):
            pass
        assert "result" in reply and "exceptionDetails" not in reply["result"], reply
        return reply["result"]

    def step(self, script):
        """Runs the script, and returns the milliseconds until the next frame."""
        timed = f"""(async () => {{
            const start = performance.now();
            {script};
            await new Promise(requestAnimationFrame);
            return performance.now() - start;
        }})()"""
        return self.call("Runtime.evaluate", expression=timed, awaitPromise=True)["result"]["value"]

    def visit(self, recipe):
        """Opens the page with just this flake saved."""
        self.call("Page.addScriptToEvaluateOnNewDocument",
                  source=f"localStorage.clear(); localStorage.flake = '{json.dumps(recipe)}'")
        self.call("Page.navigate", url=self.address)
        while self.receive().get("method") != "Page.loadEventFired":
            pass
        self.wait_for(".keepsakes")

    def wait_for(self, selector):
        self.step(f"while (!document.querySelector('{selector}')) await new Promise(requestAnimationFrame)")

    def text(self, selector):
        script = f"document.querySelector('{selector}').innerText"
        return self.call("Runtime.evaluate", expression=script)["result"]["value"]

    def click(self, selector):
        return self.step(f"document.querySelector('{selector}').click()")

    def choose(self, field, value):
        return self.step(f"""
            const field = document.getElementById('{field}');
            field.value = '{value}';
            for (const name of ['input', 'change']) field.dispatchEvent(new Event(name, {{ bubbles: true }}))""")

    def finish_fading(self, selector):
        self.step(f"for (const fade of document.querySelector('{selector}').getAnimations()) fade.finish()")

    def set_theme(self, scheme, is_forced):
        """Reduced motion keeps the falling snow out of the picture."""
        self.call("Emulation.setEmulatedMedia", features=[
            {"name": "prefers-reduced-motion", "value": "reduce"},
            {"name": "prefers-color-scheme", "value": scheme},
            {"name": "forced-colors", "value": "active" if is_forced else "none"}])

    def close(self):
        self.browser.terminate()
        self.browser.wait()


class QuietFiles(http.server.SimpleHTTPRequestHandler):
    def log_message(self, *_): pass


@contextlib.contextmanager
def open_tab():
    signal.alarm(180)
    files = functools.partial(QuietFiles, directory=os.environ["SITE"])
    server = http.server.ThreadingHTTPServer(("127.0.0.1", 0), files)
    threading.Thread(target=server.serve_forever, daemon=True).start()
    with tempfile.TemporaryDirectory(ignore_cleanup_errors=True) as profile:
        tab = Tab(profile, f"http://127.0.0.1:{server.server_port}/")
        try:
            yield tab
        finally:
            tab.close()
