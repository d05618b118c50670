#!/usr/bin/env python3
"""Prints folding sheets to PDF from the built site, and times the dialog on a flake of 99 shots.

A page test can do neither, since it has no pages of paper and no real clock.
"""
import base64, functools, http.server, itertools, json, math, os, re, shutil, signal, subprocess
import tempfile, threading, zlib

BLIZZARD = "needle-2-150_star-5-260_plate-6-100_star-6-50"
LONGEST = "_".join(
    f"{['star', 'plate', 'needle'][(i + i // 7) % 3]}-{12 - i * i % 12}-{744 * (i + 1) % 3600}"
    for i in range(99))
PAPERS = {"A4": (210, 297), "US Letter": (215.9, 279.4)}
INCH = 25.4
WHITE = "1 1 1"


class Tab:
    """A tab in Chromium, driven by the DevTools protocol over a pipe."""

    def __init__(self, profile):
        program = os.getenv("CHROME_PATH") or os.getenv("CHROME") or shutil.which("chromium")
        self.browser = subprocess.Popen(
            ["sh", "-c", 'exec "$@" 3<&0 4>&1 >/dev/null 2>&1', "sh", program, "--headless",
             "--no-sandbox", "--disable-background-networking", "--remote-debugging-pipe",
             f"--user-data-dir={profile}"],
            stdin=subprocess.PIPE, stdout=subprocess.PIPE)
        self.session = {}
        target = self.call("Target.createTarget", url="about:blank")
        self.session = self.call("Target.attachToTarget", flatten=True, **target)
        self.call("Page.enable")

    def receive(self):
        message = bytearray()
        while (byte := self.browser.stdout.read(1)) != b"\0":
            assert byte, "Chromium has gone"
            message += byte
        return json.loads(message)

    def call(self, method, **params):
        request = {"id": 1, "method": method, "params": params, **self.session}
        self.browser.stdin.write(json.dumps(request).encode() + b"\0")
        self.browser.stdin.flush()
        while "id" not in (reply := self.receive()):
            pass
        assert "result" in reply and "exceptionDetails" not in reply["result"], reply
        return reply["result"]

    def step(self, script):
        """Runs the script, and returns the milliseconds until the next frame."""
        timed = f"""(async () => {{
            const start = performance.now();
            {script};
            await new Promise(requestAnimationFrame);
            return performance.now() - start;
        }})()"""
        return self.call("Runtime.evaluate", expression=timed, awaitPromise=True)["result"]["value"]

    def open_pattern(self, address, recipe):
        self.call("Page.addScriptToEvaluateOnNewDocument",
                  source=f"localStorage.clear(); localStorage.flake = '{json.dumps(recipe)}'")
        self.call("Page.navigate", url=address)
        while self.receive().get("method") != "Page.loadEventFired":
            pass
        button = "document.querySelector('.keepsakes button')"
        self.step(f"while (!{button}) await new Promise(requestAnimationFrame)")
        return self.step(f"{button}.click()")

    def choose(self, field, value):
        return self.step(f"""
            const field = document.getElementById('{field}');
            field.value = '{value}';
            for (const name of ['input', 'change']) field.dispatchEvent(new Event(name, {{ bubbles: true }}))""")

    def toggle_holes(self):
        return self.step("document.getElementById('holes').click()")

    def finish_fading(self):
        self.step("for (const fade of document.querySelector('.patterns').getAnimations()) fade.finish()")

    def set_theme(self, scheme, is_forced):
        self.call("Emulation.setEmulatedMedia", features=[
            {"name": "prefers-color-scheme", "value": scheme},
            {"name": "forced-colors", "value": "active" if is_forced else "none"}])

    def close(self):
        self.browser.terminate()
        self.browser.wait()


def print_to_pdf(tab, paper, **settings):
    width, height = PAPERS[paper]
    reply = tab.call("Page.printToPDF", paperWidth=width / INCH, paperHeight=height / INCH, **settings)
    return base64.b64decode(reply["data"])


def page_count(pdf):
    return len(re.findall(rb"/Type /Page\b", pdf))


def drawing_in(pdf):
    return zlib.decompress(re.search(rb"stream\n(.*?)\nendstream", pdf, re.S)[1]).decode()


def printed_backgrounds(pdf):
    """The colors of the rectangles that are filled."""
    colors = set()
    for chosen in re.findall(r"(\S+ \S+ \S+) rg|\bre\s+f\b", drawing_in(pdf)):
        if chosen: color = chosen
        else: colors.add(color)
    return colors


def printed_lines(pdf):
    """The color of each straight line that's stroked, and its length in millimeters."""
    scales, numbers, pending, lines = [INCH / 72], [], [], []
    for word in drawing_in(pdf).split():
        if re.fullmatch(r"-?[\d.]+", word):
            numbers.append(float(word))
            continue
        if word == "q": scales.append(scales[-1])
        if word == "Q": scales.pop()
        if word == "cm": scales[-1] *= math.hypot(*numbers[:2])
        if word == "RG": color = numbers
        if word == "l": pending.append(math.dist(pen, numbers) * scales[-1])
        if word in ("m", "l"): pen = numbers
        if word == "S": lines += [(color, round(length, 1)) for length in pending]
        if word in ("S", "f", "f*", "n"): pending = []
        numbers = []
    return lines


def check_printing(tab, address, has_holes):
    tab.open_pattern(address, BLIZZARD)
    if has_holes: tab.toggle_holes()
    tab.finish_fading()
    for size, template_side in [(6, None), (16, None), (17, 89), (40, 204)]:
        tab.choose("size", size)
        for paper in PAPERS:
            # These are the margins that browsers begin with, in inches.
            for margin in [0.4, 0.5]:
                margins = {f"margin{side}": margin for side in ["Top", "Bottom", "Left", "Right"]}
                pdf = print_to_pdf(tab, paper, **margins)
                case = f"{size} cm on {paper}, with margins of {margin}{' and holes' * has_holes}"
                assert page_count(pdf) == 1, f"{case} isn't one page"
                colors, lengths = zip(*printed_lines(pdf))
                assert lengths[-1] == 50, f"{case} has a bar of {lengths[-1]} mm"
                assert not template_side or lengths.count(template_side) == 2, f"{case} has {lengths}"
                assert all(red <= blue for red, _, blue in colors), f"{case} has a left-out point"
                # The notch is drawn first, and has two of a hole's sides.
                assert (lengths[:2] == (5, 5)) == has_holes, f"{case} begins with {lengths[:2]}"


def check_white_paper(tab, address):
    tab.open_pattern(address, "star-2-30")
    tab.finish_fading()
    for size in [16, 40]:
        tab.choose("size", size)
        for paper in PAPERS:
            pdf = print_to_pdf(tab, paper, printBackground=True)
            case = f"{size} cm on {paper}, with Background graphics"
            assert printed_backgrounds(pdf) == {WHITE}, f"{case} is on {printed_backgrounds(pdf)}"
            assert page_count(pdf) == 1, f"{case} isn't one page"
            assert printed_lines(pdf)[-1][1] == 50, f"{case} has the wrong bar"


def inks(pdf):
    """Each color but white that's chosen for a line or a fill, in order."""
    return [color for color in re.findall(r"(\S+ \S+ \S+) (?:rg|RG)", drawing_in(pdf)) if color != WHITE]


def check_ink(tab, address):
    """Neither the device's theme nor Background graphics changes what ink goes on a sheet."""
    tab.open_pattern(address, BLIZZARD)
    tab.toggle_holes()
    tab.finish_fading()
    for size in [6, 16, 17, 40]:
        tab.choose("size", size)
        tab.set_theme("light", is_forced=False)
        wanted = inks(print_to_pdf(tab, "A4"))
        for scheme, is_forced, has_backgrounds in itertools.product(["light", "dark"], *[[False, True]] * 2):
            tab.set_theme(scheme, is_forced)
            found = inks(print_to_pdf(tab, "A4", printBackground=has_backgrounds))
            case = f"{size} cm in a {scheme} theme, with {is_forced=} and {has_backgrounds=}"
            assert found == wanted, f"{case} has the inks {found}"


def check_speed(tab, address, has_holes):
    times = [tab.open_pattern(address, LONGEST)]
    if has_holes: times.append(tab.toggle_holes())
    for tool in ["every_point", "knife", "scissors", "childs_scissors"]:
        times += [tab.choose("tool", tool)] + [tab.choose("size", size) for size in [6, 16, 39, 40]]
    print(f"With 99 shots{' and holes' * has_holes}, the dialog's slowest answer took {max(times):.0f} ms.")
    assert max(times) < 2000


class QuietFiles(http.server.SimpleHTTPRequestHandler):
    def log_message(self, *_): pass


if __name__ == "__main__":
    signal.alarm(180)
    files = functools.partial(QuietFiles, directory=os.environ["SITE"])
    server = http.server.ThreadingHTTPServer(("127.0.0.1", 0), files)
    threading.Thread(target=server.serve_forever, daemon=True).start()
    with tempfile.TemporaryDirectory(ignore_cleanup_errors=True) as profile:
        tab = Tab(profile)
        address = f"http://127.0.0.1:{server.server_port}/"
        try:
            for check in [check_speed, check_printing]:
                for has_holes in [False, True]:
                    check(tab, address, has_holes)
            check_ink(tab, address)
            check_white_paper(tab, address)
        finally:
            tab.close()
