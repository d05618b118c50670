#!/usr/bin/env python3
"""Prints folding sheets to PDF from the built site, since a page test has no pages of paper."""
import base64, itertools, math, re, zlib
from chromium import open_tab

BLIZZARD = "needle-2-150_star-5-260_plate-6-100_star-6-50"
PAPERS = {"A4": (210, 297), "US Letter": (215.9, 279.4)}
INCH = 25.4
WHITE = "1 1 1"


def open_pattern(tab, recipe, has_holes):
    tab.visit(recipe)
    tab.click(".keepsakes button")
    if has_holes: tab.click("#holes")
    tab.finish_fading(".patterns")


def print_to_pdf(tab, paper, **settings):
    width, height = PAPERS[paper]
    reply = tab.call("Page.printToPDF", paperWidth=width / INCH, paperHeight=height / INCH, **settings)
    return base64.b64decode(reply["data"])


def page_count(pdf):
    return len(re.findall(rb"/Type /Page\b", pdf))


def drawing_in(pdf):
    return zlib.decompress(re.search(rb"stream\n(.*?)\nendstream", pdf, re.S)[1]).decode()


def printed_backgrounds(pdf):
    """The colors of the rectangles that are filled."""
    colors = set()
    for chosen in re.findall(r"(\S+ \S+ \S+) rg|\bre\s+f\b", drawing_in(pdf)):
        if chosen: color = chosen
        else: colors.add(color)
    return colors


def printed_lines(pdf):
    """The color of each straight line that's stroked, and its length in millimeters."""
    scales, numbers, pending, lines = [INCH / 72], [], [], []
    for word in drawing_in(pdf).split():
        if re.fullmatch(r"-?[\d.]+", word):
            numbers.append(float(word))
            continue
        if word == "q": scales.append(scales[-1])
        if word == "Q": scales.pop()
        if word == "cm": scales[-1] *= math.hypot(*numbers[:2])
        if word == "RG": color = numbers
        if word == "l": pending.append(math.dist(pen, numbers) * scales[-1])
        if word in ("m", "l"): pen = numbers
        if word == "S": lines += [(color, round(length, 1)) for length in pending]
        if word in ("S", "f", "f*", "n"): pending = []
        numbers = []
    return lines


def check_printing(tab, has_holes):
    open_pattern(tab, BLIZZARD, has_holes)
    for size, template_side in [(6, None), (16, None), (17, 89), (40, 204)]:
        tab.choose("size", size)
        for paper in PAPERS:
            # These are the margins that browsers begin with, in inches.
            for margin in [0.4, 0.5]:
                margins = {f"margin{side}": margin for side in ["Top", "Bottom", "Left", "Right"]}
                pdf = print_to_pdf(tab, paper, **margins)
                case = f"{size} cm on {paper}, with margins of {margin}{' and holes' * has_holes}"
                assert page_count(pdf) == 1, f"{case} isn't one page"
                colors, lengths = zip(*printed_lines(pdf))
                assert lengths[-1] == 50, f"{case} has a bar of {lengths[-1]} mm"
                assert not template_side or lengths.count(template_side) == 2, f"{case} has {lengths}"
                assert all(red <= blue for red, _, blue in colors), f"{case} has a left-out point"
                # The notch is drawn first, and has two of a hole's sides.
                assert (lengths[:2] == (5, 5)) == has_holes, f"{case} begins with {lengths[:2]}"


def inks(pdf):
    """Each color but white that's chosen for a line or a fill, in order."""
    return [color for color in re.findall(r"(\S+ \S+ \S+) (?:rg|RG)", drawing_in(pdf)) if color != WHITE]


def check_ink(tab, recipe, has_holes, sizes, papers):
    """Whatever the theme, and with Background graphics or without, a sheet is the same ink on white."""
    open_pattern(tab, recipe, has_holes)
    for size, paper in itertools.product(sizes, papers):
        tab.choose("size", size)
        tab.set_theme("light", is_forced=False)
        wanted = inks(print_to_pdf(tab, paper))
        for scheme, is_forced, has_backgrounds in itertools.product(["light", "dark"], *[[False, True]] * 2):
            tab.set_theme(scheme, is_forced)
            pdf = print_to_pdf(tab, paper, printBackground=has_backgrounds)
            case = f"{size} cm on {paper} in a {scheme} theme, with {is_forced=} and {has_backgrounds=}"
            assert inks(pdf) == wanted, f"{case} has the inks {inks(pdf)}"
            assert printed_backgrounds(pdf) == {WHITE}, f"{case} is on {printed_backgrounds(pdf)}"
            assert page_count(pdf) == 1, f"{case} isn't one page"
            assert printed_lines(pdf)[-1][1] == 50, f"{case} has the wrong bar"


if __name__ == "__main__":
    with open_tab() as tab:
        for has_holes in [False, True]:
            check_printing(tab, has_holes)
        check_ink(tab, "star-2-30", has_holes=False, sizes=[16, 40], papers=PAPERS)
        check_ink(tab, BLIZZARD, has_holes=True, sizes=[6, 16, 17, 40], papers=["A4"])
