#!/usr/bin/env python3
"""Prints folding sheets to PDF from the built site, and times the dialog on a flake of 99 shots.

A page test can do neither, since it has no pages of paper and no real clock.
"""
import base64, itertools, math, re, zlib
from chromium import open_tab

BLIZZARD = "needle-2-150_star-5-260_plate-6-100_star-6-50"
LONGEST = "_".join(
    f"{['star', 'plate', 'needle'][(i + i // 7) % 3]}-{12 - i * i % 12}-{744 * (i + 1) % 3600}"
    for i in range(99))
PAPERS = {"A4": (210, 297), "US Letter": (215.9, 279.4)}
INCH = 25.4
WHITE = "1 1 1"


def open_pattern(tab, recipe):
    tab.visit(recipe)
    return tab.click(".keepsakes button")


def print_to_pdf(tab, paper, **settings):
    width, height = PAPERS[paper]
    reply = tab.call("Page.printToPDF", paperWidth=width / INCH, paperHeight=height / INCH, **settings)
    return base64.b64decode(reply["data"])


def page_count(pdf):
    return len(re.findall(rb"/Type /Page\b", pdf))


def drawing_in(pdf):
    return zlib.decompress(re.search(rb"stream\n(.*?)\nendstream", pdf, re.S)[1]).decode()


def printed_backgrounds(pdf):
    """The colors of the rectangles that are filled."""
    colors = set()
    for chosen in re.findall(r"(\S+ \S+ \S+) rg|\bre\s+f\b", drawing_in(pdf)):
        if chosen: color = chosen
        else: colors.add(color)
    return colors


def printed_lines(pdf):
    """The color of each straight line that's stroked, and its length in millimeters."""
    scales, numbers, pending, lines = [INCH / 72], [], [], []
    for word in drawing_in(pdf).split():
        if re.fullmatch(r"-?[\d.]+", word):
            numbers.append(float(word))
            continue
        if word == "q": scales.append(scales[-1])
        if word == "Q": scales.pop()
        if word == "cm": scales[-1] *= math.hypot(*numbers[:2])
        if word == "RG": color = numbers
        if word == "l": pending.append(math.dist(pen, numbers) * scales[-1])
        if word in ("m", "l"): pen = numbers
        if word == "S": lines += [(color, round(length, 1)) for length in pending]
        if word in ("S", "f", "f*", "n"): pending = []
        numbers = []
    return lines


def check_printing(tab, has_holes):
    open_pattern(tab, BLIZZARD)
    if has_holes: tab.click("#holes")
    tab.finish_fading(".patterns")
    for size, template_side in [(6, None), (16, None), (17, 89), (40, 204)]:
        tab.choose("size", size)
        for paper in PAPERS:
            # These are the margins that browsers begin with, in inches.
            for margin in [0.4, 0.5]:
                margins = {f"margin{side}": margin for side in ["Top", "Bottom", "Left", "Right"]}
                pdf = print_to_pdf(tab, paper, **margins)
                case = f"{size} cm on {paper}, with margins of {margin}{' and holes' * has_holes}"
                assert page_count(pdf) == 1, f"{case} isn't one page"
                colors, lengths = zip(*printed_lines(pdf))
                assert lengths[-1] == 50, f"{case} has a bar of {lengths[-1]} mm"
                assert not template_side or lengths.count(template_side) == 2, f"{case} has {lengths}"
                assert all(red <= blue for red, _, blue in colors), f"{case} has a left-out point"
                # The notch is drawn first, and has two of a hole's sides.
                assert (lengths[:2] == (5, 5)) == has_holes, f"{case} begins with {lengths[:2]}"


def check_white_paper(tab):
    open_pattern(tab, "star-2-30")
    tab.finish_fading(".patterns")
    for size in [16, 40]:
        tab.choose("size", size)
        for paper in PAPERS:
            pdf = print_to_pdf(tab, paper, printBackground=True)
            case = f"{size} cm on {paper}, with Background graphics"
            assert printed_backgrounds(pdf) == {WHITE}, f"{case} is on {printed_backgrounds(pdf)}"
            assert page_count(pdf) == 1, f"{case} isn't one page"
            assert printed_lines(pdf)[-1][1] == 50, f"{case} has the wrong bar"


def inks(pdf):
    """Each color but white that's chosen for a line or a fill, in order."""
    return [color for color in re.findall(r"(\S+ \S+ \S+) (?:rg|RG)", drawing_in(pdf)) if color != WHITE]


def check_ink(tab):
    """Neither the device's theme nor Background graphics changes what ink goes on a sheet."""
    open_pattern(tab, BLIZZARD)
    tab.click("#holes")
    tab.finish_fading(".patterns")
    for size in [6, 16, 17, 40]:
        tab.choose("size", size)
        tab.set_theme("light", is_forced=False)
        wanted = inks(print_to_pdf(tab, "A4"))
        for scheme, is_forced, has_backgrounds in itertools.product(["light", "dark"], *[[False, True]] * 2):
            tab.set_theme(scheme, is_forced)
            found = inks(print_to_pdf(tab, "A4", printBackground=has_backgrounds))
            case = f"{size} cm in a {scheme} theme, with {is_forced=} and {has_backgrounds=}"
            assert found == wanted, f"{case} has the inks {found}"


def check_speed(tab, has_holes):
    times = [open_pattern(tab, LONGEST)]
    if has_holes: times.append(tab.click("#holes"))
    for tool in ["every_point", "knife", "scissors", "childs_scissors"]:
        times += [tab.choose("tool", tool)] + [tab.choose("size", size) for size in [6, 16, 39, 40]]
    print(f"With 99 shots{' and holes' * has_holes}, the dialog's slowest answer took {max(times):.0f} ms.")
    assert max(times) < 2000


if __name__ == "__main__":
    with open_tab() as tab:
        for check in [check_speed, check_printing]:
            for has_holes in [False, True]:
                check(tab, has_holes)
        check_white_paper(tab)
        check_ink(tab)
