#!/usr/bin/env python3
"""Looks at the built site's pixels in high-contrast themes, which a page test can't turn on."""
import json
from chromium import open_tab

# For each match, this gives the pixels that stand out from its commonest color, by the 3 to 1 that
# WCAG asks of a picture.
FIND_INK = """async (png, selector) => {
    const bytes = Uint8Array.from(atob(png), letter => letter.charCodeAt(0));
    const picture = await createImageBitmap(new Blob([bytes]));
    const canvas = new OffscreenCanvas(picture.width, picture.height).getContext('2d');
    canvas.drawImage(picture, 0, 0);
    const linear = value => ((value / 255 + 0.055) / 1.055) ** 2.4;
    return [...document.querySelectorAll(selector)].map(element => {
        const box = element.getBoundingClientRect();
        const edges = [box.x, box.y, box.width, box.height].map(length => Math.round(length * devicePixelRatio));
        const { data, width } = canvas.getImageData(...edges);
        const lights = Array.from({ length: data.length / 4 }, (_, i) =>
            0.05 + 0.2126 * linear(data[4 * i]) + 0.7152 * linear(data[4 * i + 1]) + 0.0722 * linear(data[4 * i + 2]));
        const [[ground]] = [...Map.groupBy(lights, light => light)].sort((a, b) => b[1].length - a[1].length);
        return lights.flatMap((light, i) =>
            Math.max(light / ground, ground / light) >= 3 ? [[i % width, Math.floor(i / width)]] : []);
    });
}"""


def ink(tab, selector):
    png = tab.call("Page.captureScreenshot", optimizeForSpeed=True)["data"]
    script = f"({FIND_INK})({json.dumps(png)}, {json.dumps(selector)})"
    return tab.call("Runtime.evaluate", expression=script, awaitPromise=True, returnByValue=True)["result"]["value"]


def shape(pixels):
    """A star is solid if it has ink at its own center."""
    if not pixels: return " "
    center = [round(sum(along) / len(pixels)) for along in zip(*pixels)]
    return "★" if center in pixels else "☆"


def check_stars(tab, scheme, place, wanted):
    seen = "".join(shape(pixels) for pixels in ink(tab, f"{place} .stars span"))
    assert seen == "".join("★" * count + "☆" * (3 - count) for count in wanted), \
        f"in the {scheme} theme, {place} shows {seen} for {wanted}"


def shoot(tab, frost, bounces, degrees):
    tab.click(f".frosts button:nth-child({['plate', 'star', 'needle'].index(frost) + 1})")
    tab.choose("bounces", bounces)
    tab.choose("aim", degrees)
    tab.click(".actions .primary")
    tab.wait_for(".result")
    tab.finish_fading(".result")


def open_level(tab, number):
    tab.click(f".levels button:nth-child({number})")


def check_first_visit(tab, scheme):
    tab.visit("")
    tab.click("[role=tab]:last-of-type")
    shoot(tab, "plate", 1, 3)
    check_stars(tab, scheme, ".result", [0])
    check_stars(tab, scheme, ".levels", [0] * 12)
    tab.click(".result .primary")
    shoot(tab, "star", 1, 3)
    check_stars(tab, scheme, ".result", [1])
    open_level(tab, 2)
    check_stars(tab, scheme, ".levels", [1] + [0] * 11)


def check_every_count(tab, scheme):
    """Each bounce after the first earns a star on Doily, which is the third level."""
    tab.visit("")
    tab.click("[role=tab]:last-of-type")
    for stars in range(4):
        open_level(tab, 3)
        shoot(tab, "plate", stars + 1, 24)
        check_stars(tab, scheme, ".result", [stars])
        for number in [3, 1]:
            open_level(tab, number)
            check_stars(tab, scheme, ".levels", [0, 0, stars] + [0] * 9)


def check_pictures(tab, scheme):
    """The pointer shows all round the rim, and so does the picture on every button."""
    tab.visit("star-2-30")
    for mode in ["first", "last"]:
        tab.click(f"[role=tab]:{mode}-of-type")
        unseen = [i for i, pixels in enumerate(ink(tab, "button:enabled svg")) if len(pixels) < 50]
        assert not unseen, f"in the {scheme} theme, the buttons' pictures {unseen} can't be seen"
    for degrees in range(0, 360, 90):
        tab.choose("aim", degrees)
        [pixels] = ink(tab, ".pointer")
        assert len(pixels) > 200, f"in the {scheme} theme, the pointer can't be seen at {degrees}°"


if __name__ == "__main__":
    with open_tab() as tab:
        tab.call("Emulation.setDeviceMetricsOverride", width=1280, height=800, deviceScaleFactor=2, mobile=False)
        for scheme in ["light", "dark"]:
            tab.set_theme(scheme, is_forced=True)
            for check in [check_pictures, check_first_visit, check_every_count]:
                check(tab, scheme)
