#!/usr/bin/env python3
"""Times the cutting pattern's dialog on the built site, since a page test has no real clock."""
from chromium import open_tab

# The largest flake that's known. It was the best of 60 games of 99 shots, in which each shot was the
# one of many random ones that grew the most.
LARGEST_EDGES = 3192
LARGEST = "_".join("""
    needle-1-2554 star-12-1418 needle-12-1058 star-12-1538 needle-12-730 needle-12-520 plate-12-1902
    plate-12-606 needle-12-1728 star-12-1725 needle-12-3055 star-12-3462 star-12-1307 needle-12-1245
    plate-12-1640 needle-12-2447 plate-12-1005 plate-12-676 plate-12-707 star-12-1164 star-12-2856
    star-12-1365 needle-12-2569 needle-12-738 plate-12-3059 plate-12-3524 needle-12-2461
    needle-12-2350 plate-12-2447 plate-12-1032 star-12-3045 plate-12-2268 star-12-1880 plate-12-1902
    star-12-1363 plate-12-1852 plate-12-3181 needle-12-185 needle-12-760 needle-12-3313 star-12-2539
    star-12-481 needle-12-245 plate-12-1575 plate-12-3291 needle-12-47 needle-12-707 star-12-343
    needle-12-714 star-12-2510 star-12-491 plate-12-3138 plate-12-408 star-12-1972 needle-12-2204
    star-12-562 needle-12-2145 needle-12-3585 needle-12-1260 star-12-1486 needle-12-760
    needle-12-486 star-12-3010 needle-12-72 plate-12-2141 needle-12-1756 star-12-904 needle-12-3264
    plate-12-3561 plate-12-1894 needle-12-1303 needle-12-540 star-12-3013 needle-12-565
    plate-12-1614 needle-12-1634 needle-12-719 needle-12-178 needle-12-683 star-12-704 plate-12-1286
    needle-12-2516 plate-12-618 plate-12-3599 needle-12-695 plate-12-8 needle-12-2223 needle-12-2438
    needle-12-2355 needle-12-2395 needle-12-166 needle-12-1970 needle-12-1646 needle-12-3184
    plate-12-3077 star-12-2259 needle-12-29 needle-12-3070 star-12-22
""".split())


def check_speed(tab, has_holes):
    tab.visit(LARGEST)
    assert f"{LARGEST_EDGES:,}" in tab.text(".figures"), tab.text(".figures")
    times = [tab.click(".keepsakes button")]
    if has_holes: times.append(tab.click("#holes"))
    for tool in ["every_point", "knife", "scissors", "childs_scissors"]:
        times += [tab.choose("tool", tool)] + [tab.choose("size", size) for size in [6, 16, 39, 40]]
    print(f"With {LARGEST_EDGES} edges{' and holes' * has_holes}, the slowest answer took {max(times):.0f} ms.")
    assert max(times) < 2000


if __name__ == "__main__":
    with open_tab() as tab:
        for has_holes in [False, True]:
            check_speed(tab, has_holes)
