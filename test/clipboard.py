#!/usr/bin/env python3
"""Dares a friend from a browser that refuses the clipboard, which a page test's never does."""
import time
from chromium import open_tab


if __name__ == "__main__":
    with open_tab() as tab:
        tab.visit("star-2-30")
        tab.step("navigator.clipboard.writeText = () => Promise.reject(new DOMException('', 'NotAllowedError'))")
        tab.click(".keepsakes button:last-child")
        for seconds in [1, 15]:
            time.sleep(seconds)
            assert f"Copy this link: {tab.address}?dare=9.star-2-30" in tab.text("body"), tab.text("body")
