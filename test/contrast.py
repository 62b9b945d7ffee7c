#!/usr/bin/env python3
"""Has Chromium show the built page with and without a high-contrast theme, and compares pictures.

The page tests can't do this, since they can't force colors.
"""
import json, sys

sys.dont_write_bytecode = True
from helpers.chromium import open_page


def value_of(tab, script):
    return tab.call("Runtime.evaluate", expression=script, returnByValue=True)["result"]["value"]


def set_theme(tab, forced, scheme):
    features = {"forced-colors": forced, "prefers-color-scheme": scheme, "prefers-reduced-motion": "reduce"}
    tab.call("Emulation.setEmulatedMedia",
             features=[{"name": name, "value": value} for name, value in features.items()])
    tab.wait_for("document.getAnimations().every(it => it.playState != 'running')")


def pictures(tab, selector):
    """A PNG of the middle of each match, which is clear of any round corners."""
    clips = value_of(tab, f"""[...document.querySelectorAll({json.dumps(selector)})]
        .map(it => it.getBoundingClientRect())
        .map(box => ({{x: box.x + 0.16 * box.width, y: box.y + 0.16 * box.height,
                       width: 0.68 * box.width, height: 0.68 * box.height, scale: 1}}))""")
    return [tab.call("Page.captureScreenshot", clip=clip)["data"] for clip in clips]


def check(tab, count, within="main"):
    """Each picture or meter looks the same under either theme, while the words follow it."""
    selector = f"{within} :is([role=img], [role=meter])"
    tab.wait_for(f"document.querySelectorAll({json.dumps(selector)}).length == {count}")
    for scheme in ["dark", "light"]:
        set_theme(tab, "none", scheme)
        usual, words = pictures(tab, selector), pictures(tab, "h2")
        set_theme(tab, "active", scheme)
        assert pictures(tab, selector) == usual, f"{selector} is changed by a {scheme} theme"
        assert pictures(tab, "h2") != words, f"the words don't follow a {scheme} theme"


def main():
    with open_page() as tab:
        tab.call("Emulation.setDeviceMetricsOverride", width=1280, height=1100, deviceScaleFactor=1, mobile=False)
        set_theme(tab, "none", "dark")
        tab.find_faces(1)
        check(tab, 2)
        tab.click("Make your own")
        tab.wait_for("document.querySelector('.easels:not(.weaving)') != null")
        check(tab, 4)
        tab.click("Print on film")
        check(tab, 1, within="dialog")
        tab.click("Large")
        check(tab, 2, within="dialog")


if __name__ == "__main__":
    main()
