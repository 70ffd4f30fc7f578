#!/usr/bin/env -S python3 -B
"""The page is never wider than a phone.

A phone widens the page to fit whatever sticks out, even for a moment of an animation, and leaves it
so. A narrow window doesn't, and nor does a page test's touch screen.
"""
import sys
import time

from browser import open_tab

# Notes the greatest width of any frame, from the moment that the page begins to load.
WATCH_WIDTH = """{
  window.widest = 0;
  window.noteWidth = () => widest = Math.max(widest, innerWidth, document.documentElement.scrollWidth);
  const watch = () => {
    if (document.querySelector('h1')) noteWidth();
    requestAnimationFrame(watch);
  };
  requestAnimationFrame(watch);
}"""


class Phone:
    def __init__(self, tab, width):
        self.tab, self.width, self.faults = tab, width, []
        tab.send("Emulation.setDeviceMetricsOverride", width=width, height=700, deviceScaleFactor=1, mobile=True)
        tab.send("Emulation.setTouchEmulationEnabled", enabled=True)
        tab.set_media({"prefers-reduced-motion": "no-preference"})

    def expect_fit(self, screen):
        widest = self.tab.run("noteWidth()")
        if widest != self.width:
            self.faults.append(f"On a phone {self.width} wide, {screen} is {widest} wide.")

    def expect_lasting_fit(self, screen, tab_label):
        self.expect_fit(screen)
        time.sleep(3)
        self.expect_fit(f"{screen}, a few seconds later,")
        self.tab.load()
        self.tab.press(tab_label)
        self.expect_fit(f"{screen}, after a reload,")


def finish_letter(phone):
    tab = phone.tab
    tab.start()
    tab.press("With the serial comma")
    for _ in range(6):
        tab.press("Check")
        tab.click("#next")
    tab.wait_for("document.querySelector('.stamp')")
    phone.expect_lasting_fit("a finished letter", "Letter")


def check_draft(phone):
    tab = phone.tab
    tab.start()
    for label in ["With the serial comma", "Proofread", "A trip", "Check"]:
        tab.press(label)
    tab.wait_for("document.querySelector('.stamp')")
    phone.expect_lasting_fit("a checked draft", "Proofread")


def main():
    faults = []
    with open_tab() as tab:
        tab.send("Page.addScriptToEvaluateOnNewDocument", source=WATCH_WIDTH)
        for width in [320, 375, 414]:
            phone = Phone(tab, width)
            finish_letter(phone)
            check_draft(phone)
            faults += phone.faults
    sys.exit("\n".join(faults) or 0)


main()
