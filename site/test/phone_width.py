#!/usr/bin/env -S python3 -B
"""The page is never wider than a phone.

A phone widens the page to fit whatever sticks out, even for a moment of an animation, and leaves it
so. A narrow window doesn't, and nor does a page test's touch screen.
"""
import sys
import time

from browser import open_tab

# Notes the greatest width of any frame, from the moment that the page begins to load.
WATCH_WIDTH = """{
  window.widest = 0;
  window.noteWidth = () => widest = Math.max(widest, innerWidth, document.documentElement.scrollWidth);
  const watch = () => {
    if (document.querySelector('h1')) noteWidth();
    requestAnimationFrame(watch);
  };
  requestAnimationFrame(watch);
}"""

# Takes each animation through every stage, so that a slow machine can't skip its widest frame.
PLAY_ANIMATIONS = """{
  const animations = document.getAnimations();
  for (let step = 0; step <= 20; step++) {
    for (const it of animations) it.currentTime = it.effect.getComputedTiming().endTime * step / 20;
    noteWidth();
  }
  animations.forEach(it => it.cancel());
}"""


class Phone:
    def __init__(self, tab, width):
        self.tab, self.width, self.faults = tab, width, []
        tab.send("Emulation.setDeviceMetricsOverride", width=width, height=700, deviceScaleFactor=1, mobile=True)
        tab.send("Emulation.setTouchEmulationEnabled", enabled=True)
        tab.set_media({"prefers-reduced-motion": "no-preference"})

    def expect_fit(self, screen):
        widest = self.tab.run("noteWidth()")
        if widest != self.width:
            self.faults.append(f"On a phone {self.width} wide, {screen} is {widest} wide.")

    def expect_lasting_fit(self, screen, tab_label):
        self.expect_fit(screen)
        time.sleep(3)
        self.expect_fit(f"{screen}, a few seconds later,")
        self.tab.load()
        self.tab.press(tab_label)
        self.expect_fit(f"{screen}, after a reload,")

    def press(self, label):
        self.tab.press(label)
        self.expect_fit_throughout(f"the screen after “{label}”")

    def tap_every_gap(self):
        self.tab.run("document.querySelectorAll('button.gap').forEach(gap => gap.click())")
        self.tab.wait_for_frame()
        self.expect_fit_throughout("a screen with every gap tapped")

    def expect_fit_throughout(self, screen):
        self.tab.run(PLAY_ANIMATIONS)
        # The page stays wide, so only the first screen that's at fault is named.
        if not self.faults:
            self.expect_fit(screen)


def finish_letter(phone):
    tab = phone.tab
    tab.start()
    tab.press("With the serial comma")
    for _ in range(6):
        tab.press("Check")
        tab.click("#next")
    tab.wait_for("document.querySelector('.stamp')")
    phone.expect_lasting_fit("a finished letter", "Letter")


def check_draft(phone):
    tab = phone.tab
    tab.start()
    for label in ["With the serial comma", "Proofread", "A trip", "Check"]:
        tab.press(label)
    tab.wait_for("document.querySelector('.stamp')")
    phone.expect_lasting_fit("a checked draft", "Proofread")


def visit_every_screen(phone):
    """She puts in every comma or none, which earns her several habits and the most notes."""
    tab = phone.tab
    tab.send("Animation.setPlaybackRate", playbackRate=0)
    tab.start()
    phone.expect_fit_throughout("the first screen")
    phone.press("With the serial comma")
    for topic in ["An absence", "A meeting"]:
        for number in range(1, 7):
            if topic == "An absence":
                phone.tap_every_gap()
            phone.press("Check")
            phone.press("Next sentence" if number < 6 else "Finish the letter")
        phone.press("Comma after “Warm regards”")
        phone.press(topic)

    for label in ["Pairs", "Clauses with “who”"]:
        phone.press(label)
    for label in ["Next pair", "Next pair", "Finish the round"]:
        phone.tap_every_gap()
        phone.press("Check")
        phone.press(label)

    for label in ["Proofread", "A meeting"]:
        phone.press(label)
    phone.tap_every_gap()
    for label in ["Check", "A trip", "My habits", "Office style", "Start over"]:
        phone.press(label)
    tab.send("Animation.setPlaybackRate", playbackRate=1)


def main():
    faults = []
    with open_tab() as tab:
        tab.send("Page.addScriptToEvaluateOnNewDocument", source=WATCH_WIDTH)
        # The last two are a phone on its side, and a tablet that has room for two columns.
        for width in [320, 375, 414, 667, 960]:
            checks = [finish_letter, check_draft] if width <= 414 else []
            for check in checks + [visit_every_screen]:
                phone = Phone(tab, width)
                check(phone)
                faults += phone.faults
    sys.exit("\n".join(faults) or 0)


main()
