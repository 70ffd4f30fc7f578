#!/usr/bin/env -S python3 -B
"""With forced colors on, she can still see where to tap, what she has changed and how it was marked.

Forced colors drop backgrounds and shadows, so this goes by pictures of the screen.
"""
import itertools
import json
import sys

from browser import open_tab

# The least contrast that WCAG asks of a shape, and the fewest pixels that make one.
LEAST_CONTRAST = 3
LEAST_PIXELS = 8

# The usual colors have washes that are much fainter.
FAINTEST_WASH = 1.05

# How many pixels stand out from the same pixel of another picture.
COUNT_DIFFERENCES = """async (first, second, leastContrast) => {
  const brightness = async png => {
    const picture = await createImageBitmap(new Blob([Uint8Array.from(atob(png), c => c.charCodeAt(0))]));
    const canvas = new OffscreenCanvas(picture.width, picture.height).getContext('2d');
    canvas.drawImage(picture, 0, 0);
    const bytes = canvas.getImageData(0, 0, picture.width, picture.height).data;
    const light = at => (bytes[at] / 255) ** 2.2;
    return Array.from({length: bytes.length / 4}, (_, pixel) =>
      0.05 + 0.2126 * light(4 * pixel) + 0.7152 * light(4 * pixel + 1) + 0.0722 * light(4 * pixel + 2));
  };
  const [ones, others] = [await brightness(first), await brightness(second)];
  return ones.filter((one, at) => Math.max(one / others[at], others[at] / one) >= leastContrast).length;
}"""

# One of each kind of element that has no words, as its place among all the page's elements.
FIND_SHAPES = """[...new Map([...document.querySelectorAll('*')]
  .map((it, index) => [it, index])
  .filter(([it]) => it.closest('main') && !it.closest('svg') && !it.children.length && !it.textContent.trim())
  .filter(([it]) => it.checkVisibility() && it.offsetWidth && it.offsetHeight)
  .map(([it, index]) => [`<${it.localName} class="${it.className}">`, index]))]"""


def sentence(*phrases):
    return {"phrases": [{"tag": tag, "words": words.split()} for tag, words in phrases]}


# It needs one comma, after "rains".
RAIN = sentence(("opening_clause", "if it rains"), ("main_clause", "we will stay inside"))
AFTER_RAINS = {"phrase": 1, "word": 0}
AFTER_IF = {"phrase": 0, "word": 1}

# This takes no comma, though its phrases meet at the same gap.
RAIN_LAST = sentence(("main_clause", "we stay inside"), ("closing_clause", "if it rains"))


def desk(commas=(), is_checked=False, words=RAIN, **rest):
    current = {"sentence": words, "commas": list(commas)}
    letter = {"topic": "trip", "seed": 1, "date": "2027-03-01", "current": current, "is_checked": is_checked}
    return {"style": "serial_comma", "letter": letter, **rest}


def draft(drafted, commas):
    revision = {"drafted": drafted, "attempt": {"sentence": RAIN, "commas": commas}}
    return desk(proofreading={"topic": "trip", "seed": 1, "date": "2027-03-01", "revisions": [revision]})


def hunch(marks):
    slip = {"attempt": {"sentence": RAIN}, "decision": {"role": "opening_clause", "gap": AFTER_RAINS}}
    trail = {
        "stet_version": 2,
        "marks": [{"role": "opening_clause"}] * marks,
        "slip_count": marks,
        "latest_slips": [slip] * marks,
    }
    return desk(notebook={"trails": [["bare_opening", trail]]})


class Viewer:
    def __init__(self, tab, scheme):
        self.tab, self.scheme, self.faults = tab, scheme, []
        tab.send("Emulation.setDeviceMetricsOverride", width=1000, height=3000, deviceScaleFactor=1, mobile=False)
        self.force_colors(True)

    def force_colors(self, is_forced):
        self.tab.set_media({
            "forced-colors": "active" if is_forced else "none",
            "prefers-color-scheme": self.scheme,
            "prefers-reduced-motion": "reduce",
        })
        self.tab.wait_for_frame()

    def open(self, work, *labels):
        self.tab.start(work)
        for label in labels:
            self.tab.press(label)

    def picture(self, selector, index=0):
        box = self.tab.run(f"""(() => {{
          document.getAnimations().forEach(it => it.finish());
          const box = document.querySelectorAll({json.dumps(selector)})[{index}].getBoundingClientRect();
          return {{x: box.x + scrollX, y: box.y + scrollY, width: box.width, height: box.height, scale: 1}};
        }})()""")
        return self.tab.send("Page.captureScreenshot", clip=box)["data"]

    def differ(self, first, second, contrast=LEAST_CONTRAST):
        return self.tab.run(f"({COUNT_DIFFERENCES})('{first}', '{second}', {contrast})") >= LEAST_PIXELS

    def expect(self, is_so, fault):
        if not is_so:
            self.faults.append(f"In {self.scheme} forced colors, {fault}.")

    def is_drawn(self, selector, index=0, contrast=LEAST_CONTRAST):
        style = f"document.querySelectorAll({json.dumps(selector)})[{index}].style"
        shown = self.picture(selector, index)
        self.tab.run(f"{style}.opacity = 0")
        hidden = self.picture(selector, index)
        self.tab.run(f"{style}.opacity = ''")
        return self.differ(shown, hidden, contrast)


def every_empty_gap_is_drawn(viewer):
    empty = 'button.gap[aria-pressed="false"]'
    screens = [(desk(), ["Letter"]), (desk(), ["Pairs", "Dates"]), (draft([], []), ["Proofread"])]
    for work, labels in screens:
        viewer.open(work, *labels)
        count = viewer.tab.run(f"document.querySelectorAll('{empty}').length")
        is_drawn = count > 0 and all(viewer.is_drawn(empty, index) for index in range(count))
        viewer.expect(is_drawn, f"an empty gap isn't drawn on the {labels[0]} screen")


def a_comma_that_she_took_out_leaves_a_trace(viewer):
    viewer.open(draft([], []), "Proofread")
    always_empty = viewer.picture("#draft-0-2")
    viewer.open(draft([AFTER_RAINS], []), "Proofread")
    viewer.expect(viewer.differ(viewer.picture("#draft-0-2"), always_empty), "a comma taken out leaves no trace")


def a_comma_that_she_left_out_stands_out(viewer):
    viewer.open(desk([AFTER_RAINS], is_checked=True))
    put_in = viewer.picture(".ruled")
    viewer.open(desk(is_checked=True))
    viewer.expect(viewer.differ(viewer.picture(".ruled"), put_in), "a comma left out looks like one put in")


def two_marks_fill_two_bars(viewer):
    viewer.open(hunch(2), "My habits")
    first, second, third = [viewer.picture(".meter span", index) for index in range(3)]
    is_right = viewer.differ(first, third) and viewer.differ(second, third) and viewer.is_drawn(".meter span", 2)
    viewer.expect(is_right, "two marks don't fill two of three bars")


def every_shape_is_still_drawn(viewer):
    screens = [
        (None, []),
        (desk(), []),
        (desk([AFTER_IF], is_checked=True), []),
        (desk(), ["Pairs", "Before “and”"]),
        (desk(), ["Pairs", "Before “and”", "Check"]),
        (hunch(2), ["My habits"]),
        (desk(), ["Office style"]),
        (draft([AFTER_IF], []), ["Proofread"]),
        (draft([AFTER_IF], []), ["Proofread", "Check"]),
    ]
    seen = set()
    for work, labels in screens:
        viewer.force_colors(False)
        viewer.open(work, *labels)
        shapes = [(name, index) for name, index in viewer.tab.run(FIND_SHAPES) if name not in seen]
        drawn = [(name, index) for name, index in shapes if viewer.is_drawn("*", index, FAINTEST_WASH)]
        viewer.force_colors(True)
        for name, index in drawn:
            seen.add(name)
            viewer.expect(viewer.is_drawn("*", index), f"{name} isn't drawn")
    assert len(seen) >= 8, f"too few shapes were found: {seen}"


def no_two_states_of_a_gap_look_alike(viewer):
    comma = [AFTER_RAINS]
    screens = {
        "Letter": {
            "an empty gap": desk(),
            "a comma": desk(comma),
            "a right comma": desk(comma, is_checked=True),
            "a comma left out": desk(is_checked=True),
            "a gap that's rightly empty": desk(is_checked=True, words=RAIN_LAST),
            "a needless comma": desk(comma, is_checked=True, words=RAIN_LAST),
        },
        "Proofread": {
            "an empty gap": draft([], []),
            "the draft's comma": draft(comma, comma),
            "a comma put in": draft([], comma),
            "a comma taken out": draft(comma, []),
        },
    }
    for label, states in screens.items():
        pictures = {}
        for state, work in states.items():
            viewer.open(work, label)
            pictures[state] = viewer.picture(".gap", 2)
        for one, other in itertools.combinations(states, 2):
            # Checking changes the whole screen, so only states from one side of it can be confused.
            if states[one]["letter"]["is_checked"] == states[other]["letter"]["is_checked"]:
                viewer.expect(viewer.differ(pictures[one], pictures[other]), f"{one} looks like {other}")


def main():
    faults = []
    with open_tab() as tab:
        for scheme in ["light", "dark"]:
            viewer = Viewer(tab, scheme)
            every_empty_gap_is_drawn(viewer)
            a_comma_that_she_took_out_leaves_a_trace(viewer)
            a_comma_that_she_left_out_stands_out(viewer)
            two_marks_fill_two_bars(viewer)
            every_shape_is_still_drawn(viewer)
            no_two_states_of_a_gap_look_alike(viewer)
            faults += viewer.faults
    sys.exit("\n".join(faults) or 0)


if __name__ == "__main__":
    main()
