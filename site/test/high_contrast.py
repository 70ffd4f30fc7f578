#!/usr/bin/env -S python3 -B
"""With forced colors on, she can still see where to tap, what she has changed and how it was marked.

Forced colors drop backgrounds and shadows, so this goes by pictures of the screen.
"""
import json
import sys

from browser import open_tab

# The least contrast that WCAG asks of a shape, and the fewest pixels that make one.
LEAST_CONTRAST = 3
LEAST_PIXELS = 8

# How many pixels stand out from the same pixel of another picture.
COUNT_DIFFERENCES = """async (first, second, leastContrast) => {
  const brightness = async png => {
    const picture = await createImageBitmap(new Blob([Uint8Array.from(atob(png), c => c.charCodeAt(0))]));
    const canvas = new OffscreenCanvas(picture.width, picture.height).getContext('2d');
    canvas.drawImage(picture, 0, 0);
    const bytes = canvas.getImageData(0, 0, picture.width, picture.height).data;
    const light = at => (bytes[at] / 255) ** 2.2;
    return Array.from({length: bytes.length / 4}, (_, pixel) =>
      0.05 + 0.2126 * light(4 * pixel) + 0.7152 * light(4 * pixel + 1) + 0.0722 * light(4 * pixel + 2));
  };
  const [ones, others] = [await brightness(first), await brightness(second)];
  return ones.filter((one, at) => Math.max(one / others[at], others[at] / one) >= leastContrast).length;
}"""


def sentence(*phrases):
    return {"phrases": [{"tag": tag, "words": words.split()} for tag, words in phrases]}


# It needs one comma, after "rains".
RAIN = sentence(("opening_clause", "if it rains"), ("main_clause", "we will stay inside"))
AFTER_RAINS = {"phrase": 1, "word": 0}


def desk(commas=(), is_checked=False, **rest):
    current = {"sentence": RAIN, "commas": list(commas)}
    letter = {"topic": "trip", "seed": 1, "date": "2027-03-01", "current": current, "is_checked": is_checked}
    return {"style": "serial_comma", "letter": letter, **rest}


def draft(drafted, commas):
    revision = {"drafted": drafted, "attempt": {"sentence": RAIN, "commas": commas}}
    return desk(proofreading={"topic": "trip", "seed": 1, "date": "2027-03-01", "revisions": [revision]})


def hunch(marks):
    trail = {"stet_version": 2, "marks": [{"role": "opening_clause"}] * marks, "slip_count": marks}
    return desk(notebook={"trails": [["bare_opening", trail]]})


class Viewer:
    def __init__(self, tab, scheme):
        self.tab, self.scheme, self.faults = tab, scheme, []
        tab.send("Emulation.setDeviceMetricsOverride", width=1000, height=1400, deviceScaleFactor=1, mobile=False)
        tab.set_media({"forced-colors": "active", "prefers-color-scheme": scheme, "prefers-reduced-motion": "reduce"})

    def open(self, work, *labels):
        self.tab.start(work)
        for label in labels:
            self.tab.press(label)

    def picture(self, selector, index=0):
        box = self.tab.run(f"""(() => {{
          const box = document.querySelectorAll({json.dumps(selector)})[{index}].getBoundingClientRect();
          return {{x: box.x + scrollX, y: box.y + scrollY, width: box.width, height: box.height, scale: 1}};
        }})()""")
        return self.tab.send("Page.captureScreenshot", clip=box)["data"]

    def differ(self, first, second):
        return self.tab.run(f"({COUNT_DIFFERENCES})('{first}', '{second}', {LEAST_CONTRAST})") >= LEAST_PIXELS

    def expect(self, is_so, fault):
        if not is_so:
            self.faults.append(f"In {self.scheme} forced colors, {fault}.")

    def is_drawn(self, selector, index=0):
        style = f"document.querySelectorAll({json.dumps(selector)})[{index}].style"
        shown = self.picture(selector, index)
        self.tab.run(f"{style}.opacity = 0")
        hidden = self.picture(selector, index)
        self.tab.run(f"{style}.opacity = ''")
        return self.differ(shown, hidden)


def every_empty_gap_is_drawn(viewer):
    empty = 'button.gap[aria-pressed="false"]'
    screens = [(desk(), ["Letter"]), (desk(), ["Pairs", "Dates"]), (draft([], []), ["Proofread"])]
    for work, labels in screens:
        viewer.open(work, *labels)
        count = viewer.tab.run(f"document.querySelectorAll('{empty}').length")
        is_drawn = count > 0 and all(viewer.is_drawn(empty, index) for index in range(count))
        viewer.expect(is_drawn, f"an empty gap isn't drawn on the {labels[0]} screen")


def a_comma_that_she_took_out_leaves_a_trace(viewer):
    viewer.open(draft([], []), "Proofread")
    always_empty = viewer.picture("#draft-0-2")
    viewer.open(draft([AFTER_RAINS], []), "Proofread")
    viewer.expect(viewer.differ(viewer.picture("#draft-0-2"), always_empty), "a comma taken out leaves no trace")


def a_comma_that_she_left_out_stands_out(viewer):
    viewer.open(desk([AFTER_RAINS], is_checked=True))
    put_in = viewer.picture(".ruled")
    viewer.open(desk(is_checked=True))
    viewer.expect(viewer.differ(viewer.picture(".ruled"), put_in), "a comma left out looks like one put in")


def two_marks_fill_two_bars(viewer):
    viewer.open(hunch(2), "My habits")
    first, second, third = [viewer.picture(".meter span", index) for index in range(3)]
    is_right = viewer.differ(first, third) and viewer.differ(second, third) and viewer.is_drawn(".meter span", 2)
    viewer.expect(is_right, "two marks don't fill two of three bars")


def main():
    faults = []
    with open_tab() as tab:
        for scheme in ["light", "dark"]:
            viewer = Viewer(tab, scheme)
            every_empty_gap_is_drawn(viewer)
            a_comma_that_she_took_out_leaves_a_trace(viewer)
            a_comma_that_she_left_out_stands_out(viewer)
            two_marks_fill_two_bars(viewer)
            faults += viewer.faults
    sys.exit("\n".join(faults) or 0)


if __name__ == "__main__":
    main()
