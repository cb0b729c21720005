#!/usr/bin/env python3
# Clicks Print the proof in a whole Chromium, and reads the count of pages off its print preview.
# A page test can't do that, since its browser has no preview.
import sys, time

from whole_chromium import open_site, wait_for

# The preview keeps its controls in nested shadow roots.
FIND = """(function find(root, selector) {
  return root.querySelector(selector) ?? [...root.querySelectorAll("*")]
    .map(it => it.shadowRoot && find(it.shadowRoot, selector)).find(it => it)
})"""


def print_and_cancel(chromium, page):
    box = chromium.read(page, """document.querySelector("[aria-label='Print the proof']")
        ?.getBoundingClientRect().toJSON()""")
    click = dict(x=box["x"] + 10, y=box["y"] + 10, button="left", clickCount=1)
    chromium.call(page, "Input.dispatchMouseEvent", type="mousePressed", **click)
    time.sleep(0.1)

    # The page answers nothing while the preview is up.
    chromium.send(page, "Input.dispatchMouseEvent", type="mouseReleased", **click)
    preview = chromium.attach("chrome://print")
    pages = chromium.read(preview, f"{FIND}(document, '.summary')?.textContent.trim()")
    cancel = f"{FIND}(document, '.cancel-button').click()"
    chromium.send(preview, "Runtime.evaluate", expression=cancel)
    wait_for("the preview to close", lambda: not chromium.target("chrome://print"))
    return pages


def main():
    with open_site() as (chromium, page):
        previews = [print_and_cancel(chromium, page) for _ in range(4)]

    # The sample has 19 pages, and its report takes one.
    if previews != ["20 pages"] * 4:
        sys.exit(f"the previews had {previews}")


main()
