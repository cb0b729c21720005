#!/usr/bin/env python3
# Clicks near the edge of Redo with a refused number in its field. The press brings up a notice,
# which mustn't move the button. A page test can't see that, since its browser has no scrollbars.
import sys, time

from whole_chromium import open_site


def find(label):
    return f"""document.querySelector("[aria-label='{label}']")"""


def click(chromium, page, element):
    """Returns how far the element moved between the press and the release."""
    def middle():
        box = chromium.read(page, f"{element}?.getBoundingClientRect().toJSON()")
        return box["x"] + box["width"] / 2, box["y"] + box["height"] / 2

    x, y = middle()
    mouse = dict(x=x + 10, y=y, button="left", clickCount=1)
    chromium.call(page, "Input.dispatchMouseEvent", type="mousePressed", **mouse)
    time.sleep(0.2)
    moved = round(middle()[0] - x)
    chromium.call(page, "Input.dispatchMouseEvent", type="mouseReleased", **mouse)
    return moved


def main():
    mark = find("No turn after Line 1")
    with open_site() as (chromium, page):
        click(chromium, page, mark)
        click(chromium, page, find("Undo"))
        chromium.read(page, f"!{find('Redo')}.disabled")
        click(chromium, page, """document.querySelector("input[max='240']")""")
        chromium.call(page, "Input.insertText", text="999")
        moved = click(chromium, page, find("Redo"))
        chromium.read(page, "document.querySelector('[role=alert]')?.textContent")
        is_marked = chromium.read(page, f"{mark}.ariaPressed")

    if (moved, is_marked) != (0, "true"):
        sys.exit(f"Redo moved by {moved} pixels, and the mark's aria-pressed is {is_marked}")


main()
