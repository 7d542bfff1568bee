#!/usr/bin/env -S python3 -B
"""The map keeps its place and size, in windows whose scroll bars take up room."""
import random
from concurrent.futures import ThreadPoolExecutor

from support.chromium import Browser, Tab

MAP = ".map-sheet"


def three_clicks_dig_one_cell(browser, width, height):
    tab = Tab(browser, width, height)
    tab.open_example("Kreekrugpolder")
    tab.press("Lower")
    left, top, map_width, _ = start = tab.box(MAP)
    cell = map_width / 50
    x, y = left + 35 * cell - 2, top + 17.5 * cell
    tab.point_at(x, y)
    assert tab.texts(".readout")[0].startswith("AI18: ground −0.12 m")
    for _ in range(3):
        tab.click()

    assert tab.evaluate("innerWidth > document.body.clientWidth"), "the scroll bar takes no room"
    assert tab.texts(".comparison header p") == ["1 cell, 480 m³ dug"]
    assert tab.texts(".readout")[0].startswith("AI18: ground −0.42 m")
    tab.point_at(x + cell, y)
    assert tab.texts(".readout")[0].startswith("AJ18: ground −0.13 m")
    assert tab.box(MAP) == start
    for _ in range(3):
        tab.press("Undo")

    assert tab.texts(".comparison") == [] and tab.box(MAP) == start
    tab.close()


TOOLS = ["Inspect", "Lower", "Raise", "Outlet", "Culvert"]
BUTTONS = ["Undo", "Undo", "Redo", "Deselect", "Pond 1", "Restore the ground",
           "Keep as the baseline", "Remove", "Use the whole edge", "Help"]


def nothing_moves_the_map(browser, width, height, example):
    """Works at random, with the page scrolled to anywhere that has some of the map in sight."""
    dice = random.Random(f"{width} {example}")
    tab = Tab(browser, width, height)
    if example == "too tall for the window":
        tab.paste_heights("\n".join(f"{row} 70 {dice.randrange(70)} 70" for row in range(64)))
    else:
        tab.open_example(example)
    tab.visit()  # So that Undo stays with this polder.
    for turn in range(20):
        tab.evaluate("scrollTo(0, 0)")
        _, top, _, map_height = tab.box(MAP)
        tab.evaluate(f"scrollTo(0, {dice.choice([0, 0.5, 1]) * (top + map_height - 40)})")
        tab.settle()
        left, top, map_width, map_height = start = tab.box(MAP)

        def check(deed):
            assert tab.box(MAP) == start, (width, height, example, turn, deed, start, tab.box(MAP))

        tool, button = dice.choice(TOOLS), dice.choice(BUTTONS)
        tab.press(tool)
        for _ in range(2):
            tab.point_at(left + dice.uniform(0.1, 0.8) * map_width,
                         dice.uniform(max(top, 0), min(top + map_height, height)))
            tab.click()
            check(tool)

        for label in [button, "Close", "Undo", "Deselect"][:dice.randint(2, 4)]:
            tab.press(label)
            check(label)

    tab.close()


def try_window(window):
    with Browser() as browser:
        for example in ["Two hollows", "Reigerpolder", "too tall for the window"]:
            nothing_moves_the_map(browser, *window, example)


with Browser() as browser:
    three_clicks_dig_one_cell(browser, 1440, 900)
    three_clicks_dig_one_cell(browser, 1920, 993)

with ThreadPoolExecutor() as pool:
    list(pool.map(try_window, [(1440, 900), (1920, 993), (1100, 770), (1366, 650), (390, 760)]))
