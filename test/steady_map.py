#!/usr/bin/env -S python3 -B
"""The map keeps its place and size, in windows whose scroll bars take up room."""
from support.chromium import Browser, Tab

MAP = ".map-sheet"


def three_clicks_dig_one_cell(browser, width, height):
    tab = Tab(browser, width, height)
    tab.open_example("Kreekrugpolder")
    tab.press("Lower")
    left, top, map_width, _ = start = tab.box(MAP)
    cell = map_width / 50
    x, y = left + 35 * cell - 2, top + 17.5 * cell
    tab.point_at(x, y)
    assert tab.texts(".readout")[0].startswith("AI18: ground −0.12 m")
    for _ in range(3):
        tab.click()

    assert tab.evaluate("innerWidth > document.body.clientWidth"), "the scroll bar takes no room"
    assert tab.texts(".comparison header p") == ["1 cell, 480 m³ dug"]
    assert tab.texts(".readout")[0].startswith("AI18: ground −0.42 m")
    tab.point_at(x + cell, y)
    assert tab.texts(".readout")[0].startswith("AJ18: ground −0.13 m")
    assert tab.box(MAP) == start
    for _ in range(3):
        tab.press("Undo")

    assert tab.texts(".comparison") == [] and tab.box(MAP) == start
    tab.close()


with Browser() as browser:
    three_clicks_dig_one_cell(browser, 1440, 900)
    three_clicks_dig_one_cell(browser, 1920, 993)
