#!/usr/bin/env -S python3 -B
"""Your polders, as real tabs are closed, put to sleep, duplicated, left and killed."""
import time

from support.chromium import Browser, Tab


def eventually(condition):
    """Tabs hear of one another a moment later."""
    deadline = time.monotonic() + 20
    while not condition():
        assert time.monotonic() < deadline
        time.sleep(0.05)


def changed_counts(tab):
    tab.press("Your polders")
    items = tab.texts("[role=menuitem]")
    tab.press("Your polders")
    return sorted(int(item.split(", ")[1].split()[0]) for item in items)


def marks(tab):
    return tab.evaluate("Object.keys(localStorage).filter(key => key.startsWith('open/'))")


def dig(browser):
    tab = Tab(browser)
    tab.paste_heights("0 0.50 0.20 0.90 0.40")
    tab.press("Pond 1")
    tab.press("Lower 10 cm")
    return tab


def restore(tab, tab_count):
    tab.call("Page.bringToFront")
    eventually(lambda: len(marks(tab)) == tab_count)
    tab.settle()
    tab.press("Restore the ground")
    return changed_counts(tab)


def a_closed_tab_does_not_count(browser):
    dig(browser).close()
    assert restore(Tab(browser), 1) == [0]


def a_sleeping_tab_counts(browser):
    first, second = dig(browser), Tab(browser)
    first.call("Page.setWebLifecycleState", state="frozen")
    assert restore(second, 2) == [0, 1]


def a_duplicated_tab_counts(browser):
    first, second = dig(browser), Tab(browser)
    second.evaluate(f"sessionStorage.mark = '{first.evaluate('sessionStorage.mark')}'")
    second.visit()
    assert restore(second, 2) == [0, 1]


def a_page_that_was_killed_gives_way_to_the_next(browser):
    tab = dig(browser)
    tab.evaluate("Storage.prototype.removeItem = () => {}")  # So that it leaves its mark behind.
    tab.visit()
    assert restore(tab, 1) == [0]


def change_while_away(browser, list_size):
    first, second = dig(browser), Tab(browser)
    first.evaluate("window.is_same_page = true")
    first.call("Page.navigate", url=f"{browser.address}icon.svg")
    assert restore(second, 1) == [0]
    second.evaluate(f"""localStorage.shelf = JSON.stringify(
        {{ plans: Array({list_size}).fill(JSON.parse(localStorage.plan)) }})""")
    first.call("Page.bringToFront")
    first.call("Page.navigateToHistoryEntry",
               entryId=first.call("Page.getNavigationHistory")["entries"][-2]["id"])
    eventually(lambda: len(marks(second)) == 2)
    assert first.evaluate("window.is_same_page")
    return first


def going_back_lists_the_polder_again(browser):
    assert changed_counts(change_while_away(browser, 19)) == [0] * 19 + [1]


def going_back_to_a_full_list_names_the_polder(browser):
    tab = change_while_away(browser, 20)
    assert changed_counts(tab) == [0] * 20
    assert "“Your polder” is no longer in Your polders, which is full." in tab.texts("body")[0]


for check in [a_closed_tab_does_not_count, a_sleeping_tab_counts, a_duplicated_tab_counts,
              a_page_that_was_killed_gives_way_to_the_next, going_back_lists_the_polder_again,
              going_back_to_a_full_list_names_the_polder]:
    with Browser() as browser:
        check(browser)
