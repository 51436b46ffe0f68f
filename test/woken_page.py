#!/usr/bin/env python3
"""Back to play leads to the tab's last pond, even when Back has woken a page from the cache."""
from chromium import Tab

LINK = """document.querySelector('[aria-label="Back to play"]').getAttribute('href')"""


def come_back_from(tab, query):
    tab.visit(query)
    tab.run("history.back()")

    # `visit` marks the page that it leaves, and one that's loaded afresh has no mark.
    tab.wait_for("window.isOld")


with Tab() as tab:
    tab.visit("?pond=3")
    come_back_from(tab, "?pond=5")
    tab.visit("?workshop")
    tab.wait_for(LINK, "?pond=3")
    come_back_from(tab, "?pond=7")
    tab.wait_for(LINK, "?pond=7")
