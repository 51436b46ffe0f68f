#!/usr/bin/env python3
"""Both screens fit beside a scrollbar that takes up room, which a page test's browser never has."""
from chromium import Tab

MEASURE = """(() => {
  const html = document.documentElement
  const box = selector => document.querySelector(selector)?.getBoundingClientRect()
  const shown = [...document.querySelectorAll('.millpond :is(canvas, figure, input, button, a)')]
  return {
    scrollbar: innerWidth - html.clientWidth,
    sideways: html.scrollWidth - html.clientWidth,
    hidden: shown.filter(it => {
      const {left, right} = it.getBoundingClientRect()
      return left < 0 || right > html.clientWidth
    }).map(it => it.id || it.ariaLabel || it.innerText),
    pictures: ['#target .mosaic', '#forecast .mosaic'].map(it => box(it)?.width ?? 0),
    pond: box('#pond').width,
  }
})()"""


def measure(tab, width, height):
    tab.ask("Emulation.setDeviceMetricsOverride",
            width=width, height=height, deviceScaleFactor=1, mobile=False)
    tab.wait_for("[innerWidth, innerHeight]", [width, height])
    return tab.run(MEASURE)


def fits(seen):
    picture, forecast = seen["pictures"]
    return seen["sideways"] == 0 and not seen["hidden"] and abs(picture - forecast) < 0.1


with Tab() as tab:
    for query in ["?pond=15", "?workshop"]:
        tab.visit(query)
        for size in [(683, 330), (667, 375), (640, 360)]:
            seen = measure(tab, *size)
            assert seen["scrollbar"] == 15 and fits(seen), (query, size, seen)

        # These lie on both sides of each size at which the layout changes, and between them.
        for width in [320, 360, 480, 607, 608, 640, 700, 768, 769, 844, 930, 1024, 1025, 1366]:
            for height in [300, 390, 480, 544, 545, 704, 705, 900]:
                seen = measure(tab, width, height)
                assert fits(seen), (query, width, height, seen)

    # Where scrollbars take up no room, the pond has all that it can.
    ponds = [(683, 330, 299), (667, 375, 283), (640, 360, 256), (844, 390, 382)]
    tab.ask("Emulation.setScrollbarsHidden", hidden=True)
    for query in ["?pond=15", "?workshop"]:
        tab.visit(query)
        for width, height, pond in ponds:
            seen = measure(tab, width, height)
            assert seen["scrollbar"] == 0 and seen["pond"] == pond and fits(seen), (query, seen)
