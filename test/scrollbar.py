#!/usr/bin/env python3
"""Both screens fit beside a scrollbar that takes up room, which a page test's browser never has."""
from chromium import Tab

MEASURE = """(() => {
  const html = document.documentElement
  const box = selector => document.querySelector(selector)?.getBoundingClientRect()
  const shown = [...document.querySelectorAll('.millpond :is(canvas, figure, input, button, a)')]
  return {
    scrollbar: innerWidth - html.clientWidth,
    sideways: html.scrollWidth - html.clientWidth,
    hidden: shown.filter(it => {
      const {left, right} = it.getBoundingClientRect()
      return left < 0 || right > html.clientWidth
    }).map(it => it.id || it.ariaLabel || it.innerText),
    pictures: ['#target .mosaic', '#forecast .mosaic'].map(it => box(it)?.width ?? 0),
    pond: box('#pond').width,
  }
})()"""


def measure(tab, width, height):
    tab.ask("Emulation.setDeviceMetricsOverride",
            width=width, height=height, deviceScaleFactor=1, mobile=False)
    tab.wait_for("[innerWidth, innerHeight]", [width, height])
    return tab.run(MEASURE)


def fits(seen):
    picture, forecast = seen["pictures"]
    return seen["sideways"] == 0 and not seen["hidden"] and abs(picture - forecast) < 0.1


with Tab() as tab:
    for query in ["?pond=15", "?workshop"]:
        tab.visit(query)
        for size in [(683, 330), (667, 375), (640, 360)]:
            seen = measure(tab, *size)
            assert seen["scrollbar"] == 15 and fits(seen), (query, size, seen)
