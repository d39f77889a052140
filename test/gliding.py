#!/usr/bin/env python3
"""Checks that a touch which stops the page gliding, after a flick, isn't taken for a tap.

The page's own tests wait for each scroll to end, so they can't land a finger during one.
"""
import time

from chromium import open_site, skip

# Notes whether the latest touch landed on a chart while the page was gliding.
WATCH = """addEventListener('touchstart', event => {
  window.stoppedOnChart = !event.cancelable && event.target.matches('.plot');
}, { passive: false })"""


def touch(tab, kind, *heights):
    points = [{"x": 120, "y": y} for y in heights]
    tab.call("Input.dispatchTouchEvent", type=f"touch{kind}", touchPoints=points)


def flick_and_stop(tab):
    tab.visit()
    tab.run(WATCH + "; document.querySelector('.plot').scrollIntoView({ block: 'center' })")
    time.sleep(0.3)
    touch(tab, "Start", 400)
    for y in [350, 300, 250]:
        touch(tab, "Move", y)
    touch(tab, "End")
    time.sleep(0.05)
    touch(tab, "Start", 400)
    touch(tab, "End")
    time.sleep(0.3)
    return tab.run("window.stoppedOnChart")


with open_site() as tab:
    tab.call("Emulation.setDeviceMetricsOverride", width=360, height=740, deviceScaleFactor=1, mobile=True)
    tab.call("Emulation.setTouchEmulationEnabled", enabled=True)

    # How far a flick carries depends on the machine's timing, so it may take several.
    if not any(flick_and_stop(tab) for _ in range(30)):
        skip("No flick kept the page gliding for long enough.")
    audience = tab.run("document.querySelector('.statement hgroup p').textContent")
    assert audience == "Venue’s offer · 1,728 tickets · 60% full", audience
