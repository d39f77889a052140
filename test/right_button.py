#!/usr/bin/env python3
"""Checks that only the mouse's main button drags on a chart. A page test can't hold another."""
from chromium import open_site

PLOT = """(plot => {
  plot.scrollIntoView({ block: 'center' });
  return plot.getBoundingClientRect().toJSON();
})(document.querySelector('.chart-company .plot'))"""


def audience_after_drag(tab, button):
    """Drags from a quarter of the way across the company's chart to three quarters."""
    plot = tab.run(PLOT)
    for kind, along in [("Pressed", 0.25), ("Moved", 0.75), ("Released", 0.75)]:
        x, y = plot["x"] + plot["width"] * along, plot["y"] + plot["height"] / 2
        tab.call("Input.dispatchMouseEvent", type=f"mouse{kind}", x=x, y=y, button=button, clickCount=1)
    return tab.run("document.querySelector('.statement hgroup p').textContent")


with open_site() as tab:
    tab.call("Emulation.setDeviceMetricsOverride", width=360, height=740, deviceScaleFactor=1, mobile=False)
    audience = audience_after_drag(tab, "right")
    assert audience == "Venue’s offer · 1,728 tickets · 60% full", audience
    audience = audience_after_drag(tab, "left")
    assert audience.endswith("· 75% full"), audience
