#!/usr/bin/env python3
"""Measures every amount that the built site shows for the largest plans, on screens of each layout.

A page test can measure an element, but not an amount in the middle of a sentence.
"""
import copy
import sys

from chromium import open_site

WIDTHS = [320, 360, 480, 639, 640, 768, 1055, 1056, 1100, 1400]
PARTS = ["Terms", "House", "Costs", "Forecast", "Red lines"]

# Opens a part of the editor, and says what's wrong with each amount and each number field.
MEASURE = r"""(async part => {
  [...document.querySelectorAll('[role=tab]')].find(tab => tab.textContent == part).click();
  await new Promise(done => requestAnimationFrame(done));
  const faults = [], seen = [];
  const spills = (box, element) => {
    const frame = element.closest('.panel, .stub').getBoundingClientRect();
    return box.left < frame.left || box.right > frame.right;
  };
  const note = (name, box, element) => {
    // A table that scrolls sideways shows each of its amounts in turn.
    const scroller = element.closest('table')?.parentElement;
    const scrolls = scroller && matchMedia('screen').matches && getComputedStyle(scroller).overflowX == 'auto';
    if (!scrolls && spills(box, element)) faults.push(`${name} spills out of its panel`);
    const cell = element.closest('td')?.getBoundingClientRect();
    if (cell && (box.left < cell.left - 1 || box.right > cell.right + 1)) faults.push(`${name} is wider than its cell`);
    const middle = box.top + box.height / 2, panel = element.closest('.panel, .stub');
    for (const [other, its, itsPanel] of seen) {
      if (itsPanel == panel && its.left < box.right && box.left < its.right && its.top < middle && middle < its.bottom) {
        faults.push(`${name} runs into ${other}`);
      }
    }
    seen.push([name, box, panel]);
  };

  for (const field of document.querySelectorAll('.number-field input')) {
    if (!field.checkVisibility()) continue;
    if (field.scrollWidth > field.clientWidth) faults.push(`${field.ariaLabel} is cut short`);
    if (field.parentElement.clientHeight > field.offsetHeight * 1.5) faults.push(`${field.ariaLabel} is on two lines`);
    note(field.ariaLabel, field.parentElement.getBoundingClientRect(), field);
  }

  // A field that has grown mustn't run into its neighbours.
  for (const control of document.querySelectorAll('.panel :is([type=range], .name-field, select, .icon)')) {
    if (control.checkVisibility()) note(control.ariaLabel, control.getBoundingClientRect(), control);
  }

  const texts = document.createTreeWalker(document.querySelector('main'), NodeFilter.SHOW_TEXT);
  for (let text; text = texts.nextNode();) {
    // A chart's labels move about over it, and have tests of their own.
    const element = text.parentElement;
    if (!element.checkVisibility() || element.closest('.plot')) continue;
    for (const amount of text.data.matchAll(/−?£\d[\d,]*\d(\.\d\d)?/g)) {
      const range = new Range(), name = `${amount[0]} in ${element.localName}.${element.className}`;
      range.setStart(text, amount.index);
      range.setEnd(text, amount.index + amount[0].length);
      if (new Set([...range.getClientRects()].map(box => box.top)).size > 1) faults.push(`${name} is broken`);
      else note(name, range.getBoundingClientRect(), element);
    }
  }

  for (const part of document.querySelectorAll('.panel, .seesaw, .risk-figures dl')) {
    if (part.scrollWidth > part.clientWidth + 1) faults.push(`${part.className} is overfull`);
  }

  if (document.documentElement.scrollWidth > innerWidth) faults.push('the page is too wide');
  return [seen.length, faults];
})"""


def largest_plan(sample):
    """Each field has the longest figure that it takes, or nearly, and so do the results."""
    plan, most = copy.deepcopy(sample), 9_888_888.88
    plan["run"].update(seats=1000, prices=[{"name": "All shows", "shows": 100, "ticket": 999.99}])
    plan["run"]["discounts"] = [{"name": "Friends", "off": 10.25, "take_up": 10.25}]
    for cost in plan["run"]["costs"]:
        cost["amount"] = most
    clauses = [
        {"fee": {"name": "Commission", "charge": {"of_takings": 10.25}}},
        {"fee": {"name": "Levy", "charge": {"per_ticket": 100.25}}},
        {"fee": {"name": "Licence", "charge": {"flat": most}}},
        {"guarantee": {"amount": most}},
        {"recovery": {"cost": 2, "cap": most}},
        {"percentage": {"rate": 40.25, "steps": [{"above": most, "rate": 30.25}]}},
    ]
    plan["deals"][0]["terms"] = [{"id": i, "clause": clause} for i, clause in enumerate(clauses)]
    plan["red_lines"] = {side: {"most_loss": most, "most_chance": 100} for side in ["company", "venue"]}
    return plan


def ruinous_plan(sample):
    """Fees of many times the takings give the longest debt that there can be."""
    plan = largest_plan(sample)
    fee = {"fee": {"name": "Fee", "charge": {"of_takings": 100}}}
    plan["deals"][0]["terms"] += [{"id": i, "clause": fee} for i in range(6, 80)]
    return plan


def measure(tab, case):
    faults = set()
    for media, width in [("screen", width) for width in WIDTHS] + [("print", 718)]:
        tab.call("Emulation.setEmulatedMedia", media=media)
        tab.call("Emulation.setDeviceMetricsOverride", width=width, height=900, deviceScaleFactor=1, mobile=False)
        tab.call("Emulation.setTouchEmulationEnabled", enabled=width < 640)
        for part in PARTS:
            count, found = tab.run(f"{MEASURE}('{part}')")
            assert count > 20, "The page's amounts weren't found."
            faults.update(f"{case}, {media} {width} wide: {fault}." for fault in found)
    return sorted(faults)


with open_site() as tab:
    sample = tab.sample_plan()
    faults = measure(tab, "The sample")
    for case, plan in [("The largest plan", largest_plan(sample)), ("A ruinous plan", ruinous_plan(sample))]:
        tab.visit(plan)
        tab.enter("Tickets sold", "100,000")
        faults += measure(tab, case)
        tab.enter("Guarantee to trade", "9,999,999.99")
        tab.enter("Tickets sold", "1")
        faults += measure(tab, f"{case}, traded and nearly empty")

print(*faults, sep="\n")
sys.exit(1 if faults else 0)
