#!/usr/bin/env python3
"""Times the search for room for a deal on the built site, and checks that the page isn't frozen.

A page test has no real worker, so only this shows that the search is off the page's thread.
"""
from chromium import open_site


def slowest_plan():
    """It has as many tickets, cases, deals, terms, costs and steps as a plan with figures may."""
    costs = [
        {"id": i, "name": f"Cost {i}", "side": ["company", "venue"][i % 2], "amount": 1000.01}
        for i in range(60)
    ]
    steps = [{"above": (i + 1) * 1_000_000, "rate": 10 + i} for i in range(8)]
    clauses = (
        [{"fee": {"name": "Fee", "charge": {"of_remainder": 0.5}}}] * 18
        + [{"guarantee": {"amount": 5_000_000}}]
        + [{"recovery": {"cost": cost["id"]}} for cost in costs]
        + [{"percentage": {"rate": 12, "steps": steps}}]
    )
    terms = [{"id": i, "clause": clause} for i, clause in enumerate(clauses)]
    prices = [{"name": "All shows", "shows": 200, "ticket": 1000}]
    return {
        "stet_version": 2,
        "run": {"seats": 500, "prices": prices, "costs": costs},
        "forecast": {"worst": 0, "likeliest": 50, "best": 100},
        "deals": [{"id": i, "name": f"Deal {i}", "terms": terms} for i in range(6)],
    }


# Enters a red line, and gives the findings, the time to them, and the page's longest pause.
SEARCH = """(async () => {
  const pause = () => new Promise(done => setTimeout(done, 5));
  let field;
  while (!(field = document.querySelector('[aria-label="Most the company can afford to lose"]'))) {
    [...document.querySelectorAll('[role=tab]')].find(tab => tab.textContent == 'Red lines')?.click();
    await pause();
  }
  const start = performance.now();
  let last = start, longest = 0;
  field.value = '9000';
  for (const name of ['input', 'change']) field.dispatchEvent(new Event(name, { bubbles: true }));
  do {
    await pause();
    longest = Math.max(longest, performance.now() - last);
    last = performance.now();
  } while (!document.querySelector('.findings') || document.querySelector('.looking'));
  const findings = [...document.querySelectorAll('.findings p')].map(p => p.textContent);
  return [findings, last - start, longest];
})()"""


def search(tab, name):
    findings, taken, longest = tab.run(SEARCH)
    print(f"{name}: {taken:.0f} ms, and the longest pause was {longest:.0f} ms")
    return findings, taken, longest


with open_site() as tab:
    findings, _, _ = search(tab, "The sample")
    assert findings == ["£0 to £4,750 suits both sides."], findings

    tab.visit(slowest_plan())
    findings, taken, longest = search(tab, "The slowest plan")
    assert findings[1:] == ["None suits the company.", "£0 to £7,867,450 suits the venue."], findings
    assert longest < taken / 4, "The search froze the page."
