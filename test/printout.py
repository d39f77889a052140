#!/usr/bin/env python3
"""Prints settlements to PDF, and reads back where each row fell.

A page test has the print styles, but isn't split into sheets.
"""
import base64
import copy
import unicodedata

from chromium import open_site
from pdf_text import read_pdf

A4 = {"paperWidth": 8.27, "paperHeight": 11.69}
PAPERS = {"A4": A4, "A4 on its side": {**A4, "landscape": True}, "Letter": {}}
HEADING = "The deals side by side"

# Each row's item, working, payee, amount and what's left.
ROWS = """[...document.querySelectorAll('.statement tbody tr')].map(row =>
  [...row.querySelectorAll('b, small, .tag, .left')].map(part => part.textContent))"""


def with_fees(plan, count):
    plan = copy.deepcopy(plan)
    fees = [{"fee": {"name": f"Fee {i + 1}", "charge": {"flat": 10}}} for i in range(count)]
    plan["deals"][0]["terms"][:0] = [{"id": 4 + i, "clause": fee} for i, fee in enumerate(fees)]
    return plan


def printed(tab, paper):
    return read_pdf(base64.b64decode(tab.call("Page.printToPDF", **paper)["data"]))


def squeezed(text):
    """Spaces and ligatures don't always survive printing."""
    return "".join(unicodedata.normalize("NFKC", text).split())


def check_settlement(tab, paper, case):
    """Each row has a strip of one sheet to itself, and the comparison begins below the last."""
    words, rows = printed(tab, paper), tab.run(ROWS)
    titles = [row[0] for row in rows] + [HEADING]
    starts = [next(it for it in words if squeezed(it.text) == squeezed(title)) for title in titles]
    for row, start, following in zip(rows, starts, starts[1:]):
        end = (following.sheet, following.down - 12)  # Its letters rise this far at most.
        strip = [it for it in words if it.sheet == start.sheet and start.down - 1 < it.down and it[:2] < end]
        text = squeezed("".join(it.text for it in strip))
        for part in row:
            assert squeezed(part) in text, f"{case}: “{part}” isn't in the clear, in the row “{row[0]}”."
    return rows[-1]


with open_site() as tab:
    sample = tab.sample_plan()
    assert printed(tab, A4)[-1].sheet == 2, "The sample takes two sheets."

    tab.visit(with_fees(sample, 36))
    last = check_settlement(tab, A4, "36 fees")
    assert last == ["The rest, to the company", "Company", "£10,775.36", "£0.00"], last
    tab.enter("Tickets sold", "300")
    last = check_settlement(tab, A4, "36 fees at 300 tickets")
    assert last == ["Shortfall, charged to the company", "Company", "−£3,971.30", "£0.00"], last

    # A sheet holds 19 of these rows, so 20 counts in a row end at every place on one. With 76, the
    # deal has as many terms as it may.
    for count in [0, 5, *range(20, 40), 76]:
        tab.visit(with_fees(sample, count))
        if count % 2:
            tab.enter("Tickets sold", "300")
        for name in PAPERS if count in [0, 5, 36, 76] else ["A4"]:
            check_settlement(tab, PAPERS[name], f"{count} fees on {name}")
