#!/usr/bin/env python3
"""Checks that the last 200 changes can be undone. As a page test this takes two minutes."""
from chromium import open_site

# Presses Undo until it's disabled, and gives the number of presses and the guarantee that's left.
UNDO_ALL = """(async undo => {
  let presses = 0;
  for (; !undo.matches(':disabled, [aria-disabled=true]') && presses < 300; presses++) {
    undo.click();
    await new Promise(done => setTimeout(done));
  }
  return [presses, document.querySelector('[aria-label="Guaranteed minimum"]').value];
})(document.querySelector('[aria-label=Undo]'))"""

with open_site() as tab:
    for amount in range(7001, 7202):
        tab.enter("Guaranteed minimum", str(amount))
    undone = tab.run(UNDO_ALL)
    assert undone == [200, "7,001"], undone
