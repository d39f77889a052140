# Reviews

These are as they were written. The bug has since been fixed, as have the first review's question 5 and the second's 1 to 3. The owner has chosen to leave the rest as they are.

## 2027-01-08, at 74777c0

One bug, seen on the built site in Chromium.

### Bug: typing a term and then pressing the trade slider gives terms that nobody asked for, and no way to put them back

Start each from the sample, on "Venue’s offer": £7,000, and 40%, then 30% above £20,000. Under Terms, type the figure, and **don't press Enter or Tab**. Then press the middle of the slider's track, away from its thumb, with a real mouse press.

| Typed | Right answer, which pressing Enter first gives | What the page saved |
|-|-|-|
| Guaranteed minimum, 6000 | £3,650 at 43.25%, then 33.25%. The venue's £8,405 holds. | **£6,000 at 45.8%, then 35.8%.** The venue expects £9,187. |
| First percentage, 35 | £3,650 at 43.2%, then 38.2%. The venue's £8,448 holds. | **£3,850 at 35%, then 35.8%.** The venue expects £7,242. |
| Box office commission, 5 | £3,850 at 45.84%, then 35.84%, and Put it back gives £7,000 at 40%. | £3,850 at 45.8%, then 35.8%, which **can't be put back**. |

- **Why it's wrong.** The figure was typed first, and README.md says that it's saved when you leave its field. So the move should be a trade from the edited terms. SPEC.md says that the venue's expected income holds as the guarantee moves, and README.md that Put it back gives the terms that the slider began from. Here the venue gains £782 or loses £1,206, and the page gives no warning.
- **What's lost.** In all three there's no trade, so there's no Put it back, and the panel reads as if these were the terms that had been entered. Undo twice gets the sample's terms back, but not after a reload.
- **If the press becomes a drag,** the trade begins from those wrong terms. In the first case the panel says "The venue’s expected income holds: £9,187.39, against £9,186.96", and Put it back gives £6,000 at 45.8%, where it should give £6,000 at 40%.
- **By touch,** 390 pixels wide, the second case ends the same way, once the next tap leaves the field. Dragging the thumb itself with a mouse is fine.

### For the owner to decide

README.md names each of these gaps, so none is counted as a bug.

1. **A guarantee inside a marked stretch can cross a line, even on the sample.** Set only the venue's highest chance of a loss, at 73%. The page says "£0 to £7,750 suits both sides". Type £7,480 by the slider, and that chance is 75%. The page does then say that the deal crosses the line. Should the sentence say that only the notches suit?
2. **A deal can "cross no red line", and still lose too much inside the forecast.** On the sample's run, stack these: recover Room and build, recover Front of house, a fee of £1 a ticket, and a £1,000 guarantee that doesn't count towards the percentage. Let the company afford £9,111.46, which is its "worst result". At 632 tickets, between two whole percentages, the settlement says "£20.54 more than it can afford". Should the worst result try every audience?
3. **A link can freeze the page on every visit.** One like README.md's slowest plan took 17 seconds to open, and 17 again on a reload, since it's saved. A browser that has only the sample opens it without asking.
4. **"Company owes money" can cover audiences at which it's paid.** Recover Marketing, then Room and build, then a fee of £2 a ticket. The stub says "Under 568 tickets", but at 50 the company gets £493.26.
5. **A settlement that runs over several sheets can print on top of the comparison.** With 34 terms on A4, its last row hid the heading "The deals side by side". No figure was lost, and 20 terms printed cleanly.

### What else was tried, with nothing found

- 624 random plans of up to 99,000 tickets, against a separate model in Python: settlements, debts, risks, what a side can't afford, where its line is drawn, trades and refusals, and the ends of each stretch. Turning points were compared on the runs of under 10,000 tickets. No search took over 5 seconds.
- The figures in the ticket's six cases, and the line's words on screens from 320 to 1,100 pixels wide. They covered no other words, though on one random plan they covered the break-even dot.
- Odd and huge numbers in fields, double clicks, Undo by keyboard, sorting the comparison, and a half-typed figure before another button, a drag of a term, or a change in another tab.
- Opening a link or starting over and then undoing it, damaged links, a save that's cut short, storage that's full or blocked, crossing the limit of 100,000 tickets, and printing to PDF with red lines set.

## 2027-01-08, at 69a19cd

No new bug. This review looked where the one above didn't, on the built site in Chromium, with touch emulated.

**The bug above is still there,** and its first case gives the same terms. Whoever fixes it should try two milder cases too. Type 500 in Tickets sold and press the Audience slider's track, or type 5000 by the trade slider and press its track. Each time the press is lost and the typed figure wins, though the terms are sound.

### For the owner to decide

Each begins from the sample. None is counted as a bug, since no rule forbids it and the page shows what it did.

1. **Scrolling on a phone can change the audience, or the deal.** These were 360 pixels wide. Should a swipe up or down only scroll?
   - Enter 300 tickets, where the company owes £3,611.30. Scroll with a swipe that starts three quarters of the way across its chart. The settlement is now for 2,160 tickets, with no debt, and Undo doesn't cover the audience. The charts lie just above the settlement, so this is easy to do.
   - A swipe that started on the trade slider saved "Venue’s offer" as £2,250 at 46.28%, which Put it back mends. One on Best case saved a forecast of 2%, 2% and 2%, which only Undo mends. Chromium does this to any plain slider.
2. **Overshooting a forecast's slider loses the other cases.** Drag Worst case up to 94% and back in one drag, and Likeliest stays at 94%, where it was 60%. Every trade and risk rests on it. Undo mends it until a reload. Should the cases that were pushed come back within a drag?
3. **A figure that's written the continental way can be out by a thousand times.** A guarantee of "7.500" is saved as £7.50, and the chance of a debt falls to 0%. A red line of "9.000" is £9, "1.000" seats is 1, and a price of "0,500" is £500. The field shows what was saved, but there's no warning, though "12,50" and "7.125" are refused. Should a third decimal always be refused?
4. **Looking through a fee's bases loses its figure.** On Box office commission's list, press Down twice and Up twice. It's "of the takings" again, but at 3%, where it was 4.8%.

### What else was tried, with nothing found

- About 1,500 random steps by mouse and keyboard, with odd names, Undo and Redo. At 376 points, the page's words, fields, curves and marks agreed with those of a fresh page that had loaded the saved plan.
- Leaving the page and coming Back, with and without the browser's cache of it, and with a save from another tab in between. A frozen tab, and restarting the browser during a trade.
- A second link while the first is asking, Back after opening one, and links that are percent-encoded, have a query, are nested 100,000 deep or name a later version.
- Undo while a term is lifted or dragged, or a menu is open, and the limit of 200 steps. Adding deals, steps, prices, discounts and costs up to their limits, and reloading.
- A half-typed figure or name before a tap on a tab or a button, and a drag that ends outside a chart.
- One free seat, and 100,000 tickets with billions in fees. Printing from dark mode with a red line set, and printing long unbroken names, which overhang their panel but lose no figure.
- The search with its script missing, and through 40 quick changes to the forecast. In a separate model of the trade's search, none of 29,000 random deals needed over 400 tries for a trade.
