# Box Office Deal Comparer

This web page is for an Edinburgh fringe venue and a visiting company who are bargaining over a run. It trades the venue's guarantee against its share of the takings. For each deal, it shows the audience at which each side starts to earn, and below which the company would owe money. It has no server, and keeps your work in your browser.

## Getting started

The page is written in Stet, whose pages are experimental, and needs Node 22.15 or later. Run this in the project's folder, and open the address that it prints.

    stet run --watch

The page opens on a made-up sample, in which the venue asks for a guarantee of £7,000 and a share of 40%. To find a deal that both sides can live with:

1. Choose the **Red lines** tab.
2. Under **Company’s red lines**, type 9000 in **Most it can afford to lose**, and press Enter. Do the same for the venue, with 5000.
3. Look under **Trade the guarantee for a share**. After a moment it says "£3,700 to £4,750 suits both sides."
4. Press **Go to £4,750**. The venue's share rises from 40% to 45.13%, and the page says "The venue’s expected income holds: £8,834.44, against £8,833.44 with £7,000 guaranteed."
5. Press **Save as a new deal**. The charts and tables now compare it with the first offer, and pressing any point on a chart gives the settlement for that audience.

For your own run, change the sample or choose **Start over**. Enter seats, prices and discounts under **House**, each side's bills under **Costs**, and how full you expect to be under **Forecast**. Then stack the deal under **Terms**, in the order that the contract has. **Copy link** gives you a link to send to the other side.

## Rules and limits

### How a deal is settled

The brief leaves these rules open, so check them against your contract.

- The takings go into a pot, each term pays out of it in turn, and the company gets the rest.
- Every audience has the same mix of prices and discounts. There's no VAT, unless you add it as a fee.
- A deal has at most one guarantee, one percentage, and one recovery of each cost.
- Fees and the guarantee are due even if the pot is empty, and the company owes the shortfall. A cost is only recovered from what's there.
- The guarantee is the company's promise to the venue. It counts towards the percentage, so the venue gets the greater of the two, unless you untick that.
- The percentage is taken from the pot, plus any guarantee that has been paid towards it. Each step's rate applies only to the money above that step.
- A fee keeps its rate when its basis changes between "of the takings" and "of what’s left". After any other change of basis it starts afresh, at 3%, £0.25 a ticket or £100 for the run.
- A recovery has to name one of the run's costs. Removing a cost removes its recovery from every deal, and from the terms that a trade began from.

### Breaking even, debt and risk

- A side breaks even at the audience from which it covers its own costs all the way to a sellout. The count of tickets is exact, and the percentage is rounded up, so that it's always enough.
- The company's debt has one threshold, which is found in the same way, and every smaller audience is marked as in debt. So an odd deal, such as one with a fee below a recovery, can be marked where the company owes nothing, or is paid. That never hides a debt, and the settlement is exact.
- The forecast's **cases** are the whole percentages of the house, from the worst to the best. Their odds rise in a straight line to the likeliest, and fall again. **Expected income** is the average of what they pay, weighed by those odds. It, the chance of a debt and each side's risk go by the cases alone, so an audience between two of them may do worse. A debt that lies only between two cases shows as a chance of 1%, whatever its odds.
- A side's **chance of a loss** is the chance that it's paid less than its own costs, so breaking even exactly isn't a loss. Chances are rounded up to a whole percent. Its **worst result** is its lowest profit, to the penny. Both are in the comparison and under the slider, where a trade also shows what they were.

### Trading the guarantee

- A trade moves every rate of the percentage by the same hundredths of a percent, between 0% and 100%, so that the venue's expected income holds. It rounds in the venue's favour, and is refused if no share is enough. If a higher guarantee leaves the venue ahead even at 0%, the page says so.
- The slider and the field beside it make a trade. A guarantee that's typed under Terms changes by itself.
- The slider ends at the first notch, at or above the starting guarantee, where a share of 0% is enough, or else at £10,000,000. A higher guarantee can be typed.
- A trade changes the deal, and its starting terms are saved with it. Each move works from those, on the current figures, and **Put it back** or sliding back restores them exactly. A link or a copy of the deal has only the terms as they stand.
- A trade lasts until those terms are restored, you press **Keep it** or **Save as a new deal**, or you edit that deal's terms by hand. Deleting the deal, starting over or opening a link also ends it. Undo brings it back.
- A change to the run or the forecast doesn't move the traded rates. If the same trade would now give other rates, or be refused, the page says that it's out of date, and gives the venue's expected income under both sets of terms.

### Red lines

- Each side can set the most that it can afford to lose, and the highest chance of a loss that it accepts. These start blank, and emptying a field clears one. They apply to every deal, and are saved and undone like any edit.
- A deal crosses a line if that side's worst result or chance of a loss is beyond it, and not if it's exactly on it. With any line set, the comparison says which each deal crosses.
- The settlement says, to the penny, by how much a side's loss is more than it can afford. That goes by the chosen audience, even between the forecast's cases or outside them, so it can happen under a deal that crosses no line.
- The most that a side can afford to lose is a dashed red line on its own chart. The chosen audience's label moves out of the way of the line's, which may cover the break-even dot. A chance draws nothing.
- A line below the chart's foot extends the axis, on round numbers, which may raise its top too. One that's more than twice as far below £0 as the foot is replaced by a sentence under the chart. So a chart whose foot is £0 only draws a line of £0.
- Red lines are private. No link carries them, and nothing that's printed shows or depends on them, not even a chart's axis.

### Room for a deal

- With any red line set, the page tries a trade at each of the slider's notches. A guarantee **suits** if that trade isn't refused and crosses no line. Each unbroken stretch that suits is marked on the slider and listed. A deal that can't be traded has its risk and its crossed lines, but no stretches.
- A slider of more than 200 steps is tried at every second notch from £0, or third, or the least stride that leaves at most 200 steps, and at its last notch. A shorter step to that notch counts as one of the 200. The page says what step it used.
- Nothing is promised between the guarantees that were tried, even inside a stretch, or beyond the slider's end. On the sample, with only the venue's highest chance of a loss set, at 73%, "£0 to £7,750 suits both sides", and yet £7,480 crosses that line. The risk and the crossed lines that are shown for the deal as it stands are always its own.
- If nothing suits, the page gives the stretches that suit each side's own lines. A side that has none is suited by any trade that isn't refused.
- If the deal crosses a line, a button goes to the nearest guarantee that was tried and suits, or the lower of two as near. That's an ordinary move of the slider.
- The search runs in the background, and starts again when the starting terms, the run or the forecast change, but not when the slider or a line moves. Until it ends, the page says that it's looking, and has no marks, stretches or button.

### Typing, pressing and swiping

- A typed figure is saved when you press Enter, leave its field, or press, drag or tap a slider or a chart. It counts before that press does. A mouse's click still reaches a button that the figure moves, but a finger's tap, or a click on a term's handle, may have to be made again.
- A number is saved as it plainly reads, or refused. It may have at most two decimals, so 7.500 is refused. Commas are taken only where the first group has one to three digits and doesn't begin with 0, and each later group has three. So 7,500 is taken, and 0,500 and 7500,000 aren't.
- A slider or a chart follows the mouse's main button, a finger that taps it, and a finger that goes more than 10 pixels, further sideways than up or down. A touch that stops the page gliding isn't a tap.
- A swipe up or down only scrolls, wherever it starts, and a half-typed figure goes on waiting. So to move a term with a finger, hold its handle for a moment and then drag it, or tap the handle and then the term's new place.
- Dragging one of the forecast's sliders pushes the other two only as far as it needs to now, so they come back with it. Letting go keeps what's shown, and so does each press of a key.

### Saving, links and printing

- The **plan** is the run, its forecast, the deals and your red lines. It's saved in the browser as you go. A tab that has missed another's save catches up, and asks you to make your change again.
- The last 200 changes can be undone, until you reload or make a change in another tab. Moves of one slider in a row are one change, even if they end where they began.
- A link has the run, with both sides' costs, the forecast and the deals. Opening one replaces yours, and keeps your red lines. Starting over clears those too. Each asks first if there's work of your own to lose, and Undo is the only way back.
- A link that breaks a rule isn't opened, and a saved plan that does is reported as unreadable. Plans and links from earlier versions still open, less any recovery that named no cost, which paid nothing.
- An amount is always shown whole and on one line, so one of the settlement's four may go on to another row. On paper, a long name with no spaces can overhang its panel.

### Sizes and speed

- A plan has up to six deals, each of up to 80 terms, and a percentage has up to eight steps. A run has up to 10,000 seats, 12 prices of up to 200 shows each, 12 discounts and 60 costs. A name can be typed up to 60 characters.
- An amount is from £0 to £10,000,000, or to £1,000 if it's for one ticket.
- Figures are worked out for runs of up to 100,000 tickets, which is seats times shows. A larger run can still be opened, edited, saved and sent, and can have red lines. A sentence takes the place of its figures, and the editor gives only the sellout and each side's costs.
- The slowest plan that we could find freezes the page for about 35 seconds on every visit, and for most of that after each change to the run, the forecast or a deal. A link can bring such a plan, unasked if you have only the sample. It has 100,000 tickets at £1,000, and six deals of 80 terms, each with a fee of £999.99 a ticket and 60 recoveries, so that every audience has to be tried. A 100% fee by itself on that many tickets takes under half a second.
- The search for room for a deal takes about half a second on the sample, and about 10 seconds on the slowest plan that we could find for it, which is in test/search_time.py. The page can be used meanwhile.

Those times are for the built site, in Chromium on a four-core Xeon.

## What's proved

The proofs are about the sums, and not about the page that passes on what you entered and shows the answers. They say that an answer is right, and not that there will be one: only a sellout's sums are proved not to overflow.

- **Every penny is accounted for.** The venue, the company and outside fees add up to the takings, each from its own lines, and the company's debt is exactly what the others get beyond them. The takings and each side's costs are right to the penny.
- **Terms apply in order,** each from what those above it left, and adding one keeps the others' order. The venue gets at least its guarantee. A recovery or a percentage never takes more than is in the pot, and crossing a step never leaves either side with less of what's shared.
- **No expense is recovered twice,** or for more than it cost, given the check below that a deal has one recovery of each. Every recovery names a cost. No deal recovers a cost that has just been added, and removing a cost removes its recoveries and no other term.
- **The break-even points and the debt's threshold are exact,** and out of reach only if a sellout falls short.
- **Expected income, the chances and the worst results are as defined above,** over the forecast's cases. The chance of a debt is 0% just when no audience in the forecast's range leaves one.
- **A trade never lowers the venue's expected income.** It changes only the guarantee and the rates, which move the opposite way to it, and it takes the lowest rates that it may. It's refused just when the guarantee goes down and no rise would make up for it, and then changes nothing. The least guarantee that needs no share is exact, but rounding it to a notch is only tested.
- **A trade keeps its starting terms.** Each move is made from them, putting it back gives exactly them, and neither touches another deal. An edit to a deal ends its own trade just when it changes the terms, and no trade outlives its deal.
- **A red line is said to be crossed just when it is,** and what a side can't afford is exact. A chart's axis takes a line in just when it should, and loses none of its range. That its ticks are round, and that the line is drawn at its amount, is only tested.
- **The search follows its rules** for which guarantees it tries, which of those are in a stretch, and which is the nearest that suits. When its button shows is only tested.
- **A link is the same whatever your red lines are,** and opening one keeps yours. Setting a line changes nothing else in the plan.

Some rules are checked as the page runs, whenever a plan is changed or loaded. These are that no deal repeats a guarantee, a percentage or a recovery, ids aren't repeated, steps rise, the forecast is in order, discounts cover no more than all the tickets, and each figure is in its range. Loading also checks that every recovery names a cost and every trade has its deal. The search for a break-even or a debt's threshold would panic sooner than try over 100,000 tickets.

## What's only tested

Everything else is only tested. That takes in all that the page shows and prints, reading what's typed, gestures, saving, undo, the other edits, what else ends a trade and when it's out of date. It also takes in that a link gives the other side what you sent, and that plans from earlier versions open.

The tests read the settlement off the page and check that it adds up, on generated plans and after random use. Scripts check on the built site that long settlements print whole, large amounts fit, and the search doesn't freeze the page.

The only real browser that has been tried is Chromium, with emulated touch and no real phone or pen. A clipboard that won't copy is a stand-in, and the sentence for a browser that can't start the search has only been tried by hand.

## For a programmer

    stet test             # needs Chromium too
    stet test --scripts   # also runs test/ on the built site, which needs Python
    stet prove
    stet release          # writes the site to site/dist

The code is in site/src. The sums and most of the claims are in rules/, the page's state is in desk.stet, haggling.stet and searching.stet, and what's drawn is in views/. In rules/, contract.stet, expectation.stet and bargain.stet restate the rules of a deal, and the code is proved to agree with them. Keep them apart from that code, so that one slip can't change both.

A file's tests are beside it, and those of a subject that spans several files are named for it, as printing.tests and old_plans.tests are. They share the helpers in page_helpers.tests, gestures.tests, audit.tests and rules/fixtures.tests.

The page uses the starter's look, extra/data_table, extra/sortable, extra/undo, icons, and the dialog, toasts, tabs, menus, tooltips and shortcuts widgets. The sliders are the browser's own, since widgets/range_slider has two thumbs. Stet has no part for charts, so those and the slider's marks are drawn by hand. The crossed lines are a list, and not a column of the table, so that nothing printed can be sorted or sized by them. The page leaves out extra/zoomable, since a chart always shows the whole house and a drag on it picks an audience. It leaves out extra/panes, since it scrolls as a whole and the editor needs just one width.
