# Box Office Deal Comparer

A web page for an Edinburgh fringe venue and a visiting company who are bargaining over a run. It shows the audience at which each of them starts to earn, and below which the company would owe money. It has no server, and is written in Stet, whose pages are experimental.

    stet run --watch    # serves the page, and prints its address
    stet test           # needs Node 22.15 or later, and Chromium
    stet test --scripts # also times, prints and measures the built site, which needs Python
    stet prove
    stet release        # writes the site to site/dist

## Using it

It opens on a made-up sample. Change that, or choose **Start over**.

1. Enter seats, prices and discounts under **House**, each side's bills under **Costs**, and how full you expect the run to be under **Forecast**.
2. Stack the deal under **Terms**, and drag them into the order that the contract has.
3. Slide **Trade the guarantee for a share**. The percentage moves so that the venue's expected income holds, and you can put it back, keep it, or save it as a new deal. A guarantee that's typed under Terms changes by itself.
4. Watch each side's risk under the slider. Enter what each can live with under **Red lines**, and the slider marks the guarantees that suit both. The charts and the settlement show where a side loses more than it can afford.
5. Compare up to six deals on the charts, and press any point for its settlement.

Changes are saved in the browser as you go, and a typed figure when you press Enter, leave its field, or press, drag or tap a slider or a chart. The figure counts first, just as after Enter. The last 200 can be undone, until you reload or make a change in another tab. A tab that has missed another's save catches up, and asks you to make your change again. **Copy link** puts the plan in a link, with both sides' costs and without your red lines.

## Typing, pressing and swiping

- **A number is saved as it plainly reads, or refused,** in every number field. It may have at most two decimals, so a third is refused even if it's a zero, as in 7.500. Commas are taken only where the first group has one to three digits and doesn't begin with 0, and each later group has three. So 7,500 is taken, and 0,500 and 7500,000 aren't.
- A fee's figure starts afresh when its basis changes to another kind: at 3%, £0.25 a ticket or £100 for the run. A rate carries over only between "of the takings" and "of what’s left".
- **A swipe up or down only scrolls,** wherever it starts, and a half-typed figure goes on waiting. A touch that stops the page gliding isn't a tap.
- A slider or a chart follows a finger that taps it, when it lifts, or that goes more than 10 pixels, and further sideways than up or down.
- During one drag of a forecast's slider, each other case is where it was when the drag began, pushed only as far as the dragged case needs now. Letting go keeps what's shown, and so does each press of a key.
- To move a term with a finger, hold its handle for a moment and then drag it, or tap the handle and then the term's new place.

## A trade

- The slider changes the deal, and the terms that it began from are saved with it. While the trade lasts, **Put it back** gives exactly those terms, less the recovery of any cost that has been removed.
- It lasts until **Put it back**, **Keep it**, **Save as a new deal**, or an edit to that deal's terms by hand. Deleting the deal, starting over or opening a link also ends it, and Undo brings it back. Sliding back to the starting guarantee restores the starting terms, which leaves nothing to put back or keep.
- A change to the run or the forecast doesn't move the traded rates. If the same trade made now would give other rates, or be refused, the panel says that it's out of date, and gives the venue's expected income under both sets of terms. The next move works from the starting terms, on the current figures.
- A link, or a copy of a deal, has the terms as they stand, without the starting terms.
- The slider ends at the first notch, at or above the starting guarantee, where a share of 0% is enough. A higher guarantee can be typed. If even £10,000,000 would need a share, it ends there.

## Risk and red lines

- A side's **chance of a loss** is that it's paid less than its own costs, rounded up to a whole percent. Breaking even exactly isn't a loss. Its **worst result** is its lowest profit, to the penny. Both use only the forecast's whole percentages, so an audience between two of them may do worse.
- They're under the slider, beside those of the starting terms while a trade lasts, and in the comparison for every deal.
- Each side can have two red lines: the most that it can afford to lose (£0 to £10,000,000), and the highest chance of a loss that it accepts (a whole 0% to 100%). They start blank, and emptying a field clears one. They apply to every deal, and are saved and undone like any edit, on a run of any size.
- Being exactly on a line doesn't cross it. With any set, the comparison says which lines each deal crosses, or that it crosses none.
- **They're private.** No link carries them, and nothing that's printed shows or depends on them. Opening a link keeps yours, so it doesn't ask first if they're all that you've entered. Starting over asks, and clears them.

## Where a side loses more than it can afford

- The most that a side can afford to lose is a dashed red line across its own chart, labelled with the amount. A highest chance of a loss draws nothing.
- A line below the chart's foot extends that chart's scale, on round numbers, which may raise its top too. One that's more than twice as far below £0 as the foot leaves the scale alone, and a sentence under the chart takes its place. So on a chart whose foot is £0, only a line of £0 is drawn.
- The line's label stays beside it, and the chosen audience's label moves out of its way.
- The settlement says by how much a side's loss is more than it can afford, to the penny, and nothing if it's on its line or within it. That goes by the chosen audience, even outside the forecast, so a deal that crosses no red line can still have it.
- **None of this is printed,** since red lines are private. On paper each chart has the scale that it would have with no line.

## Room for a deal

- With any red line set, each of the slider's notches is traded as a move would be, from the starting terms on the current figures. It **suits** if that trade isn't refused and crosses no line. What suits is marked on the slider, and each unbroken stretch is listed.
- If nothing suits, the page gives the stretches that suit each side's own lines. A side that has none is suited by any trade that isn't refused.
- If the deal as it stands crosses a line, a button goes to the nearest guarantee that was tried and suits, or the lower of two as near. That's an ordinary move, so Undo takes it back together with any moves that came just before it.
- A slider of more than 200 steps is tried at every second notch from £0, or third, or the least stride that leaves at most 200 steps, and at its last notch. A shorter step to that notch counts as one of the 200. The page says what step it used.
- **Nothing is promised between the guarantees that were tried,** even inside a stretch, or beyond the slider's end. The risk and the crossed lines that are shown for the deal as it stands are always its own.
- The search runs in the background, and starts again when the starting terms, the run or the forecast change. Until it ends, the page says that it's looking, and has no marks, stretches or button.
- A deal that can't be traded has its risk and its crossed lines, but no stretches.

## Limits

- **Figures are worked out for runs of up to 100,000 tickets,** which is seats times shows. A larger run still opens, and can be edited, saved and sent. A sentence takes the place of its figures, and the editor gives only the totals of what was entered: the sellout and each side's costs.
- **The slowest plan that we could find within that limit takes about 35 seconds** to open, and the page is frozen meanwhile. Most of that work is done again after each change to the run, the forecast or a deal. It has 100,000 tickets at £1,000, and six deals of 80 terms, each with a fee of £999.99 a ticket and 60 recoveries. That keeps both sides so near their turning points that every audience has to be tried. A 100% fee by itself on 100,000 tickets takes under half a second. Those times are for the built site, in Chromium on a four-core Xeon.
- **The search for room for a deal takes about half a second on the sample, and about 10 seconds on the slowest plan** that we could find for it. That has 100,000 tickets at £1,000, a forecast from 0% to 100%, and 80 terms with a £5,000,000 guarantee. On a plan like the one above it takes about 7 seconds. The page can be used meanwhile, and its longest pause was under a tenth of a second. Moving the slider, or changing a red line while any is set, needs no new search. test/search_time.py gives the first two times, which are from the same machine.
- **Opening a link replaces the plan,** apart from your red lines, after asking. Undo is the only way back.
- **A debt has one threshold,** and all that's below it is hatched. So an odd deal, such as a fee below a recovery, can be marked "In debt" at small audiences where it owes nothing. That never hides a debt, and the settlement is exact.

## How it reads a deal

The brief leaves these open, so check them against your contract.

- The takings go into a pot, each term pays out of it in turn, and the company gets the rest.
- The guarantee is the company's promise to the venue. It counts towards the percentage, so the venue gets the greater of the two, unless you untick that.
- Fees and the guarantee are due even if the pot is empty, and the company owes the shortfall. A cost is only recovered from what's there.
- The percentage is taken from the pot, plus any guarantee that has been paid towards it. Each step's rate applies only to the money above that step.
- A deal has at most one guarantee, one percentage, and one recovery of each cost.
- A recovery has to name one of the run's costs, and goes when that cost is removed. A link that breaks this is refused. A plan that was saved or sent before this rule still opens, less any such recovery, which paid nothing.
- Every audience has the same mix of prices and discounts. There's no VAT, unless you add it as a fee.
- A side breaks even at the audience from which it covers its own costs all the way to a sellout. The debt's threshold is found in the same way, so an odd deal may also be clear at some smaller audiences. The count of tickets is exact, and the percentage is rounded up, so that it's always enough.
- Expected income is an average over each whole percentage of the house. The odds rise in a straight line from the worst case to the likeliest, and fall to the best. The chance of a debt uses the same cases, and is rounded up.
- A trade moves every step by the same hundredths of a percent, between 0% and 100%, and rounds in the venue's favour. It's refused if no share is enough. If a higher guarantee leaves the venue ahead even at 0%, the page says so.

## What's proved

The proofs are about the sums, which are in site/src/rules unless another file is named. There contract.stet, expectation.stet and bargain.stet restate "How it reads a deal", and the code is proved to agree with them. Three gaps apply throughout:

- **The page is only tested.** No proof says that it passes on what you entered, or shows the answers correctly.
- **A forecast's cases are its whole percentages of the house.** Expected income, risk, crossed lines and what suits leave out the audiences between them, which may do worse.
- **A proof says that an answer is right, and not that there will be one.** That the sums don't overflow is proved for a sellout, and only tested for the rest.

### A settlement

- **Every penny is accounted for.** The venue, the company and outside fees add up to the takings. Each gets the sum of its own lines of the settlement, and the company gets the balance too.
- **Terms apply in order.** Each is paid from what those above it left. Adding a term leaves the others in their order.
- **No expense is recovered twice,** or for more than it cost. That rests on the check, as the page runs, that a deal has just one recovery of each cost.
- **Every recovery names one of the run's costs.** No deal recovers a cost that has just been added, and removing a cost removes its recoveries and no other term.
- **The company's debt** is exactly what the others get beyond the takings. A recovery or a percentage never takes more than is in the pot.
- **The venue gets at least its guarantee.** Crossing a step of the percentage never leaves either side with less of the money that's shared.
- **A sellout** takes every seat at every show's price, less the discounts, to the nearest penny. A smaller audience takes its proportion of that. Each side's costs are the sum of its own bills.

### Breaking even, and risk

- **The audience at which a side breaks even, or the company stops owing, is exact.** Every audience from there up is enough, and one ticket fewer isn't. It's out of reach only if a sellout falls short. Its percentage is rounded up (site/src/numbers.stet).
- **Expected income** is the average of what a side is paid in the forecast's cases, weighed by their odds, to the nearest penny. It lies between the least and the most that those cases pay.
- **The chance of a debt** is the chance of the cases in which the company owes money, rounded up. It's 0% just when no audience at all, from the worst case to the best, leaves a debt. A debt that only lies between two cases shows as 1%, whatever its odds.
- **A side's chance of a loss** is the chance of the cases in which it's paid less than its costs, rounded up. **Its worst result** is its lowest profit in any case. The chance is 0% just when that isn't a loss.

### A trade

- **A trade gives the guarantee that was asked for, and moves every rate by the same amount,** stopping at 0% or 100%. Rates rise only for a lower guarantee, and fall only for a higher one. The steps' thresholds, the fees, the recoveries and the order stay as they were.
- **A trade never lowers the venue's expected income.** Of the rates that it may move to, it takes the lowest that hold that income.
- **A trade is refused just when** the guarantee goes down and no rise in the rates would make up for it.
- **Each move is traded from the starting terms,** on the current run and forecast. It changes no other deal, and no deal's starting terms. A move that's refused changes nothing.
- **Putting a trade back gives exactly its starting terms,** and leaves the other deals and their trades alone. Removing a cost takes its recovery out of the starting terms, and nothing else. That other edits to the run and the forecast leave them alone is only tested.
- **An edit to a deal ends its trade just when it changes the terms,** and ends no other trade. No trade outlives its deal.
- **The least guarantee at which a share of 0% is enough** is found to the penny, from the starting guarantee up. Rounding that up to the slider's last notch is only tested.

### Red lines

- **A line is said to be crossed just when** it's set, and that side's worst result or chance of a loss is beyond it.
- **A side loses more than it can afford just when** its loss at that audience is beyond its line, and the excess is exact to the penny. A deal crosses that line just when this happens in one of the forecast's cases.
- **A chart's scale leaves a line out just when** it's more than twice as far below £0 as the foot. Otherwise the scale takes it in and loses none of its range, and is unchanged if the line already fits (site/src/axis.stet). That the ticks are round, and that the line is drawn at its amount, is only tested.
- **The search tries guarantees** from £0 to the slider's last notch, as close together as 200 steps allow.
- **A guarantee that's tried is in a stretch just when** its trade is accepted and crosses no red line. A stretch ends on guarantees that were tried, and two stretches are always parted by one that doesn't suit.
- **The guarantee to go to** is the nearest that was tried and suits, or the lower of two as near. There's none just when nothing that was tried suits. When its button shows is only tested.
- **A link is the same whatever your red lines are,** and opening one keeps yours. That it gives the other side the run, the forecast and the deals that you sent is only tested.
- **Setting a red line changes nothing else in the plan.** That other edits leave the lines alone is only tested.

## What's checked as it runs

These are checked whenever a plan is changed or loaded. A link that fails one isn't opened, and a saved plan that does is reported as unreadable.

- A deal has at most one guarantee, one percentage, and one recovery of each cost.
- Ids aren't repeated, steps rise, the forecast's cases are in order, discounts cover no more than all the tickets, and each figure is in its range.
- On loading, that every recovery names a cost, in a trade's starting terms too, and that every trade has its deal.

Each search for a turning point also checks that its run is within the limit, and would panic sooner than try a larger one.

## What's only tested

- The settlement as it's drawn: its rows' order, payees, amounts and running balance, that they add up payee by payee to the totals, the amount in the notice of a debt, and how much more than it can afford a side loses. site/src/audit.tests reads those back on generated plans, on shuffled deals that have every kind of term, after random use, and after each edit in sessions of twenty.
- That the stubs and the table show the right turning points. site/src/turning_points.tests goes to each one and reads its settlement.
- That the other edits do what was asked, such as moving a term.
- That a trade outlasts reloads and changes to the run, the forecast and other deals, in two tabs, and that each thing that should end it does. site/src/haggling.tests tries those. So too that a link leaves it out, and when it's called out of date.
- That no answer is shown for old figures, and that what's printed has the same words, layout and curves with red lines as without. test/search_time.py checks that the search doesn't freeze the built page. The sentence for a browser that can't start the search has only been tried by hand.
- That a line's words on a chart are clear of its other labels. site/src/views/loss_lines.tests measures that on screens 320 and 1,400 pixels wide.
- That a run over the limit shows just its sentence, and that plans and links from earlier versions open with nothing lost.
- That settling, forecasting and trading don't overflow on the largest run that can be entered.
- The rest of the page: its charts, headlines and table, the profits in them, its fields, saving, undo and links. It has only been tried in Chromium.
- That a typed figure counts before any press, drag or tap, that a swipe from any control changes nothing, and that a forecast's cases come back within a drag. The tests use Chromium's own mouse and emulated touch, and test/gliding.py stops a flick. No real phone or pen has been tried.
- That a number is read just when it's plainly written. site/src/numbers.tests tries every text of up to eight of 0, 7, a comma and a point, and larger numbers at random.
- That every row of a settlement prints whole, with the comparison after it. test/printout.py reads that back from PDFs, for deals of 4 to 80 terms.
- That each amount shows whole and on one line. test/amounts.py measures all but the charts' labels, on the largest plans, at ten widths from 320 to 1,400 pixels and under the print styles.
- The box that shows a link when the browser won't copy it. A stand-in for the clipboard makes that refusal.

## Stet's parts

The page uses the starter's look, extra/data_table, extra/sortable, extra/undo, icons, and the dialog, toasts, tabs, menus, tooltips and shortcuts widgets. The sliders are the browser's own, since widgets/range_slider has two thumbs. There's no part for charts, so those are drawn by hand, as are the slider's marks. The crossed lines are a list below the table of risks, and not a column, so that nothing printed can be sorted or sized by them. It leaves out extra/zoomable, since a chart always shows the whole house and a drag on it picks an audience, and extra/panes, since the page scrolls as a whole and the editor needs just one width.
