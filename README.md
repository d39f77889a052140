# Box Office Deal Comparer

A web page for an Edinburgh fringe venue and a visiting company who are bargaining over a run. It shows the audience at which each of them starts to earn, and below which the company would owe money. It has no server, and is written in Stet, whose pages are experimental.

    stet run --watch    # serves the page, and prints its address
    stet test           # needs Node 22.15 or later, and Chromium
    stet prove
    stet release        # writes the site to site/dist

## Using it

It opens on a made-up sample. Change that, or choose **Start over**.

1. Enter seats, prices and discounts under **House**, each side's bills under **Costs**, and how full you expect the run to be under **Forecast**.
2. Stack the deal under **Terms**, and drag them into the order that the contract has.
3. Slide **Trade the guarantee for a share**. The percentage moves so that the venue's expected income holds, and you can save the result as a new deal. A guarantee that's typed under Terms changes by itself.
4. Compare up to six deals on the charts, and press any point for its settlement.

Changes are saved in the browser as you go, and can be undone until you reload. **Copy link** puts the whole plan in a link, with both sides' costs.

## How it reads a deal

The brief leaves these open, so check them against your contract.

- The takings go into a pot, each term pays out of it in turn, and the company gets the rest.
- The guarantee is the company's promise to the venue. It counts towards the percentage, so the venue gets the greater of the two, unless you untick that.
- Fees and the guarantee are due even if the pot is empty, and the company owes the shortfall. A cost is only recovered from what's there.
- The percentage is taken from the pot, plus any guarantee that has been paid towards it. Each step's rate applies only to the money above that step.
- A deal has at most one guarantee, one percentage, and one recovery of each cost.
- Every audience has the same mix of prices and discounts. There's no VAT, unless you add it as a fee.
- A side breaks even at the audience from which it covers its own costs all the way to a sellout. The debt's threshold is found in the same way, so an odd deal may also be clear at some smaller audiences. The count of tickets is exact, and the percentage is rounded.
- Expected income is an average over each whole percentage of the house. The odds rise in a straight line from the worst case to the likeliest, and fall to the best.
- A trade moves every step by the same hundredths of a percent, between 0% and 100%, and rounds in the venue's favour. It's refused if 100% isn't enough. If a higher guarantee leaves the venue ahead even at 0%, the page says so.

## What's proved

These hold for every call that returns. The code is in site/src/rules, where contract.stet says what each term means apart from the code that pays it.

- **Every penny is accounted for.** The venue, the company and outside fees add up to the takings, and so do a settlement's lines and its balance.
- **Terms apply in order.** Each pays what the contract says, from what those above it left.
- **No expense is recovered twice,** or for more than it cost. That rests on a deal having one recovery of each cost, which is checked whenever a deal is changed or loaded.
- **The company's debt** is exactly what the others get beyond the takings. A recovery or a percentage never takes more than is in the pot.
- **The venue gets at least its guarantee,** and crossing a step never leaves either side with less.
- **Each turning point is exact.** Every audience from there up is enough, and one ticket fewer isn't. There's none only if a sellout falls short.
- **A trade never lowers the venue's expected income.** If it raises the percentage, a hundredth less wouldn't do. A lower guarantee never gets a downward shift of the rates, and the fees, the recoveries and the order stay as they were.

## What's only tested

- The sums that feed those rules: a sellout's takings, each side's total costs, expected income and the chance of a debt. So is applying a trade's shift to each step.
- That nothing overflows on the largest run that can be entered.
- All of the page: the figures and lines that it draws, the notice of a debt, its fields, saving, undo and links. It has only been tried in Chromium.

Printing was only looked at, and the box that shows a link when the browser won't copy it hasn't been tried.

## Stet's parts

The page uses the starter's look, extra/data_table, extra/sortable, extra/undo, icons, and the dialog, toasts, tabs, menus, tooltips and shortcuts widgets. There's no part for charts, so those are drawn by hand. It leaves out extra/zoomable, since a chart always shows the whole house and a drag on it picks an audience, and extra/panes, since the page scrolls as a whole and the editor needs just one width.
