# Drive, Charge or Refuel

A web page that compares what two cars cost to own, and finds the mileage, fuel price or share of home charging at which the cheaper one changes. It has no server. It's written in Stet, whose pages are experimental, and has been tried only in Chromium.

    stet run --watch    # serves the page, and needs Node 22.15 or later
    stet test           # runs the tests
    stet prove          # proves the claims
    stet release        # writes the site to site/dist

## Using it

Replace the example's numbers under **Driving**, **Energy** and **Cars**. Either car can plug in, or both.

- Each slider has the color of the car that's cheaper at each value. Its ties are under it, and you can press one to try it.
- **Where the answer changes** solves any input for a tie, and draws the saving across its range. An input can have more than one tie.
- **Total cost over the years** shows what each car would have cost if you sold it at any age. Point at either chart to read it.
- **Battery first, then fuel** splits each kind of day into electric and fuel miles, for winter and for the rest of the year.
- Your numbers are saved in the browser. **Copy link** shares them, and opening a link leaves the saved ones alone unless you keep it.

## The rules

The rules are in site/src/rules. These are proved for all allowed inputs, of calls that return.

- **Electric miles between charges never exceed that season's range.** No fuel is burned until the battery is empty. Winter's range is exactly the mild one less the loss that was entered.
- **Electric and fuel miles add up exactly to the miles driven,** between charges, in a day and in a year. The year has 365 days, and each is in one season.
- **A tie is reported only within the input's allowed range.** It's also real: the cars cost the same at both of its ends, or a different one is cheaper at each of two neighboring values.
- **No tie is missed** in a distance, a count, a range, the winter or the years, where every value is tried. Prices, resale, upkeep, efficiency and the share charged at home are searched by halving. For those it's proved that a tie is found if the range's two ends disagree, and only tested that there's no other.
- **Changing the cars' order changes no figure** among their costs, the cheaper car and the solver's ties. That the page then shows the same words and drawings is only tested.
- A bill's lines add up to its total, and each is within a dollar of its unrounded amount.

The rest is only tested. The energy costs are compared with a slow model that drives through a year one charge at a time, and the bills with sums done by hand. Page tests read back the figures and drawings, and cover typing, Undo, saving and links. The resale curve, the numbers of each kind of day, and the wording of a tie are only tested too.

## Where the brief was silent

- Each day starts with a full battery. A long trip counts as one day, and any charging stops are evenly spaced.
- The share charged at home sets the price of the electricity, and not how much of it is used.
- In winter a full battery costs the same and covers fewer miles. Fuel economy doesn't change.
- Resale values are for an age that you choose, five years at first. A car loses the same share of its value each year, so the years can be solved for a tie too. A resale value above the price counts as the price.
- A tie moves one input alone. So solving for a price leaves that car's resale value as it is.
- Inputs move in steps, such as a mile or a cent, and finer entries are rounded. An entry outside the range is refused. The ranges are in rules/inputs.stet.
- Units are American, and there's no inflation or interest.

## The code

In site/src, rules/ has the arithmetic, words/ has the labels and number formats, state.stet has saving and Undo, and views/ draws the page.

It uses Stet's look, tabs, toasts, icons, extra/data_table and extra/undo. The charts are drawn by hand, since there's no part for them. Two parts were left out. The list of inputs is short enough for a plain select in place of the combobox. Hints and chart readings are written on the page in place of tooltips, so they also show on a phone.
