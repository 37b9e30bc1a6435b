# Drive, Charge or Refuel

A web page that compares what two cars cost to own, and finds the mileage, fuel price or share of home charging at which the cheaper one changes. It has no server. It's written in Stet, whose pages are experimental, and has been tried only in Chromium.

    stet run --watch       # serves the page, and needs Node 22.15 or later
    stet test --scripts    # runs the tests, and the script in test/
    stet prove             # proves the claims
    stet release           # writes the site to site/dist

## Using it

Replace the example's numbers under **Driving**, **Energy** and **Cars**. Either car can plug in, or both.

- Each slider has the color of the car that's cheaper at each value. Its ties are under it, and you can press one to try it.
- **On a touch screen, drag a slider sideways.** A tap on it does nothing. A touch that scrolls leaves every number, Undo and the address as they were, and a drag that's interrupted, as by a call, goes back to where it began.
- **Charge only when it pays,** under Energy, lets each plug-in car skip charges. Every figure follows it.
- **Where the answer changes** solves any input for a tie, and draws the saving across its range, with the car that saves named on each side of $0. An input can have more than one tie.
- **Total cost over the years** shows what each car would have cost if you sold it at any age, and which is ahead by how much. Point at either chart to read it, or slide a finger sideways across it.
- **Battery first, then fuel** splits each kind of day into whole electric and fuel miles, for winter and for the rest of the year. It says which charges are skipped, with two bars if nights at home and elsewhere differ. It also gives the price up to which charging costs no more than fuel, and what turning the switch on would save.
- In high-contrast mode (forced colors), the tracks, bars and charts keep their colors, each car's name has its color beside it, and the chosen tile is highlighted.
- A printout has only the open tab's inputs.
- Your numbers are saved in the browser. **Copy link** shares them, and opening a link leaves the saved ones alone unless you keep it. Changes to a link's numbers stay in the address, so they outlast a reload, and Back returns to them.
- **Reset** and **Keep it as mine** ask first, and never replace your saved numbers until you press Replace. Cancel or Escape changes no number, no Undo step and no address, and going Back or to another link drops the question. Undo takes a Replace back, but only until a reload, a link or another tab's change.
- **Keep it as mine** doesn't ask if what's saved at that moment, by any tab, is the example or the same as the link's. Saved text that can't be read counts as the example, which the page shows in its place.

## The rules

These rules are in site/src/rules, and are proved for all allowed inputs, with the switch ("Charge only when it pays") on or off. Working out a car's costs and solving an input are also proved to finish without a panic. The other proofs cover only calls that return. A † marks a proof that rests on a test when the input being solved is a car's price or resale value. "Where the proofs stop" has that gap and the others.

### Miles

- **Electric miles between charges never exceed that season's range.** Winter's range is exactly the mild one less the loss that was entered. No fuel is burned until the charges taken are used up.
- **A day has no more charges than were entered,** and with the switch off it has all of them.
- **Electric and fuel miles add up exactly to the miles driven,** between charges, in a day and in a year. So do the whole miles that are shown.
- **The year has 365 days and every trip.** A trip replaces a commute only if no day off is left. Winter gets its share of each kind of day, to within half a day.
- **The electric and fuel miles shown are whole.** A bar's electric miles are rounded down, so they're never more than its charges last. A year's are the nearest mile, with a half going up.

### Money

- **A car pays for just the exact miles.** Its fuel and electricity are exactly what the year's miles take, times their prices.
- **A bill's lines add up to its total,** and each is within a dollar of its exact amount.
- **What the cheaper car saves is the difference of the two totals shown,** at any age. That's less than a dollar from the exact difference. The exact costs decide which car is cheaper, and it never shows the higher total.
- **Every kWh is paid for exactly once, at the price of the place where it's charged.** So a charge at work or at a stop never has the home price. Each charge taken supplies an equal part of the day's electricity, and one that's skipped supplies none.
- **With the switch on, a car charges in the cheapest of four ways:** all of a day's charges, only the overnight one, only the others, or none. Of equal ways it takes the first, and its bill uses the same costs that it chose by.
- **With the switch on, a car follows the page's advice on a day off.** If it has miles to drive and a range, it charges just when electricity costs no more than the price that the page gives.
- **Turning the switch on never makes a car cost more. While it's on, allowing a charge at work never does either.** That holds at any age, of the exact total and of the one shown.

### Ties

- **Any input can be solved,** except for the battery of a car that doesn't plug in. Trying a value changes nothing else.
- **A tie is reported only within the input's allowed range,** and only once.
- **Each tie is real.** Either the cheaper car changes between two neighboring values, or the cars cost the same at one value or all through a run of them†. Of two neighbors, the tie's figure is the one that brings the costs closer, which may still be far apart.
- **No tie is missed†,** among the values that can be entered. If the cars change places and back within one step, such as a mile or a cent, that isn't seen.
- **Some inputs have at most one tie†.** They're the share charged at home, and a car's price, resale value and upkeep. With the switch off, so are the energy prices, a car's fuel economy and its energy per 100 miles.
- **A slider's colors cover its whole range,** with no gap or overlap. At every value, the color is the cheaper car's†.

### Swapping and replacing

- **Changing the cars' order changes no figure:** not their costs at any age, the cheaper car, the saving, the sliders' colors or the ties. Each car keeps its name and color.
- **Reset and "Keep it as mine" go ahead only after a yes,** or for Keep, after finding that there's nothing to lose. These two claims are in app.stet, and assume that a page runs as Stet's experimental model says. Finding what there is to lose, the buttons' labels and that Cancel changes nothing are only tested.

### Where the proofs stop

- **A car's value as it ages is only tested, and so is "Lost value",** often the largest line of a bill. It's proved to stay between $0 and the car's price. That it falls each year, meets the resale value and loses the share that the page gives is tested, with a slow model.
- **† The marked proofs assume** that a dearer car never loses fewer dollars, and that a higher resale value never makes it lose more. That's tested at every dollar from $0 to $150,000, for generated cars and extreme ones. Even without it, a tie is proved to be found if a different car is cheaper at each end of the range.
- **The units are only tested,** and so is just how many charges are left when a car skips some. The miles and energy costs are compared with a slow model, which drives through a year one charge at a time and calls none of the rules. The bills are compared with sums done by hand.
- **What the page writes and draws from these figures is only tested,** in either order of the cars. That includes the table's Gap, what the switch would save, and the words for ties and skipped charges.
- **Typing, touch, Undo, saving, links and opening old numbers are only tested.** So is high-contrast mode, by test/forced_colors.mjs, since a page test can't turn it on. That mode and touch have only been emulated, in Chromium.

## Where the brief was silent

- A day has one overnight charge, priced at "Electricity at home" on the share of nights charged at home, and at "Electricity elsewhere" on the rest. A commute's second charge is priced at "Electricity at work", and a trip's stops as elsewhere.
- The charges taken count as evenly spaced. So a day's electric miles are the smaller of its miles and that many times the season's range. Each charge supplies an equal part, even where one would have covered the day.
- While "Charge only when it pays" is off, every charge is taken. While it's on, each plug-in car chooses for each kind of day, season and kind of night. It takes the cheapest of four ways, and the earliest of equal ones: all the charges, only the overnight one, only the others, or none.
- The share charged at home weighs the two kinds of night exactly.
- Electric and fuel miles are written as whole numbers, and fuel has whatever the electric miles leave. A year's electric miles are the nearest to its exact ones, with a half going up, and aren't added up from the bars. So where both of a year's figures end in a half, only the electric one goes up. A bar's are rounded down, since they only have a fraction when its charges are used up. The bars' lengths and "A charge lasts" are exact.
- Numbers that were saved or linked before work had its own price open with the switch off, and with their "Electricity elsewhere" as the price at work. An older copy of the page can't read the new ones.
- A long trip counts as one day, even at 2,000 miles. It replaces one day's driving, and on the way it charges only at the stops entered.
- Winter gets whole days, so that the miles shown add up exactly. Each added trip is then all mild or all winter, so very close cars can change places more than once as trips are added.
- In winter a full battery costs the same and covers fewer miles. Fuel economy doesn't change.
- Resale values are for an age that you choose, five years at first. A car loses the same share of its value each year, so the years can be solved for a tie too. That share is shown under the resale value, to the nearest whole percent.
- The page can't tell what part of a price is a rebate. So taking one off also moves what the car sells for, at any age but the one for resale values: $7,500 off the example's hybrid raises its saving by $10,035. To count a rebate exactly, give resale values for the age when you'll sell. A line under each price says so whenever the two ages differ.
- A resale value above the price counts as the price, and one of $0 makes a car worthless from the day it's bought. Each gets a warning in place of the share. A resale value that equals the price loses 0%, even if both are $0.
- A tie moves one input alone. So solving for a price leaves that car's resale value as it is.
- Inputs move in steps, such as a mile or a cent, and finer entries are rounded. An entry is refused if it's outside the range, or has a $ or a % that isn't its field's. The ranges are in rules/inputs.stet.
- In the three electricity prices and the two percentages, a typed number above 0 and below 1 is refused before it's rounded, with advice to enter cents or a percent. So a real price under 1¢ can't be typed. Sliders, ties, links and saved numbers still have their whole ranges. A refused entry leaves the number as it was before the typing began.
- Fuel and electricity are compared as exact fractions, and rounded only to be shown. A sale price is worked out to a billionth of a dollar.
- What the cheaper car saves is the difference of the two totals shown for that age, in the headline, both charts' readings and the table's "Gap". The exact costs decide which car is cheaper, and every tie. If only the shown totals are equal, the cheaper car saves "less than $1", and the Gap is $0.
- Units are American, and there's no inflation or interest.

## The code

In site/src, rules/ has the arithmetic, words/ has the labels and number formats, state.stet has saving and Undo, and views/ draws the page. The solver searches the inputs that are marked steady by halving, and tries every value of the rest. The longer proofs are in rules/: energy_by_day.stet and choice_never_costs.stet are about the switch, and straight.stet, steady.stet, ties_halving.stet and ties_order.stet are about the solver.

It uses Stet's look, tabs, dialog, toasts, icons, extra/data_table and extra/undo. The charts are drawn by hand, since there's no part for them. Two parts were left out. The list of inputs is short enough for a plain select in place of the combobox. Hints and chart readings are written on the page in place of tooltips, so they also show on a phone.
