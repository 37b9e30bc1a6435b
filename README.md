# Drive, Charge or Refuel

This web page helps a family choose between two cars, such as a gasoline car and a plug-in hybrid. It works out what each costs to own. It also finds the *ties*: the mileage, fuel price or other input at which the cheaper car changes.

The page has no server. It's written in Stet, whose pages are experimental, and has been tried only in Chromium.

## Compare two cars

Run `stet run --watch`, which needs Node 22.15 or later, and open the address that it prints. The page starts with an example: a $31,000 gasoline car and a $37,500 hybrid, kept for 10 years. If it shows numbers that you saved earlier, press **Reset** and then **Replace**.

1. Under **Driving**, type 30 for "Daily commute".
2. Under **Cars**, type 36,000 for the hybrid's "Price".
3. Under **Energy**, type 3.20 for "Fuel price". The totals are now $44,032 and $41,979, and the headline says "Plug-in hybrid saves $2,053 over 10 years".
4. Press "Tie near $2.63/gal", under that field's slider. The headline becomes "Gasoline car saves $1 over 10 years". So the hybrid is cheaper only if fuel costs $2.64 or more.

Either car can plug in, or both. The rest of the page explains the answer.

- **Each slider** has the color of the car that's cheaper at each value, and its ties are under it.
- **Where the answer changes** solves any input for a tie, and draws the saving across its range. Each side of $0 is named for the car that saves there.
- **Total cost over the years** shows what each car costs if you sell it at any age, and which is ahead by how much. Point at either chart to read it, or slide a finger sideways across it.
- **Battery first, then fuel** has a bar of electric and fuel miles for each kind of day and season, or two if nights at home and elsewhere differ. It names the charges that are skipped, and the price up to which charging costs no more than fuel.
- **Charge only when it pays** is a switch under Energy that lets each car skip charges. Every figure follows it, and while it's off, the page says what it would save.

## The rules

A rule that's marked **Proved** holds for all allowed inputs, with the switch on or off. The others are only tested, and two aren't checked at all: what a printout has, and what an older copy of the page can read. "Where the proofs stop", below, lists the gaps and explains the †.

### Days and miles

- **Proved:** The year has 365 days and every trip. A trip counts as one day, even at 2,000 miles, and replaces a commute only if no day off is left. Winter gets its share of each kind of day, to the nearest whole day.
- **Proved:** Electric miles between charges never exceed that season's range. Winter's range is exactly the mild one less the loss that was entered. The charges taken count as evenly spaced, and no fuel is burned until they're used up.
- **Proved:** Electric and fuel miles add up exactly to the miles driven, between charges, in a day and in a year.
- **Proved:** The miles shown are whole, and add up too, since fuel has whatever the electric miles leave. A bar's electric miles are rounded down, so they're never more than its charges last. A year's are rounded from its exact miles to the nearest one, with a half going up.
- The bars' lengths and "A charge lasts" aren't rounded.
- In winter a full battery costs the same and covers fewer miles. Fuel economy is the same all year.

### Charging

A day has one overnight charge. It's at home on exactly the share of nights that you enter, and elsewhere on the rest. A commute's second charge is at work, and a trip's stops are elsewhere.

- **Proved:** A day has no more charges than were entered, and with the switch off it has all of them.
- **Proved:** Every kWh is paid for exactly once, at the price of the place where it's charged. Each charge taken supplies an equal part of the day's electricity, even if one would have covered the day. A skipped charge supplies none.
- **Proved:** With the switch on, a car chooses for each kind of day, season and kind of night. It takes the cheapest of four ways, and the first of equal ones: all the charges, only the overnight one, only the others, or none. Its bill uses the same costs that it chose by.
- **Proved:** With the switch on, a car follows the page's advice on a day off. If it has miles to drive and a range, it charges just when electricity costs no more than the price that the page gives.
- **Proved:** Turning the switch on never makes a car cost more. While it's on, allowing a charge at work never does either. That holds at any age, of the exact total and of the one shown.

### Money

- **Proved:** A car's fuel and electricity cost exactly what the year's unrounded miles take, times their prices.
- **Proved:** A bill's lines add up to its total, and each is within a dollar of its exact amount.
- **Proved:** The exact costs decide which car is cheaper, and that car never shows the higher total. At any age, its saving is the difference of the two totals shown, which is less than a dollar from the exact difference.
- The headline, both charts' readings and the table's "Gap" all give that saving. If only the shown totals are equal, the cheaper car saves "less than $1", and the Gap is $0.
- Units are American, and there's no inflation or interest.

### Resale

- Resale values are for an age that you choose, five years at first. A car loses the same share of its value each year, which is shown to the nearest percent. Its sale price is worked out to a billionth of a dollar.
- A resale value above the price counts as the price, and one of $0 makes a car worthless from the day it's bought. Each gets a warning in place of the share. One that equals the price loses 0%, even if both are $0.
- The page can't tell what part of a price is a rebate, so taking one off also moves what the car sells for. Taking $7,500 off the starting example's hybrid raises its saving by $10,035. To count a rebate exactly, give resale values for the age when you'll sell. A line under each price says so whenever the two ages differ.

### Ties

- **Proved:** Any input can be solved, except for the battery of a car that doesn't plug in. Only that input moves, so solving for a price doesn't move the resale value.
- **Proved:** A tie is reported only within the input's allowed range, and only once.
- **Proved:** Each tie is real. Either the cheaper car changes between two neighboring values, or the cars cost the same at one value or all through a run of them†. Of two neighbors, the tie's figure is the one that brings the costs closer, which may still be far apart.
- **Proved:** No tie is missed† among the values that can be entered. If the cars change places and back within one step, that isn't seen.
- **Proved:** The share charged at home has at most one tie, and so do a car's price†, resale value† and upkeep. With the switch off, so do the energy prices, a car's fuel economy and its energy per 100 miles.
- **Proved:** A slider's colors cover its whole range, with no gap or overlap. At every value, the color is the cheaper car's†.
- **Proved:** Changing the cars' order changes no figure: not their costs at any age, the cheaper car, the saving, the sliders' colors or the ties. Each car keeps its name and color.
- Other inputs can have several ties. Each added trip is all mild or all winter, for instance, so very close cars can change places more than once as trips are added.

### Entering numbers

- Inputs move in steps, such as a mile or a cent, and finer entries are rounded. Sliders of whole dollars move by $50.
- An entry is refused if it's outside its range, or has a $ or a % that isn't its field's. The number then goes back to what it was before the typing began. The ranges are in site/src/rules/inputs.stet.
- In the three electricity prices and the two percentages, a number above 0 and below 1 is refused before it's rounded, with advice to enter cents or a percent. So a real price under 1¢ can't be typed, though a slider, a tie, a link or saved numbers can give one.
- On a touch screen, a slider moves only when it's dragged sideways. A tap on one does nothing, and a touch that scrolls changes no number, Undo step or address. A drag that's interrupted, as by a call, goes back to where it began.

### Saving and sharing

- Your numbers are saved in the browser, and **Copy link** shares them. Opening a link doesn't replace the saved ones unless you keep it. Changes to a link's numbers stay in the address, so they outlast a reload, and Back returns to them.
- **Proved:** Reset and "Keep it as mine" go ahead only after a yes, or for Keep, after finding that there's nothing to lose.
- There's nothing to lose if what's saved at that moment, by any tab, is the example or the same as the link's. Saved text that can't be read counts as the example, which the page shows in its place.
- The yes is a press of Replace. Cancel or Escape changes no number, Undo step or address, and going Back or to another link drops the question. Undo takes a Replace back, but only until a reload, a link or another tab's change.
- Numbers from before work had its own price open with the switch off, and with their "Electricity elsewhere" as the price at work. An older copy of the page can't read newer numbers.

### Contrast and printing

- In high-contrast mode, the tracks, bars and charts keep their colors, each car's name has its color beside it, and the chosen tile is highlighted.
- A printout has only the open tab's inputs.

## Where the proofs stop

- Working out a car's costs and solving an input are proved to finish without a panic. The other proofs cover only calls that return.
- **A car's value as it ages is only tested, and so is "Lost value",** often the largest line of a bill. The value is proved only to stay between $0 and the price. Its curve is compared with a slow model.
- **† For a car's price or resale value, these proofs rest on a test.** They assume that a dearer car never loses fewer dollars, and that a higher resale value never makes it lose more. That's tested at every dollar from $0 to $150,000, for generated cars and extreme ones. Even without it, a tie is proved to be found if a different car is cheaper at each end of the range.
- **The units are only tested,** and so is just how many charges are left when a car skips some. The miles and energy costs are compared with a slow model, which drives through a year one charge at a time and calls none of the rules. The bills are compared with sums done by hand.
- **What the page writes and draws from the proved figures is only tested,** in either order of the cars. That includes the Gap, what the switch would save, and the words for ties and skipped charges.
- **Typing, touch, Undo, saving and links are only tested.** The proof about Reset and Keep assumes that a page runs as Stet's experimental model says.
- **Touch and high-contrast mode have only been emulated.** A page test can't turn that mode on, so test/forced_colors.mjs checks it.

## The code

    stet test --scripts    # runs the tests, and the script in test/
    stet prove             # proves the claims
    stet release           # writes the site to site/dist

In site/src, rules/ has the arithmetic, and words/ has the labels, the units and the reading of entries. state.stet has saving and Undo, and views/ draws the page. Tests sit beside what they test, and the page tests share helpers.tests.

To follow a figure through rules/, read miles.stet, driving.stet, energy.stet, costs.stet and comparison.stet, in that order. The solver is ties.stet, which searches the inputs that are marked steady by halving, and tries every value of the rest. A file whose heading begins "The proof" has nothing that the page runs. The slow models and the spec functions look like copies of the rules, and are kept apart so that one slip can't change both.

The page uses Stet's look, tabs, dialog, toasts, icons, extra/data_table and extra/undo. The charts are drawn by hand, since there's no part for them. It leaves out the combobox, because the list of inputs is short enough for a plain select. It leaves out tooltips, so that hints and chart readings also show on a phone.
