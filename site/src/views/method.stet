// The assumptions behind the figures.

pub view Method() {
  <section class="card stack">
    <h2>"How it’s worked out"</h2>
    <dl>
      <Note topic="The year">
        "It has 365 days, and 52 weeks of commuting. A trip of any length counts as one day, and "
        "replaces a day off if there is one. Winter gets its share of each kind of day, in whole "
        "days, so very close cars can change places more than once as trips are added."
      </Note>
      <Note topic="Charging">
        "The charges taken in a day are evenly spaced, and each supplies an equal part of its "
        "electricity, at its own price. The overnight one is at home on the share of nights that "
        "you enter, and elsewhere on the rest. A commute’s second charge is at work, and a trip’s "
        "stops are elsewhere."
      </Note>
      <Note topic="Only when it pays">
        "With the switch on, each car chooses for each kind of day, season and night. It takes the "
        "cheapest of all its charges, only the overnight one, only the others, or none, and the "
        "first of these if they’re equal. So it may skip a charge that beats fuel, to use more of a "
        "cheaper one."
      </Note>
      <Note topic="Whole miles">
        "Electric and fuel miles are rounded only to be written, so the bars and the bills use the "
        "exact ones. A year’s electric miles are the nearest to its exact total, with a half going "
        "up. A day’s are rounded down, so they’re never more than its charges last. Fuel has the "
        "rest, so the two add up to the miles you drive."
      </Note>
      <Note topic="Winter">
        "A full battery costs the same and covers fewer miles, so each electric mile costs more. "
        "Fuel economy is the same all year."
      </Note>
      <Note topic="Resale">
        "A car loses the same share of its value each year, at the rate that gives its resale "
        "value. That share is shown under the resale value, and $0 makes a car worthless from the "
        "day you buy it. To enter what you’ll sell it for, set “Age for resale values” to the "
        "years you’ll keep it."
      </Note>
      <Note topic="Money">
        "Prices stay as they are, with no inflation or interest. A line of the bill may be rounded "
        "either way, so that the lines add up. A saving is the difference of the two totals shown. "
        "The exact costs decide which car is cheaper, so it can save “less than $1” when the totals "
        "look the same. The starting numbers are only an example."
      </Note>
      <Note topic="Ties">
        "A tie is looked for only within an input’s range. It usually falls between two values that "
        "you can enter, so a small saving may be left when you try it. With the switch on, the cars "
        "choose afresh at each value, so even a price can have several ties."
      </Note>
    </dl>
  </section>
}

view Note(topic: Str, children: view()) { <div><dt>{topic}</dt><dd>children()</dd></div> }
