# Reviews

## 2027-01-08, after "Show whole miles"

No wrong bill, split or tie was found. There's one bug, on touch screens.

### What was tried

All of it was on the built site, in Chromium.

- 189 generated comparisons, ordinary and at the ends of the ranges, with the switch on and off, against a model written for this review. The bills, headlines and miles all matched. So did 4,548 solved inputs, checked at every value, of which 176 had three zones or more.
- Odd entries and names, swapping, unplugging the car being solved, and sorting the table and then changing a price.
- Undo, both questions, double clicks, Back, Forward, reloads and two tabs. Old, cut and damaged links, a saved copy cut short, and the site in a folder.
- Phone widths, with emulated touch. No real phone or other browser was tried.

### Bug: scrolling on a phone can overwrite a saved number

- **Input:** on a 390 × 800 touch screen, start from the example and type a daily commute of 50. Then scroll down, with a straight upward swipe that starts on that slider, three quarters of the way along and well clear of its thumb.
- **Right answer:** the page scrolls, the commute stays 50, and the hybrid still saves $4,205. Scrolling isn't an entry, and the sliders are hard to miss: they span the panel, and take up nearly a quarter of the Driving list's height.
- **What it did:** the page scrolled, the commute became 153 and was saved, and the hybrid "saves $13,265". Undo, which is off the screen by then, brings back the 50. After a reload it's gone for good. A plain slider on an empty page moves the same way in Chromium.

### For the owner to decide

1. **Should a bar's miles be the nearest, as the ticket asks?** They always round down, which is README.md's open question. With a 29% winter loss, the example's winter commute is 29.82 and 6.18 miles, and reads "29 electric 7 fuel". The ticket would give 30 and 6, which is more than a charge lasts.
2. **Should a year's miles keep to the range rule too?** They round to the nearest. With a 1-mile range, a 50% loss and 12 months of winter, every bar says "0 electric" and the year says 183, on charges that last 182.5 in all.
3. **Should a price that's plainly in the wrong unit get a warning?** "$0.13" for electricity at home is refused, but "0.13" is taken as 0.1¢, and the example's saving goes from $2,551 to $7,202. A share at home of "0.9" is taken as 1%.
4. **Should the page say when saved numbers can't be read?** It shows the example with no notice, though a damaged link gets one.
5. **Should a second charge that isn't needed supply half the day?** With the switch off, entering 2 charges on the example's commute turns "hybrid saves $2,551" into "gasoline car saves $1,977", though one charge covers a mild day. It's as README.md says.
6. **Should a tie be called "near" when the costs jump across it?** Keep the example's cars 3 years, with resale values at 15 years and the gasoline car's at $0. The hybrid's resale value has a "Tie near $1". At $0 the gasoline car saves $4,030, and at $1 the hybrid saves $533.
7. **Does it matter that a link's address trails a drag?** A reload at the very instant that a slider was let go at 165 miles gave 135. A fifth of a second later, it gave 165.

## 2027-01-08, a second look

No wrong figure or lost number was found. There's one new bug, in high-contrast mode. The code hasn't changed, so the bug and the questions above still stand.

### What was tried

This looked where the review above didn't. It used the built site in Chromium, with touch and display modes emulated.

- 2,430 savings charts, from 90 generated comparisons. Each had its dot on its curve, and a reading that matched the headline.
- Storage that's blocked or full, Back from another site with and without the browser's page cache, a frozen tab, and restarting the browser.
- Editing in the middle of a number, composing a name with an input method, Ctrl+Z, double taps on Cancel and Replace at eight sizes, and changing the solved input while pointing at its chart.
- Dark and high-contrast modes, printing, a 320-pixel window and long names.
- Speed: a slider's step took 20 to 40 ms, and 85 to 175 ms with the processor slowed four times. The switch made little difference.
- The tests of ties, costs, the slow model and the † assumption pass as JavaScript too (`stet test --js`), which is what the page runs.

### Bug: in high-contrast mode the chosen tie can't be read, and the sliders have no track

- **Input:** open the example with forced colors on, as Windows' contrast themes have them. In Chromium's developer tools, that's Rendering, then "forced-colors: active". Light and dark both fail.
- **Right answer:** the chosen tile under "Where the answer changes" can be read, like the two beside it. Each slider shows which car is cheaper where, as README.md and the page's own hint say, and each day has its bar.
- **What it did:** "Daily commute" and "Tie near 21 miles" were white on #f6f3ed. In the dark theme, that tile's words were black on #141312. Each slider was a lone ring with no track, and the bars of the days and the bills were blank. The cars' names lost their colors too, so nothing said which line of "Total cost over the years" was whose. The other text could still be read.

### For the owner to decide

8. **Should a rebate raise what a car later sells for?** The price's hint says "after rebates". Take $7,500 off the example hybrid's price, and its saving goes from $2,551 to $12,586, which is $10,035 more. The same car now sells for $12,675 at 10 years, and not $10,140. Its price tie is likewise $39,530, where the saving alone would give $40,051. This follows from README.md's resale curve, whenever a car is kept past the age for resale values, but the page gives no warning.
9. **Should half a commute a week be rounded without a word?** Someone who goes in two or three days by turns may type 2.5. The headline then gives 3 days' saving, $1,092, and the field turns to 3 only on Enter or when it's left. Two days save $360. README.md says that finer entries are rounded.
10. **Should a tap read a chart?** On a touch screen a tap does nothing. Sliding sideways gives a reading, which goes when the finger lifts. The keyboard can't read either chart, though the years have their table.
11. **Should a printout be complete?** It has only the open tab's inputs, so one made from Driving leaves out most of the energy prices and the cars' details. With the browser's backgrounds off, it has no bars or slider tracks either.
