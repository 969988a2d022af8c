# Reviews

## 2027-01-08, at 04775ea, a second look: touch, ranking and the browser

**Four bugs were found.** In each, a gesture that means something else changes the saved plan, and the
page doesn't say so. Undo takes it back, but only if she notices before a reload. All were seen on the
built page in Chromium. "A phone" is its touch emulation at 390 by 800 pixels, and not a real one.

### Bugs, worst first

1. **Pinching to zoom on the hours erases them, even an essential's.**
   - Input: on a phone, add the oxygen concentrator to the example. Put one finger on its 10 AM and then
     another on its 2 PM, and spread each by 70 pixels. An hour is about 12 pixels wide, so this is just
     where she'd want to zoom.
   - Right: the plan stays as it was, as it does when the same gesture zooms the headline. At best the
     power runs out Saturday at 10:39 PM, 13,146 Wh short.
   - Seen: nothing zooms, and ten of its hours are erased. "At best" is now Sunday at 4:46 AM, six hours
     too late, and 4,676 Wh short. After a reload, the printout has "Oxygen concentrator (essential)"
     for "3 PM to 5 AM". One finger on the hours is enough, and fingers on two rows change both.
2. **A touch that only stops the page scrolling switches an hour on or off.**
   - Input: on a phone, flick the example's list upward. While it's still gliding, stop it with a finger
     that lands on some row's hours.
   - Right: the page stops and nothing else happens, as when the finger lands on a name.
   - Seen: the hour under the finger changed in all 7 tries that landed on one. The well pump lost 12 PM,
     or the lights gained it. In the 7 that landed on a name, nothing opened or changed.
3. **Ranking by two taps also changes an hour of the row that's tapped.** A mouse does it too.
   - Input: in the example, tap the handle of Lights, which lifts it. Then tap the Well pump's row, on
     its 6 PM, to put Lights there. (`stet doc sortable` gives this as one of the three ways to move a row.)
   - Right: only the order changes, as when that tap is on the row's name, star or switch. The 6 PM
     overload stays, since the order has no part in it.
   - Seen: Lights moves, and the well pump loses 6 PM. The page now says "The inverter can run and start
     everything that’s on", and the cooktop leaves the list. One Undo puts the order back, but not the
     hour. Dropping a row on the starred sump pump's 12 PM erases that hour too.
4. **Scrolling from a slider changes its figure.**
   - Input: on a phone, set the example's charge to 30%. Scroll down the page by a straight upward swipe
     that begins on that slider's track, near its right end.
   - Right: the page scrolls and the charge stays at 30%, as the hours do under the same swipe. The power
     runs out Friday at 7:20 PM, and the list has eight appliances.
   - Seen: the page scrolls, and 87% is saved. The list has two, and "With these off, the power lasts".
     The reserve and the margin change in the same way. So does a bare slider in Chromium.

### For the owner to decide

1. **The weather doesn't stay with its weekday.** Take the example at 60% charge with the cooktop off, for
   1 day from Friday at 11 PM, with Friday sunny and Saturday stormy. It runs out Saturday at 8:56 PM. Move
   the start an hour later, to Saturday at 12 AM. Saturday turns sunny, and "The power lasts the whole
   outage", though in her storm it runs out at 9:06 PM. Should a sky stay with the day that she gave it to?
2. **A longer outage counts on sun that she never picked.** Follow the example's list, make Monday stormy,
   and choose 7 days. Three of the four new dates are sunny, and the house goes short in 3 hours. If the
   storm stays, it's 53. Should a new date begin with the sky of the one before?
3. **The printout doesn't give the season.** The example's list has two appliances in spring or fall, and
   three in winter, but both sheets state the very same conditions. Should it say which it counts on?

### Small things

- In high contrast (forced colors), the power bars and the chart's overload marks can't be seen.
- With 7 days at 320 pixels wide, the last date's weather sticks out, and the page scrolls sideways.
- A 1.024 kWh battery set to 33% reads "Battery 32%" at the start of the chart.
- Searching the catalog for "fridge", "wifi" or "tv" finds only "Something else".

### What else was tried, with no fault found

- **Answers.** 400 random houses agreed with a separate model on what the last review didn't compare: the
  totals, the watts of 790 overloads, the times of 804 steps, the remedies, and the printout's hours. For
  50 of them, a page that had followed another tab's changes matched one that was freshly loaded.
- **Controls.** Painting by mouse, keys and one finger, ranking by drag and keys, 21 searches of the
  catalog, pointing at the chart, and sorting the table of hours while its rows and columns change.
- **The browser.** Back after another tab's change, with and without its page cache, a slow script,
  blocked storage, printing with a form open, and the forms on a small phone and on its side.

## 2027-01-08, at a370067, after the daily top-up

**No bug was found.** Everything below was tried on the built page, in Chromium.

- **Answers.** 900 random houses, most with a top-up, agreed with a separate model of README.md's rules
  on the headline, close calls, whether there's an overload, the list, "At best", the top-up's marks, the
  first rows of the table of hours, and all 2,471 runs with their figures.
- **Forms.** 22 spellings of a top-up, figures typed in English, German and French browsers, odd names,
  and double clicks.
- **Saving.** Six random sessions undone and redone, both ways of starting over, forms open in two
  tabs, an older plan, a plan cut short, and full storage, which the page reports.
- **Size and looks.** 100 and 500 appliances over a week (0.2 and 0.6 seconds an edit), the largest
  figures, scrolling through 1,008 runs at four widths, a phone, and a PDF printed from dark mode.

### For the owner to decide

Each follows a rule or a limit in README.md, but could hurt someone. The worst is first. Appliances have
the catalog's figures. What the page says was seen, and what would then happen in the house was worked out.

1. **A close call after the power comes back gets no warning.** Take the example at 20% charge, with
   Friday stormy and the rest sunny. With the list followed, Saturday at 7 AM is a close call, and the
   printout keeps the coffee maker on in that hour. Nothing names it, since the power first ran out on
   Friday. Should those later hours be checked too?
2. **Motors restart together after a blackout, but by default they're checked one at a time.** Give the
   example a portable station, 2 kWh at 8 AM, and just a starred refrigerator, chest freezer and furnace
   fan. The power runs out and comes back, and the page says "The inverter can run and start everything
   that's on." A restart could draw 3,400 W against a 2,700 W limit, which shows only once "Start every
   motor together" is ticked. Should a plan that runs out warn of that?
3. **A top-up has to be all in as its hour begins, and the printout doesn't say so.** Take a full 2 kWh
   battery with a 10% reserve, no panels, standby or losses, and a starred television all day, for 1 day
   from 4 PM. With 0.6 kWh at 10 AM the power "lasts", but the battery reaches its reserve at 10:00, so
   a late start cuts it. With the top-up at 4 PM, the printout says that the plan counts on it, though the
   full battery takes none. Should it say "by 10 AM", and say when a top-up is lost?
4. **The time for running out can be most of an hour late.** Give the example a portable station at 12%
   and just a starred sump pump, from Friday at 8 PM. The page says 8:40 PM, with no close call. If the
   pump runs first, it has used the 40 Wh by 8:03. Should that hour be checked for a burst too?
5. **"The power lasts" can depend on when in its hour a burst comes.** Take a full portable station with
   no standby or losses, for 1 day from Friday at 3 PM in summer, sunny and then snow. Star a kettle at
   3 PM, and a television from 4 PM to 11 AM. The page says that it lasts, with no close call. If the
   kettle boils at 3:56, the power runs out Saturday at 10:43 AM. Should a narrow finish get a warning?
6. **A top-up can make the advice riskier.** The example's list has no close call. With 2.5 kWh at 8 AM,
   the space heater comes off the list, and the outcome warns of a close call Monday at 7 AM. Should the
   list avoid a close call where it can?
7. **A gauge that rounds up can leave her short.** With item 3's television unstarred and no top-up, its
   run needs 90%. At 89.5%, the power would fail 6 minutes early. Should the figure keep 1% in hand?

### Small things

- A top-up of "0,125" or "0,600" is refused with "Enter from 0.1 to 100 kWh.", though it's in that range
  and can't mean thousands.
- Open the top-up's form on 6 AM. If another tab moves it to 8 PM, the form follows. If that tab then
  removes it, the form jumps back to 6 AM, and an amount that she had typed is saved with that hour.
