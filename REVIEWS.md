# Reviews

## 2027-01-08, at a370067, after the daily top-up

**No bug was found.** Everything below was tried on the built page, in Chromium.

- **Answers.** 900 random houses, most with a top-up, agreed with a separate model of README.md's rules
  on the headline, close calls, whether there's an overload, the list, "At best", the top-up's marks, the
  first rows of the table of hours, and all 2,471 runs with their figures.
- **Forms.** 22 spellings of a top-up, figures typed in English, German and French browsers, odd names,
  and double clicks.
- **Saving.** Six random sessions undone and redone, both ways of starting over, forms open in two
  tabs, an older plan, a plan cut short, and full storage, which the page reports.
- **Size and looks.** 100 and 500 appliances over a week (0.2 and 0.6 seconds an edit), the largest
  figures, scrolling through 1,008 runs at four widths, a phone, and a PDF printed from dark mode.

### For the owner to decide

Each follows a rule or a limit in README.md, but could hurt someone. The worst is first. Appliances have
the catalog's figures. What the page says was seen, and what would then happen in the house was worked out.

1. **A close call after the power comes back gets no warning.** Take the example at 20% charge, with
   Friday stormy and the rest sunny. With the list followed, Saturday at 7 AM is a close call, and the
   printout keeps the coffee maker on in that hour. Nothing names it, since the power first ran out on
   Friday. Should those later hours be checked too?
2. **Motors restart together after a blackout, but by default they're checked one at a time.** Give the
   example a portable station, 2 kWh at 8 AM, and just a starred refrigerator, chest freezer and furnace
   fan. The power runs out and comes back, and the page says "The inverter can run and start everything
   that's on." A restart could draw 3,400 W against a 2,700 W limit, which shows only once "Start every
   motor together" is ticked. Should a plan that runs out warn of that?
3. **A top-up has to be all in as its hour begins, and the printout doesn't say so.** Take a full 2 kWh
   battery with a 10% reserve, no panels, standby or losses, and a starred television all day, for 1 day
   from 4 PM. With 0.6 kWh at 10 AM the power "lasts", but the battery reaches its reserve at 10:00, so
   a late start cuts it. With the top-up at 4 PM, the printout says that the plan counts on it, though the
   full battery takes none. Should it say "by 10 AM", and say when a top-up is lost?
4. **The time for running out can be most of an hour late.** Give the example a portable station at 12%
   and just a starred sump pump, from Friday at 8 PM. The page says 8:40 PM, with no close call. If the
   pump runs first, it has used the 40 Wh by 8:03. Should that hour be checked for a burst too?
5. **"The power lasts" can depend on when in its hour a burst comes.** Take a full portable station with
   no standby or losses, for 1 day from Friday at 3 PM in summer, sunny and then snow. Star a kettle at
   3 PM, and a television from 4 PM to 11 AM. The page says that it lasts, with no close call. If the
   kettle boils at 3:56, the power runs out Saturday at 10:43 AM. Should a narrow finish get a warning?
6. **A top-up can make the advice riskier.** The example's list has no close call. With 2.5 kWh at 8 AM,
   the space heater comes off the list, and the outcome warns of a close call Monday at 7 AM. Should the
   list avoid a close call where it can?
7. **A gauge that rounds up can leave her short.** With item 3's television unstarred and no top-up, its
   run needs 90%. At 89.5%, the power would fail 6 minutes early. Should the figure keep 1% in hand?

### Small things

- A top-up of "0,125" or "0,600" is refused with "Enter from 0.1 to 100 kWh.", though it's in that range
  and can't mean thousands.
- Open the top-up's form on 6 AM. If another tab moves it to 8 PM, the form follows. If that tab then
  removes it, the form jumps back to 6 AM, and an amount that she had typed is saved with that hour.
