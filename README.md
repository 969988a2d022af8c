# What the Battery Can Run

A page for planning a power outage. It follows a home battery hour by hour against rooftop solar and
a list of appliances, checks motors' starting surges, says when the power would run out, and prints
a list of what to switch off. It has no server, and keeps your plan in the browser.

It's written in Stet, whose pages are experimental. It has only been tried in Chromium.

    stet run --watch    # serves it at http://127.0.0.1:8080
    stet test           # runs the tests
    stet prove          # proves the claims
    stet release        # writes the site to site/dist

## Using it

It opens on an example house. Undo takes back any change, until the page is reloaded or another tab
saves one. Both ways of starting over always ask first, and say what will be lost.

1. Under **Your system**, enter your panels, battery and inverter, and set the charge and reserve. If
   a generator or a car can charge the battery each day, add a **Daily top-up**.
2. Say when the grid goes down and for how long, and pick each day's weather above the chart.
3. **Add appliances**, paint their hours, drag the most important to the top, and star the
   essentials. Click a name to correct its watts or remove it.
4. Read **What to switch off**, and print it. The printout also has the reserve to set on the battery,
   what you've already switched off in the plan, and the hours for all that stays on. Those hours are
   no limit on an essential, though the estimate counts no others.
5. Further down, **Extra hours** says when something that's off can still run, and what the battery's gauge
   must show first. They're on the printout too.

## The rules, and what's proved

These are proved of the calculations in site/src/rules, whenever they give an answer. How the page
shows and prints that answer is only tested.

They're about the forecast, which spreads each hour's energy evenly and carries on through an overload.
So a burst or an overload can still cut the power sooner than a time that's proved here. Each has a
check of its own, but the list, "At best" and the remedies take no notice of bursts.

- **The battery never holds more than its capacity, and never supplies energy from below its
  reserve.** No energy appears or vanishes, and the house never goes short while the battery is above
  its reserve. The sun serves the house first, and is spilled only once the battery is full. No hour
  both stores sun and draws on the battery. (battery.stet, forecast.stet)
- **Each time that the top-up's hour begins, the battery takes all of it that there's room for,** before
  that hour's sun and use, and with no losses. It takes none in any other hour, or if there's no top-up.
  All the rules below count it. (plan.stet, forecast.stet)
- **Adding a top-up, or raising its amount at the same hour, never makes the power run out sooner,** in
  the headline or "At best". (forecast.stet, remedies.stet)
- **An hour's demand is exactly its appliances' energy, the losses and the standby.** Its sun goes by
  its hour on the clock and its own date's sky. The itemized total has all that's on, and equals a
  day of that demand. (appliance.stet, forecast.stet, outage.stet, tally.stet)
- **The power is said to run out in the first hour that goes short,** after the whole minutes that the
  battery covers. It's said to last only if no hour goes short. Using more never makes it last longer.
  (forecast.stet)
- **The first close call is always found, if it comes before the hour in which the power runs out.**
  That hour and those after it aren't checked, even once the power is back. A close call is an hour in
  which starting everything at its first minute would need more than the battery has above its reserve.
  See "Close calls" below. (close_call.stet, close_call_promises.stet)
- **An hour is flagged exactly when what's on in it passes the running limit or the surge limit,**
  however much energy remains. In an hour that isn't flagged, any one motor can start while the rest
  run. Several starting at once are flagged only if "Start every motor together" is ticked. (power.stet)
- **The first restart that would pass the surge limit is always found,** with its hour and its watts, and
  none is found if there's none. See "Restarts" below. If none is found, then in any
  unflagged hour that has power after one that went short, from the battery or from sun that covers the
  house, all the motors can start together. (restart.stet)
- **Each overload is listed once, with just the appliances that are on in its hours.** Its watts add
  up from their figures, with the motor or motors that it says are starting. They pass the limit that
  it names, by the amount that it gives. (power.stet)
- **An essential is never on the list to switch off,** and following the advice leaves it as it was.
  (advice.stet)
- **The advice follows the ranking, and switches nothing off needlessly.** An unstarred appliance that's
  on is kept exactly if it fits beside the essentials and what's kept above it. It fits if the house goes
  no shorter than with only the essentials on, and nothing unstarred runs in an overloaded hour. A plan
  that lasts and doesn't overload gets an empty list. (advice.stet, advice_promises.stet)
- **The list is just what following the advice switches off,** least important first. Each step's
  time is the forecast with it and the earlier steps done. It "eases an overload" exactly if putting
  it back would leave something unstarred in one. (advice.stet)
- **"At best" is the best.** Once the advice is followed, the power runs out at the same minute as
  with only the essentials on, and just the same hours are overloaded. No other choice of unstarred
  appliances to switch off lasts longer, or goes less short. (advice_promises.stet)
- **An essential is never picked to move out of an overload.** What's picked is just the unstarred
  appliances that are on in an overloaded hour. (remedies.stet)
- **More charge, a lower reserve or a larger battery is offered exactly when it makes the power last
  longer.** Each is tried alone, with only the essentials on: a 100% charge, a 0% reserve, or twice the
  battery, up to 1,000 kWh, at the same percentages. Any that's offered beats the present "At best" by
  at least a minute, if she goes that far and follows the list. A smaller change may gain nothing.
  Another source of power is always offered, even if she has a top-up. (remedies.stet)
- **Running the extra hours never overloads the inverter, makes an hour go shorter or adds a close
  call.** They're only for what's off. From the first of them on, no hour goes short, is a close call
  or ends inside the margin. This and the gauge figure's rule suppose that the weather, use and top-ups
  go as planned. (timetable.stet, extra_hours_promises.stet)
- **An hour that's tried is given exactly if it passes both tests** under "Extra hours" below. Which
  hours are tried, in what order, and where an overload moves one are only tested. (timetable.stet)
- **A run's gauge figure is just enough.** If the battery holds that much as the run begins, just after
  any top-up, then no hour from then on goes short or is a close call. At any lower percent, down to the
  reserve, one does. (extra_hours_promises.stet)
- **The runs are just the extra hours, joined,** in order of start and then of rank. A run is marked as
  after the top-up exactly if it begins at that hour. (extra_hours.stet)
- **Following the list leaves the extra hours just as they were.** (advice_promises.stet,
  extra_hours_promises.stet)
- **Editing an appliance changes no other, and no star or switch.** Appliances are told apart by id. No
  two share one when a saved plan is opened, and a new one never gets an id that's in use. (plan.stet)

These are proved of the page's handlers. They rest on Stet's experimental model of a page.

- **No edit switches an essential off,** whichever handler makes it. An edit may still remove its
  star, its hours or the appliance itself. Undo and Redo aren't covered: undoing a star puts back what
  was there before, even if that was off. Nothing else saves the plan. (app.stet, plan.stet)
- **The edits that "Switch these off" and a row's switch make leave every essential just as it was.**
  (home.stet, plan.stet, appliance_list.stet, switch_off.stet)
- **Neither way of starting over happens unless she has just agreed in a dialog.** That's proved of the
  two functions that start over. That the menu uses them is only tested. (app.stet)

These are only tested.

- "Switch these off" switches off just the list that's shown, and changes nothing else.
- No sentence on the page or the printout suggests switching off an essential, shortening or moving
  its hours, or a change to the battery that gains nothing. suggestions.tests reads both for 80
  houses, and knows advice by a list of words.
- The headline and the outcome never keep quiet about a close call before the hour that they name.
  close_calls.tests compares both, and the printout, with a slow model for 40 houses.
- The page gives each restart's warning, and never says that the inverter can start everything while one
  is under the headline. restarts.tests compares the page and the printout with a slow model for 40 houses.
- Zooming and scrolling change neither the plan nor its Undo and Redo steps, and ranking changes only the
  order. gestures.tests tries each kind of control, in Chromium's emulation of a phone. A test's page
  doesn't glide, so a gliding one was tried only outside the tests, and a real phone not at all.
- The extra hours are just those that the rules below give. timetable.tests compares them with a slow
  model for 300 houses with a top-up and 300 without, and extra_hours.tests does the same for the runs
  and their figures.
- With no top-up, every answer is as it was before there could be one. The tests from then still expect
  the same figures.
- The top-up's form takes just the amounts that are allowed. The top-up is saved, undone, shared and
  reset, marked on the chart and stated on the printout.
- The margin changes nothing but the extra hours. It's saved, undone, shared and reset, and an older
  plan opens with 10%.
- The page gives the calculations the right plan, and shows and prints their answers whole.
- An edit saves only what she changed, onto the newest saved plan. Neither it nor Undo and Redo erase
  another tab's change to something else, even in a tab that didn't hear of it.
- Both items under "Start over" open a dialog that says what will be lost, with the focus on Cancel.
  Cancel or Escape changes nothing and adds no step to Undo, and one Undo takes back agreeing.
- An id never comes to mean another appliance. New ones are drawn at random.
- Every figure that pointing at a chart shows is also in the table of hours, for the keyboard.
- The figures in the sun's tables.
- All else that the page shows and does, including the chart, the forms, saving and Undo, and that
  nothing panics.

The range of each figure is checked at run time, as a form is saved or a saved plan is read.

## Zooming, scrolling and ranking

- **Two fingers never edit.** Once a second one lands, anywhere on the page, whatever the first had begun
  is dropped. They zoom from anywhere but a slider, where the browser doesn't allow it.
- **A swipe up or down only scrolls.** The page follows a finger on a slider, but saves nothing until it
  lifts. A drag that begins sideways on the hours or a slider paints or slides, even when the page is
  zoomed in, and any drag from a row's handle ranks. So those don't scroll.
- **A finger that lands while the page is scrolling, or within 0.3 seconds after, only stops it.** It
  paints, slides and drags nothing, however long it stays. The limit is that a real tap in that time is
  ignored too, and that a later one counts, even if she meant to stop the page. A single jump, as to a
  link's target, isn't scrolling. Buttons, switches and ranking by taps go by the browser's own rule,
  which ignores the touch only if the page was still gliding.
- **While a row is lifted, a press on another only puts it down there.**

## The daily top-up

There's one at most, of 0.1 to 100 kWh, at an hour on the clock. Each time that hour begins during
the outage, even as its first, the top-up charges the battery at once, with no losses, before that
hour's sun and use. Everything that the page works out counts it.

- The amount is kept to the nearest watt-hour. A comma may stand for its point, except in something
  like "1,500", which could mean thousands.
- **What a full battery has no room for is lost.** It doesn't run the house, and isn't kept for later.
  The chart still marks that top-up, and the table of hours gives what the battery took.
- It raises neither of the inverter's limits. In the totals, what the house uses of it is "From the
  battery".
- The battery's lowest point may be just before a top-up, even one in the outage's first hour. The
  margin for extra hours has to be left at the end of the hour before a top-up too.
- A run that begins at its hour has a gauge figure for just after it, and says so.
- It's saved, undone and shared between tabs as the reserve is, and the presets leave it alone. The
  example has none, and nor has a plan that was saved before there could be one.
- It never makes the power run out sooner, but the rest is worked out afresh. If it lets something large
  stay on, something small may have to go, there may be fewer extra hours, or a close call may appear.

## Close calls

The forecast spreads each hour's energy evenly, so a short burst gets a check of its own. Suppose that
all that's on in an hour begins at its first minute, and runs at its running watts for its minutes.
Losses go on top, and the standby and the sun are steady. The hour is a close call if, at any moment,
the energy used so far, less the sun so far, is more than the battery held above its reserve as the
hour began, just after any top-up. Exactly as much is fine. That charge is the forecast's, in whole
watt-hours. Nothing else is rounded, not even the sun.

Only the first close call is named. It's under the headline for the plan as it stands, and with the
outcome, on the page and the printout, for the plan with the list followed. It changes no headline,
time, total or list.

**The rule's limit** is that the plan can't say when in its hour something really runs.

- An hour that's a close call may go well, if things run later or take turns.
- One that isn't may still cut the power. A cloud can pass, and a burst late in one hour can leave less
  for the next than the forecast says, if a full battery has already spilled that hour's sun.
- The hour in which the power runs out isn't looked at, so a burst may cut it earlier in that hour than
  the minute that's given.

## Restarts

After a blackout, all the motors that are on start together. The power comes back in an hour if the hour
before went short, and this one either doesn't go short or begins with the battery above its reserve, just
after any top-up. The outage's first hour never counts. There's a warning if that hour isn't flagged as an
overload already, and all that's on in it would pass the surge limit with every motor starting together.
Exactly the limit is fine. Extra hours don't count, since she starts those by hand.

Only the first such hour is named. It's under the headline for the plan as it stands, and with the outcome,
on the page and the printout, for the plan with the list followed. While it's under the headline, the page
doesn't say that the inverter can start everything. It changes no headline, time, total, list or extra
hour, and the top bar may still say "No overload".

**The rule's limit** is that the plan can't know just when the power returns.

- It may return an hour or more sooner or later, with other motors on. A real inverter may try on weak sun,
  or wait for some charge. Later restarts aren't named, though they may be larger.
- A motor that's resting may not start at all, so a restart that's warned of may go well.
- A restart isn't checked if it follows a close call, an overload, or the grid going down. Nor is the
  grid's return.
- Each plan is judged by itself. If only following the list brings a restart that's too large, just the
  outcome warns, and the line under the headline may still say that the inverter can start everything.

## Extra hours

They start from the plan with the list followed. Each appliance that's then off takes its turn, most
important first, and its painted hours are tried from the outage's last back to its first. One is given
exactly if, with all that's been given so far:

- that hour isn't overloaded, and
- from then to the end, no hour goes short or is a close call, and each ends with the battery at or
  above its reserve plus the margin. Those two percents are added, and nothing is rounded.

Earlier trouble doesn't count, and a close call counts even after the power has once run out. Only an
overload moves a painted hour: to the hour before, or failing that the hour after. It never moves out of
the outage, or to where that appliance is painted or already has an extra hour.

**The margin** is from 0 to 50% of the battery's size. It's 10% in the example, and in a plan that was
saved before there was one. Its slider is in the section, which is left out if nothing's off.

An appliance's consecutive hours make one **run**. Its **gauge figure** is the lowest whole percent, not
below the reserve, from which no hour goes short or is a close call, counting all the extra hours and
top-ups from then on. The margin plays no part in it. Runs are in order of start, and then of rank. They
change nothing else on the page, and are listed under their days. On a wide screen they take the page's
whole width, with a row for each. Past 50 runs, the page's list scrolls in a box, and draws only the
rows in view. The printout always has them all.

**The figure's limits**

- It's about energy. If the essentials alone overload an hour, they still do, and the outcome says so.
- It counts on the planned weather and top-ups from then on, and keeps nothing in hand. It takes 87% on
  the gauge to mean at least 87%, though a real gauge may round up.
- It's rounded up to a whole percent. So with little or no margin, it can be just above what the plan
  expects the battery to hold, and she may skip a run that would have fitted.

## What it assumes

The brief leaves these open, so they're this page's choices. The result is an estimate.

- The catalog's watts, the system presets and the sun's curves are round, typical figures, and not
  measurements. The sun is for an unshaded roof in the middle latitudes.
- An outage lasts from 1 to 7 whole days, and an appliance has the same hours on each.
- The forecast spreads energy evenly over an hour, and rounds each appliance's hour up to a
  watt-hour. Losses are one percentage on top of what the appliances use. Charging has no speed limit.
- For power, all that shares an hour runs at once while the largest motor starts. A checkbox starts
  every motor together instead. The sun doesn't raise the limits, and a draw may equal one.
- An overload is flagged, but doesn't stop the battery's line. After the power runs out, it comes
  back with the sun or a top-up. A battery that starts below its reserve supplies nothing until it's
  past it.
- The advice starts from the essentials and keeps each other appliance that still fits, in order of
  rank. It switches off whole appliances, and doesn't move hours. Something small may stay on when
  something larger and more important can't.
- If the power still runs out once the list is followed, the page says when, and how many watt-hours
  the house goes short over the whole outage. It offers only the four remedies above. It doesn't say
  whether one would be enough, or try two together. Their trials go by the forecast's whole minutes,
  and take no notice of close calls.
- "Too much at once" names the unstarred appliances that are on in an overloaded hour, to move or
  switch off. If the essentials alone overload, it offers a larger inverter or another source of
  power, as the list and the printout do. A house with both troubles gets both suggestions.
- An essential can't be switched off until its star is removed. Medical equipment from the catalog
  starts with a star. If another tab has starred something, a switch that's out of date does nothing.
- If two tabs change the same figure or hour, the later save wins. If one removes an appliance, its
  form in the other closes, and what was typed there is dropped. If one removes the top-up, its form in
  the other stays open, and saving brings it back only if she has changed something there.

## Other limits

- A sky goes by its place in the outage, and not by its weekday. So changing the first day moves the
  weather with it. A longer outage takes the example's mostly sunny skies for its new dates.
- The printout doesn't give the season, though the list depends on it.
- A top-up has to be all in by the time that its hour begins. The printout doesn't say so, and says that
  the plan counts on it even if a full battery would take none of it.
- A top-up of "0,125" is refused as "1,500" is, though it can't mean thousands.
- If another tab moves the top-up and then removes it, an open form goes back to the hour that it opened on.
- The list doesn't try to avoid a close call, and one that comes after the power is back gets no warning.
- The chart's percents are rounded down, so a small battery that's set to 33% may read 32%.
- High contrast hides the power bars and the chart's overload marks.
- At 320 pixels wide, a week's weather sticks out and the page scrolls sideways.
- The catalog's search knows only its own names, so "fridge" doesn't find the refrigerator.

## The code

site/src/rules has the calculations, with no vars or views. site/src/home.stet has the state, and
site/src/views has a file for each part of the page. Styles and tests are beside their files. A control
that follows the pointer has to ask site/src/touches.stet before it edits.
`stet prove` keeps its slowest proofs in proofs/found.

From Stet's parts it uses the look, icons, data_table, sortable, undo, dialog, menus, tabs, tooltips,
combobox and list_keys. It leaves these, where they might have fitted:

- data_table isn't used for the extra hours, since each is one sentence, in a fixed order.
- gestures zooms a picture of its own, and here the browser zooms the page.
- range_slider has one range, and an appliance may run in several stretches, or across midnight.
- toasts would repeat the top bar, which always has Undo and the plan's state in view.

There's no part for charts here, so those are plain SVG and CSS.
