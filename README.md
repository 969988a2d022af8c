# What the Battery Can Run

This page helps you plan for a power outage, if your home has solar panels and a battery. You list your
appliances and their hours. It says when the power would run out and whether too much is on at once, and
it prints a list of what to switch off. It has no server, and keeps your plan in your browser. Its answers
are estimates, so have a second plan for anything that someone's health depends on.

## Running it

The page is written in Stet, whose pages are experimental, and it has only been tried in Chromium.

    stet run --watch    # serves it at http://127.0.0.1:8080
    stet test           # runs the tests
    stet prove          # proves the claims
    stet release        # writes the site to site/dist

It opens on an example house, which you can try at once.

1. The headline says that the power runs out Saturday at 9:55 PM. **What to switch off** lists the space
   heater and the induction cooktop.
2. Under the headline, change "spring or fall" to "winter". The power now runs out Saturday at 8:12 PM,
   and the television joins the list.
3. Below the list, the outcome says that with these off, the power lasts until the grid is back on Monday
   at 4 PM. Further down, the page says that no extra hours fit.

## Making your own plan

1. Under **Your system**, enter your panels, battery and inverter. Set the charge, and the reserve that
   the battery never gives up. If a generator or a car can charge it each day, add a **Daily top-up**.
2. Say when the grid goes down and for how long, and then pick each day's weather above the chart.
3. Press **Add appliances**. Paint their hours, drag the most important to the top, and star the
   essentials. Click a name to correct its watts or remove it.
4. Read **What to switch off**, and print it. The printout also has the reserve to set, what you've
   already switched off, the hours for all that stays on, and the extra hours.

The headline is about your plan as it stands, and the outcome is about your plan with the list followed.
You may also be told of these four things.

- An **overload** is an hour in which more is on than the inverter can run or start.
- A **close call** is an hour in which a short burst of use could reach the reserve and cut the power.
- A **restart** is when the power comes back after running out, and every motor starts at once.
- **Extra hours** are times when something that's off can still run, if the battery's gauge shows enough.

## The rules

### Energy

An outage lasts from 1 to 7 whole days, and an appliance has the same hours on each. The forecast spreads
each hour's energy evenly. An hour needs its appliances' energy, each rounded up to a watt-hour, with one
percentage of losses and the inverter's standby on top. Its sun goes by the season, the hour on the clock
and its own date's sky.

The sun serves the house first, and then charges the battery, at any speed, until it's full. The battery
makes up what's short, down to its reserve. If it starts below that, it supplies nothing until it's past
it. The power runs out in the first hour that goes short, after the whole minutes that the battery covers,
and it comes back with the sun or a top-up.

### The daily top-up

You can have one top-up, of 0.1 to 100 kWh, and all that the page works out counts it. Each time that its
hour begins, even as the outage's first, it charges the battery at once, with no losses, before that hour's
sun and use. So wherever a rule below speaks of the battery as an hour begins, that's just after any top-up.

What a full battery has no room for is lost. The chart still marks that top-up, and the table of hours
gives what the battery took. In the totals, what the house uses of it is "From the battery". The battery's
lowest point may be just before a top-up, even in the first hour.

The amount is kept to the nearest watt-hour. A comma may stand for its point, unless three digits follow,
as in "1,500" or "0,125". The example has no top-up, and choosing a preset keeps yours.

### Overloads

All that shares an hour is counted as running at once, while the largest motor starts. If you tick "Start
every motor together", they all start instead. The hour is flagged if that passes the running limit or the
surge limit, however much energy remains. A draw may equal a limit, and neither the sun nor a top-up raises
one. The forecast carries on through an overload.

"Too much at once" lists each overload, and names the unstarred appliances that are on then, to move or
switch off. If the essentials alone overload, it and the outcome suggest a larger inverter or another
source of power.

### What to switch off

The advice starts from the essentials, and keeps each other appliance that still fits, in order of rank.
One fits if the house goes no shorter than with only the essentials on, and nothing unstarred runs in an
overloaded hour. The list is the rest, least important first. It switches off whole appliances and moves no
hours, so something small may stay on when something larger and more important can't. Each step says how
long the energy lasts with it and the earlier steps done. It "eases an overload" if putting it back would
leave something unstarred in one. The advice takes no notice of close calls or restarts.

An essential can't be switched off until its star is removed, and medical equipment from the catalog starts
with a star. Its printed hours are no limit on it, though the estimate counts no others.

If the power still runs out, the outcome says when "at best", and how short the house goes over the whole
outage. It always suggests another source of power. It also tries a 100% charge, a 0% reserve, and twice
the battery at the same percentages, up to 1,000 kWh. Each is tried alone, with only the essentials on, and
is suggested if it gains at least a minute. That may not be enough, and a smaller change may gain nothing.

### Close calls

Suppose that all that's on in an hour begins at its first minute, and draws its running watts for its
minutes. Losses go on top, and the standby and the sun are steady. The hour is a close call if, at any
moment, the energy used so far, less the sun so far, is more than the battery held above its reserve as the
hour began. That charge is the forecast's, in whole watt-hours, and nothing else is rounded.

The page warns of the first close call, if it comes before the hour in which the power first runs out.

### Restarts

The power comes back in an hour if the hour before went short, and this one either doesn't go short or
begins with the battery above its reserve. The outage's first hour never counts. The page warns of the first
such hour that isn't flagged as an overload, and in which all that's on would pass the surge limit with
every motor starting together. Extra hours don't count, since you start those by hand.

### Where the two warnings appear

A close call and a restart are warned of under the headline and in the outcome, each for its own plan, and
the outcome's are printed. The warnings change no other answer. While a restart's warning is under the
headline, the line below doesn't say that the inverter can start everything. That line is only about the
plan as it stands, so it may still say so when just the outcome warns. The top bar may say "No overload"
beside the warning.

### Extra hours

Extra hours start from the plan with the list followed, and change nothing else on the page. Each appliance
that's then off takes its turn, most important first. Its painted hours are tried from the outage's last
back to its first, and one is given exactly if it passes two tests, with all that's been given so far.

1. That hour isn't overloaded.
2. From then to the end, no hour goes short or is a close call, even after the power has once run out. Each
   also ends with the battery at or above its reserve plus the margin, with nothing rounded.

Only an overload moves a painted hour, to the hour before, or failing that to the hour after. It never moves
out of the outage, or to where that appliance is painted or already has an extra hour. The **margin** is from
0 to 50% of the battery's size. It's 10% in the example, and in a plan that was saved without one.

An appliance's consecutive hours make one **run**. Its **gauge figure** is the lowest whole percent, not below
the reserve, at which it can begin with no hour from then on going short or being a close call. That counts
all the extra hours, and not the margin. A run that begins with a top-up says that its figure is for after it.

Runs are listed under their days, by start and then by rank, and on a wide screen each takes one line. Past
50, the page's list scrolls in a box, but the printout has them all. The section is left out if nothing's off.

### Saving and Undo

Each edit is saved at once. Undo takes it back, until the page is reloaded or another tab saves a change.
Both ways of starting over always ask first, with the focus on Cancel, and say what will be lost. An appliance
whose name is taken gets a number, as in "Lights 2".

Tabs share the plan, and an edit saves only what you changed. If two tabs change the same figure or hour, the
later save wins. If one stars an appliance, the other's switch for it does nothing. If one removes an
appliance, its form in the other closes, and what was typed is dropped. If one removes the top-up, its form
in the other stays open on what it first showed, and saving brings it back only if you changed something.

### Sliding, scrolling and zooming

- A drag of a slider is one step for Undo, and so is each press of a key. A mouse saves as it moves. The page
  follows a finger, but saves nothing until it lifts, or at all if the touch is interrupted.
- Two fingers never edit. Once a second one lands, whatever the first had begun is dropped. They zoom from
  anywhere but a slider, where the browser doesn't allow it.
- A swipe up or down only scrolls. A drag that begins sideways on the hours or a slider paints or slides,
  even when the page is zoomed in, and any drag from a row's handle ranks.
- A finger that lands while the page is scrolling, or within 0.3 seconds after, paints, slides and drags
  nothing, even if you meant it to. A single jump, as to a link's target, isn't scrolling. Buttons, switches
  and ranking by taps go by the browser, which ignores a touch only if the page was still gliding.
- While a row is lifted, a press on another only puts it down there.

## What could mislead you

- **The figures are typical, and not measured.** That goes for the catalog, the presets and the sun, which
  is for an unshaded roof in the middle latitudes.
- **A sky goes by its place in the outage,** so changing the first day moves the weather. A longer outage
  takes the example's mostly sunny skies for its new dates, so check them.
- **The printout doesn't give the season,** though the list depends on it.
- **A top-up has to be all in by the time that its hour begins.** The printout doesn't say so, and it says
  that the plan counts on a top-up even if a full battery would take none.
- **A top-up can change the advice for the worse.** If it lets something large stay on, something small may
  have to go, there may be fewer extra hours, or a close call may appear.
- **The plan can't say when in its hour something runs.** A close call may go well. Another hour may cut the
  power, if a cloud passes, or if a burst comes after a full battery has spilled that hour's sun. No close
  call is named from the hour when the power runs out, so that time may be most of an hour too late.
- **The plan can't know just when the power returns.** It may be hours sooner or later, with other motors on,
  and a resting motor may not start at all. A later restart may be larger than the one that's named. None is
  checked after a close call or an overload, or as the grid goes down or comes back.
- **A gauge figure keeps nothing in hand.** It counts on the planned weather and top-ups, and takes 87% to
  mean at least 87%, though a real gauge may round up. With little margin, it can be just above what the plan
  expects, so you may skip a run that would fit. It doesn't cure an overload of the essentials.
- **High contrast hides the power bars and the chart's overload marks.** At 320 pixels wide, a week's weather
  makes the page scroll sideways.
- **The chart rounds its percents down,** so a small battery that's set to 33% may read 32%.
- **The catalog's search knows only its own names,** so "fridge" doesn't find the refrigerator.

## What's proved

These are proved of the calculations, for every plan on which they give an answer. The times are the
forecast's, so a burst or an overload can still cut the power sooner.

- **The battery never holds more than its capacity, and never supplies energy from below its reserve.** No
  energy appears or vanishes. Each hour's demand, sun and top-up, and the time for running out, follow the
  rules above. The itemized total has all that's on, and equals a day of that demand. (battery, forecast,
  outage, tally)
- **Using more never makes the power last longer.** Adding a top-up, or raising it at the same hour, never
  makes it run out sooner, in the headline or at best. (forecast, remedies)
- **An hour is flagged exactly when it's an overload.** Each overload is listed once, with just the
  appliances that are on, and its watts add up from theirs. (power)
- **An essential is never on the list,** or picked to move out of an overload. (advice, remedies)
- **The list follows the ranking, and has nothing needless.** It's empty for a plan that lasts and doesn't
  overload. Each step's time, and whether it eases an overload, follow the rule above. (advice)
- **"At best" is the best.** With the list followed, the power lasts to the same minute as with only the
  essentials on, and the same hours are overloaded. No other choice of unstarred appliances lasts longer or
  goes less short. A change to the battery is suggested exactly when it gains a minute. (advice, remedies)
- **The close call and the restart to warn of are always found,** and none is found if there's none.
  (close_call, restart)
- **Extra hours do no harm, if all goes as planned.** They're only for what's off, and never overload the
  inverter, make an hour go shorter or add a close call. An hour that's tried is given exactly if it passes
  both tests, and still passes them once all are given. The runs are just those hours, in order, and each
  gauge figure is just enough. Following the list doesn't change them. (extra_hours)
- **Editing an appliance changes no other, and no star or switch.** No two share an id when a plan is opened,
  and a new one never gets an id that's in use. (plan)

These are proved of the page's handlers, and rest on Stet's experimental model of a page.

- **No edit switches an essential off,** though one may remove its star, its hours or the appliance itself.
  Nothing else saves the plan but Undo and Redo, which aren't covered. (app)
- **"Switch these off" and a row's switch leave every essential just as it was.** (edits)
- **Neither function that starts over runs until you've agreed in a dialog.** (app)

## What's only tested

- The page gives the calculations the right plan, and shows and prints their answers whole. Its warnings are
  compared with slow models, for 40 houses each.
- "Switch these off" switches off just the list that's shown, and the menu uses the two functions above.
- No sentence suggests cutting back an essential, or a change to the battery that gains nothing. That test
  reads 80 houses, and knows advice by a list of words.
- The right extra hours are tried, in the right order, and moved to the right place. They're compared with a
  slow model for 600 houses, half of them with a top-up. The margin changes nothing else.
- Saving, Undo and two tabs follow the rules above, and older plans still open. An id never comes to mean
  another appliance.
- Sliding, scrolling and zooming follow the rules above, in Chromium's emulation of a phone. A gliding page
  was tried only outside the tests, and a real phone not at all.
- The keyboard can reach every figure that pointing at a chart shows, in the table of hours.
- The sun's tables, the chart and the forms are only tested too, and so is the page never panicking. The
  range of each figure is checked whenever a form is saved or a plan is read.

## The code

The code is in site/src, with each file's styles and tests beside it.

- **rules/** has the calculations, with no vars or views. The names in parentheses above are its modules,
  apart from app and edits. A `_spec` file has the definitions and lemmas for its module's claims, and a
  `_promises` file proves what a user is told from those claims. A `_model.tests` file is a slow model. Keep
  both specs and models apart from the code that they check. extra_hours/extra_hours.stet maps its folder.
- **state/** has `saving` for the saved plan and Undo, `edits` for each way to change it, `home` for the plan
  that's shown, and `answers` for what's worked out from that. `sliding` has a slider's drag. A control that
  follows the pointer has to ask `touches` before it edits.
- **views/** has a file for each part of the page.
- **helpers/** has what the page's tests share. The tests at the top, such as two_tabs.tests and
  gestures.tests, each try one rule across the whole page.

Throughout, `hour` is an hour on the clock, `elapsed` is the hours since the outage began, and `rank` is a
place in the list. `stet prove` keeps its slowest proofs in proofs/found, at the project's top.

From Stet's parts, the page uses the look, icons, data_table, sortable, undo, dialog, menus, tabs, tooltips,
combobox and list_keys. There's none for charts, so those are plain SVG and CSS. It leaves these four.

- data_table isn't used for the extra hours, since each is one sentence, in a fixed order.
- gestures zooms a picture of its own, and here the browser zooms the page.
- range_slider has one range, and an appliance may run in several stretches, or across midnight.
- toasts would repeat the top bar, which always has Undo and the plan's state in view.
