# Can This Crew Still Fly

When a flight slips, an airline controller has to know whether its crew will run out of working hours. This page asks a few questions about each person, and gives the latest time at which the flight may leave. It then recommends the least disruptive way to finish the day: going ahead, extending duty, calling a named standby or dropping a leg. The rulebook is invented, so don't plan a real flight by it.

## Starting it
You need Stet, and Node 22.15 or later. Run this at the top of the project, and open http://127.0.0.1:8080.

    stet run --watch

The page works in the browser, with no server of its own. Stet's pages are experimental, and this one has been tried only in Chromium, with touch only as that emulates it.

## A worked example
A first visit opens the example "Fog at Porto", with its clock stopped at 13:40. Tern 412 has OPO → MAD → OPO left to fly. It was scheduled at 14:10 and is 55 min late, so it's expected at 15:05. The board gives 11:25 as the latest departure so far, because the page assumes the worst of whatever it hasn't asked.

1. It asks how long the captain, Inês Carvalho, rested. Choose **12 h or more**.
2. It asks how long she was on duty in the 7 days before. Choose **45 h or less**.
3. It asks how many extensions she has had. Choose **None**.
4. It asks the first two of those about Tomás Reyes. Choose **12 h or more**, and then **45 h or less**.
5. There's nothing more to ask, and the board says "Yes, with an extension". Choose **Copy as a note**, which copies this:

```
Tern 412 is expected to leave OPO at 15:05.
Latest departure: 14:25, set by Inês Carvalho.
Recommended: Extend duty.
Extend Inês Carvalho by 40 min.
Depart at 15:05. Duty ends in OPO at 18:25.
```

Inês reported at 05:45, which allows 13 h. She has flown two legs and has two to go, and the third and fourth take 30 min each off her limit. Her rest and her week take nothing off.

    Her duty has to end by   05:45 + 13 h − 1 h = 17:45
    The work that's left is  1 h 10 min to MAD + 40 min on the ground
                             + 1 h 15 min to OPO + 15 min of wrap-up = 3 h 20 min
    So she has to leave by   17:45 − 3 h 20 min = 14:25

Tomás could leave until 15:15, and the cabin crew later still, so Inês sets the latest departure. Leaving at 15:05 takes her 40 min over, which an extension covers.

**Examples** has three more flights. For one of your own, choose **New flight**, enter its legs and people, and go on to the interview.

## The original rulebook
You can edit all of these numbers on the Rulebook tab, apart from the periods of 7 and 28 days.

- **The time of reporting sets the duty limit,** by three bands. It's 13 h from 05:00, 12 h from 14:00, and 11 h from 20:00.
- **Duty runs from reporting until a wrap-up of 15 min** after the person's own last landing.
- **Each leg after the first 2 takes 30 min off the limit.** That counts the legs that the person has flown, and those that they will fly.
- **A full rest is 12 h.** Each minute short of it takes a minute off the limit, up to 2 h.
- **A heavy week is over 45 h of duty in the last 7 days.** Each minute over takes a minute off the limit, up to 1 h.
- **Duty may be extended by up to 1 h** after a full rest. Each person's allowance is 2 extensions in 28 days.
- **A standby reports for a briefing of 30 min** before their first leg.
- **A flight may be held for a standby for up to 1 h 30 min.**

Legal plans are compared in this order, and the first difference decides. You can make a standby the last resort, which swaps the first two.

1. The better plan drops fewer legs. One that drops legs and ends away from the base counts as dropping 2 more, and loses a tie on that count. The 2 may be set to 0.
2. It calls fewer standbys.
3. It leaves sooner.
4. It extends duty by fewer minutes. Where several seats change hands, the extensions that it takes to get to the handovers aren't counted.

## What's proved, and what's only tested
What's proved holds for every flight and every rulebook. The claims are in site/src/rules, in the files that are named in brackets. The brief's three rules are all proved.

1. **The latest departure is exact to the minute, and is set by the most restricted person.** Up to that minute the whole rostered crew can fly every leg within their limits, and from the next someone can't. Once no open question could move it, nobody is named as setting it merely because a question was skipped. (day, interview)
2. **An extension is never offered to someone who has used up their allowance,** or whose allowance isn't known. It's just as long as is needed, and within the rulebook's longest. It goes only to someone known to have had a full rest, unless the full rest is set to 0. (search)
3. **Unknown rest never counts as rest taken,** for the crew or for a standby. It counts as none. Whatever lies behind a "Don't know" or a skipped question, a plan that was offered takes nobody past their limit and extension, or their allowance. (duty, interview)

These are proved too.

- **Every plan that's offered is legal.** On every leg, each seat has exactly one person, who came with the aircraft or joined it at their own airport. Everyone ends within their limit or a permitted extension. No plan departs in the past, before the whole crew has reported or after the longest hold. A standby has the right role, is ready in time, fills only one seat and is never extended. The last minute to call them is never in the past, and leaves them just their notice. (search, plan, sheet/judging)
- **The recommendation is the least disruptive legal plan, and one is found whenever there is one.** It's "Go ahead" just when the crew can leave when expected. A plan that a longer delay would allow is never missed, if the flight can be held that long. (search, staffing, outlook)
- **The interview skips nothing that matters, and asks nothing twice under the same rulebook.** Once there's a verdict, no answer to an open or skipped question could allow a less disruptive plan. Such answers can move the latest departure only within the range that's given for it, and not at all once the interview is over. Correcting an answer, or finding out a "Don't know", can still change both. (interview)
- **A round answer, such as "12 h or more", never gives a longer day than the exact figure would,** or an extension that it wouldn't, however the rulebook is changed later. If the rulebook moves past it, it's asked for again wherever that matters. (duty, interview)
- **The rules are given the flight just as it's recorded,** with nobody left out or added. Recording an answer changes no other, and a newcomer starts with none. (sheet/judging, sheet/editing)
- **Time passing doesn't move the scheduled departure, a report or the latest departure.** A running clock keeps pace with the device, and "Go ahead" is never recommended after the latest departure. Starting or stopping the clock doesn't change the time. (timekeeping)
- **Marking a leg gives nobody on the crew a minute more or less for the whole day.** Just afterwards, the next leg is expected at least one time on the ground after the time now. Undoing it gives back the flight as if it had never been marked, however long the clock has run since. (flown)

Some of [the page's rules](#the-pages-rules), which are given further down, are proved as well.

- It's proved which standby is called and at which leg, and that calling one is never listed needlessly as another way. (search)
- It's proved that there's a warning just when one is due. (warnings)
- It's proved when the flight is expected, which day a report is on, and that a correction changes only what it's given. (sheet/judging, sheet/dates)
- It's proved what marking a leg changes, that it changes nothing else, and when it's refused. (flown)
- It's proved that a replaced flight goes under Earlier flights unless it's taken to be untouched, and that none leaves unless the list is full or it's brought back. (shelf)

The proofs run from the recorded flight to the latest departure, the plans, the warnings and the questions, and they take the recorded times as true. "Legal" and "least disruptive" mean what `overrun`, `is_there` and `can_step_in` in day.stet, and `is_legal` and `is_no_worse` in plan.stet, say. The rest is only tested.

- **All that the page shows and does is only tested,** from typing and clicking to copying, saving and Undo. It's read back under two rulebooks, and through whole interviews on 40 generated flights, of which 10 have a handover and 10 a change of rulebook. The note's warnings are read back on 70.
- **What feeds the proved rules is only tested.** That includes reading times and lengths, matching airports, telling people apart, editing legs and people, telling which fields were corrected or whether a flight is untouched, keeping ten earlier flights, and marking the named leg by the current minute.
- **Two points about the interview are only tested.** They are that nobody is questioned needlessly, and that no skipped question could change which of two equally good plans is recommended. Interviews on 2,000 generated days are compared with asking everyone everything, with none, some or all of the answers being "Don't know".
- **Which other ways are possible is only tested,** as are the reasons against them, the slider's periods and who hands over to whom. The search is also compared with trying every plan, on 4,000 generated days.
- **Reading the device's clock is only tested,** as is that a minute passing leaves the other entries alone. That's tried on 15 generated flights, which are left in five ways for up to 400 days.
- **The rules on typing and sliding are only tested.** The tests try refused text in every field of both forms and in the delay's, every plain number of up to five digits, and nine kinds of edit while another tab changes the flight.
- **That no calculation crashes is only tested,** on generated flights.

The generated days fall at any hour and minute, on both sides of midnight, with all three roles and with every number in the rulebook varied. Half of them have no places, and the others keep coming back to a few airports, with or without a base.

## The page's rules
These add to the rules above. A line that begins with "Limit" gives a known shortcoming.

### The flight and its people
- A flight has up to 8 legs, and up to 12 h of delay.
- It's expected after its delay, or now, or at the crew's last report, whichever is latest. It waits even for someone who's replaced. Where a report is what holds it, the board and the note name the last to report.
- A flight may have a base, and each standby an airport. Airports match whatever their case or outer spaces, and a blank stop matches none.
- Typing over a name corrects it and keeps the answers, so a different person has to be added as a new one. People who'd share a name are told apart by a number.

### The interview and its answers
- The interview asks the whole crew when they reported and how many legs they've flown. It asks about rest, the last 7 days and extensions only where the answer could change the latest departure or the recommendation.
- Anything that hasn't been asked, or was answered "Don't know", counts at its worst. Short or unknown rest grounds nobody by itself.
- "12 h or more" counts as 12 h, and "45 h or less" as 45 h, until someone gives a better answer.
- Any answer can be changed in the table at the bottom, which also shows the working. For the crew, that's the limit for flying every leg. A standby who's called has their own report and legs, and any other is shown as if they joined where the route first leaves their airport.

### Plans and standbys
- Legs are dropped only from the end of the day.
- A flight is held only before its first leg, until a standby's notice is up or until they'd report in a longer band.
- A standby with no airport is at the base. With no base either, they can join only the first leg.
- A standby can take over before any leg that leaves their airport, and flies the rest of the plan. If no leg leaves it, as when it's only the last stop, they aren't along the route. A seat changes hands once at most.
- A standby's notice runs from the time now. They report just in time for their briefing, which gives their band, and aren't brought in early to get a longer one.
- Whoever can take over soonest is called, at the earliest leg that they can, and a tie goes by the list.
- Whoever hands over may be extended to get there. Someone who's replaced before the first leg has no landing in the plan, so no time is given for the end of their duty.
- If several seats of one role change hands, they take their standbys in the crew's order, soonest first. Then each handover, from the last leg back, is traded with an earlier one if that colleague can get there and its holder can't, or can with less extension. It goes to whoever needs the least. That finds a legal pairing whenever there is one, though not always the one with the fewest minutes of extension.
- The other ways are listed under the recommendation, each as possible whenever it would save the day. Calling a standby is listed only if it relieves someone who's out of hours. Once there's a verdict, a way gets a "No" only if no skipped question could make that or its reason false.
- On the timeline, a standby's last departure is that of the first leg that they fly.

### Warnings and the note
- Warnings are given in the recommendation and the note, and the board counts them beside the verdict. They change no limit, verdict, plan or question.
- One names each person who flies in the recommended plan, standbys included, whose rest was answered "Don't know" or is known to be short, and gives any figure. There's none for someone who was never asked, or who's replaced before the first leg.
- If the full rest is raised past "12 h or more", that isn't known to be short, so it gets no warning. After "Don't know, so count it as 12 h", it's warned of as 12 h.
- There's a warning if the crew has no captain.
- There's one if the flight has a base, and the recommended plan drops legs and ends anywhere else, even at a blank stop. It names both places, and the board writes it out.
- The note can be copied once no answer could change the recommendation. If one could still move the latest departure, the note says "so far" and how late it could go, as the board does.
- **Limit:** There's no warning for standing the crew down away from the base, or for a crew with no first officer.
- **Limit:** The other ways carry no warnings, so a standby on short rest may be listed as "Possible" with nothing said.
- **Limit:** The note doesn't say when it was worked out, or that the clock is stopped.
- **Limit:** Much of the board can't be read if it's printed with backgrounds on, so print it with them off.

### The time now, and which day a time is on
- All times are on one clock, with no zones or changes for summer.
- On a new flight the clock runs, also while the page is closed or the flight is under Earlier flights. Its minutes turn with the device's, and it follows if the device's clock is set forward or back.
- On an example it's stopped. The board says so, and has a button that starts it from the time shown, or stops it.
- A time is given its day by the time now as it's typed, even if the same time is typed again. It then stays on that day, however long the flight is left.
- A scheduled departure is read as within 12 hours of the time now.
- For someone with no legs flown, a report up to and including 4 hours after the time now is still to come. Any other is in the past 24 hours.
- Typing the time now, or taking it from the device, reads every time afresh, and doesn't start or stop the clock.
- A minute passing disturbs nothing that's in use. A question that someone has gone to answer stays until it's answered or something else is changed, and says so if it's no longer needed.
- **Limit:** While the clock is stopped, "Go ahead" stays however late it really is.
- **Limit:** A flight that's over 12 hours late is read as the next day's, if its scheduled time or the time now is entered then.
- **Limit:** Taking the time from the device after summer time has ended gives the crew an hour that they don't have.

### Correcting a report
- A correction saves only what was changed in it, and changes nobody else's report. A field that's left alone follows the flight, as when another tab marks a leg.
- "Same as" copies the time, its day and the legs.
- A new count of legs leaves the report on its day, with two exceptions. A report that's still to come goes to the past 24 hours once it's given a leg, and one that's corrected to no legs is read as if it had been entered with none. Neither applies if a leg has been marked since the report was read.

### Marking a leg as flown
- A button by the route marks the first leg as flown, even before it could have landed. A double click marks one leg.
- The leg goes, and the flight leaves from where it landed. The scheduled departure moves later by the leg's length and one time on the ground.
- The leg is taken to have landed at the latest of three times: its scheduled departure plus the delay and its length, the crew's last report plus its length, and the time now. The delay grows just enough to put the next leg one time on the ground after that, even if that's 0 min, and never shrinks. If it grows, the board gives the new figure.
- Everyone on the crew has then flown one more leg, and no standby has. That goes by the crew as listed, whatever was recommended, so nobody is called or replaced and no extension is used up.
- With no base, a standby who has no airport is given the one that the leg left from, unless that's blank.
- The time now, the clock and every answer stay as they are. Every report stays on its day, even one that was still to come.
- It's the same flight, so none is added to Earlier flights. Marking is saved like any other change, and is one step for Undo.
- The button can't be used on the last leg, or until there's a crew who all have a report time. Nor can it once someone has flown 99 legs, which is the most that the page records, or if the delay would pass 12 h. The board says why.
- **Limit:** The page can't know when a leg landed. Marking it later makes the delay too long, and marking it earlier may leave it too short, so mark it as it lands or type over the delay.
- **Limit:** Calling a standby isn't recorded, so one who flew a marked leg has to be entered again as crew.
- **Limit:** Once a leg is marked, a report that's still to come moves to the past 24 hours if the time now is set or its own time is typed again.
- **Limit:** With no base, a standby who has no airport travels with the aircraft if the marked leg left from a blank one. Give them an airport first.

### Typing
- Rest, the week's duty, their largest cuts and the duty limits read a plain number as hours. Other lengths read one as minutes only if it's 0, or from 13 to 99, in two digits at most. For any other, the page asks for "h" or "min".
- While a field under Flight and crew or Rulebook holds text that's refused, that tab stays open. Trying to leave brings the field and its complaint into view.
- While the delay's field holds such text, the note can't be copied, and the page says why.
- Typing something readable ends this, and so does Escape in the field, which puts back the saved value.
- If anything else takes that text away, a notice says that it wasn't used. That's opening another flight, removing its row, or changing the value by other means, such as Undo or marking a leg.
- Text that's refused in a question or a correction holds nothing up, and goes with no notice.
- **Limit:** A reload drops refused text with no notice.
- **Limit:** A click straight from the delay's field can be lost, if the new delay changes the board's height. The delay is kept.

### The slider
- The slider sets the delay, and its colors show what every other delay would call for.
- A tap, a sideways drag, the mouse and the keys all set it. Each tap, drag or key press is one step for Undo, and a finger's drag that's interrupted is taken back.
- A swipe that scrolls leaves the delay as it was, and is no step for Undo.
- **Limit:** A touch on the slider that doesn't move counts as a tap, even if it was only meant to stop the page gliding.

### Saving, Undo and Earlier flights
- Everything is saved in the browser, and all its tabs show the same flight. An edit saves only itself, whatever another tab has changed meanwhile.
- A save is checked for numbers that are out of range each time that it's read. If it fails, the page says so and shows an example.
- An older save that has no clock opens with it stopped, and one that has no places opens with no base or standbys' airports.
- **Undo** takes back up to 1,000 changes since the page was opened, unless another tab has made one since. That includes a time now that was typed or taken from the device. It takes back no minute that has passed, and doesn't start or stop a clock.
- **Earlier flights** has the last ten that were replaced by another, apart from untouched examples and untouched new flights. When it's full, the oldest goes.
- **Limit:** Undo between two copies of one example can give one the other's clock, and so start it or turn it back.
- **Limit:** Trying the examples can push a real flight out of Earlier flights with no notice, since each one that's been changed counts among the ten.

## The code
    stet prove    # proves the claims
    stet test     # runs the tests

In site/src, rules/ has the rules, with no state or views. The saved flight is in rules/sheet.stet, and rules/sheet/dates.stet explains how a time keeps its day. The state is in desk.stet, and views/ and app.stet draw it. The tests share their people and days in rules/samples.tests, their usual flight in rules/shuttle.tests, and their steps on the page in views/pages.tests.

The page uses Stet's look, icons, tabs, menus, dialog, toasts, data table and undo. It leaves out the combobox, since roles are a short fixed list, and tooltips, since the timeline's figures are written beside it. The slider is the browser's own, and Stet has no part for a chart such as the timeline.
