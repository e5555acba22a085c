# Can This Crew Still Fly

A duty hours interview for a delayed airline crew. It gives each person's last permitted departure, and the least disruptive way to finish the day: go ahead, extend duty, call a named standby or drop a leg. A standby can take over on the way, and a day that's cut short ends at the base where that's worth it. The rulebook is invented, so don't plan a real flight by it.

It's a web page with no server, written in Stet, whose pages are experimental. It has been tried only in Chromium, and touch only as that emulates it.

    stet run --watch    # serves it at http://127.0.0.1:8080, and needs Node 22.15 or later
    stet prove          # proves the claims
    stet test           # runs the tests

## Using it
The page opens on an example, and **Examples** has others, such as "Handover at Porto". For a flight of your own, choose **New flight**, enter its legs and people, and go on to the interview.

- **The interview** asks everyone when they reported and how many legs they've flown. It asks about rest, the last 7 days and extensions only where the answer could change the latest departure or the recommendation. Until it has an answer, it assumes the worst.
- **The slider** sets the delay, and its colors show what every other delay would call for.
- **The note** can be copied once no answer could change the recommendation. If one could still move the latest departure, the note says "so far" and how late it could go, as the board does.
- **Warnings** in the recommendation and the note name everyone who flies in the recommended plan, standbys included, whose rest is known to be short of the full rest or was answered "Don't know". There's also one if the crew has no captain, and one if the day is cut short away from the base. The board counts them beside the verdict, and writes out that last one. They change no limit, verdict, plan or question.
- **The other ways** are listed under the recommendation. Once there's a verdict, one gets a "No" only if no skipped question could change that.
- **Any answer** can be changed in the table at the bottom, which also shows the working. For the crew, that's the limit for flying every leg, which sets the latest departure. A standby who's called has their own report and legs, and any other is shown as if they joined where the route first leaves their airport.
- **The rulebook's numbers** can all be edited, apart from the periods of 7 and 28 days.

Everything is saved in the browser, and all its tabs show the same flight. **Undo** takes back up to 1,000 changes since the page was opened, unless another tab has made one since. **Earlier flights** has the last ten that were replaced by a new one or an example.

## Typing and sliding
- **A length with no unit is read as minutes only if it's 0, or from 13 to 99,** in two digits at most. For any other, the page asks for "h" or "min". Rest, the week's duty, their largest cuts and the duty limits read a plain number as hours.
- **While a field under Flight and crew or Rulebook holds text that's refused, that tab stays open.** Trying to leave brings the field and its complaint into view.
- **While the delay's field does, the note can't be copied,** and the page says why.
- **Typing something readable ends this, and so does Escape in the field,** which puts back the saved value.
- **If anything else takes refused text away, a notice says that it wasn't used.** That's opening another flight, removing its row, or changing the value by other means, such as Undo or marking a leg. A reload drops it with no notice.
- **A swipe that scrolls leaves the delay as it was,** and is no step for Undo. A tap, a sideways drag, the mouse and the keys set it. A touch on the slider that doesn't move is a tap, even if it stops the page gliding, and a drag that's interrupted is taken back.

## Correcting a report
- **A correction saves only what was changed in it.** A field that's left alone follows the flight, as when another tab marks a leg. "Same as" sets both the time and the legs.
- **A time that's typed is read afresh by the time now,** even if it's the same.
- **A new count of legs leaves the report on its day,** except where the 4-hour rule below turns on it. A report that's still to come goes to the past 24 hours once it's given a leg, and one that's corrected to no legs is read as if it had been entered with none, unless a leg has been marked since.

## The time now
- **On a new flight it runs,** also while the page is closed or the flight is under Earlier flights. Its minutes turn with the device's, and it follows if the device's clock is set forward or back.
- **On an example it's stopped,** as it is on a flight that was saved before the page had a clock. The board says so, and has a button that starts it from the time shown, or stops it.
- **A time stays on the day that it was read as,** however long the flight is left. It's read by the time now as it's typed, and "Same as" copies the day too. Typing the time now, or taking it from the device, reads every time afresh, and doesn't start or stop the clock.
- **A report may lie ahead.** For someone with no legs flown, one up to and including 4 hours after the time now is still to come. Any other is in the past 24 hours. The flight isn't expected before the whole crew has reported, and where that's what holds it, the board and the note name the last to report.
- **Undo** takes back a time now that was typed or taken. It takes back no minute that has passed, and never starts or stops a clock, but for the fault under Limits.
- **A minute passing disturbs nothing that's in use.** A question that someone has gone to answer stays until it's answered or something else is changed, and says so if it's no longer needed.

## Places, handing over and getting home
- **A flight may have a base, and each standby an airport.** Airports match whatever their case or outer spaces, and a blank stop matches none. A standby with no airport is at the base. With no base either, they can join only the first leg, as on flights that were saved before the page had places.
- **A standby can take over a seat of their role before any leg that leaves their airport,** and flies the rest of the plan. A seat changes hands once at most. They report one briefing before that leg, with all their notice from the time now. That report gives their band, and they're never extended.
- **Whoever hands over is off duty one wrap-up after their own last landing,** and may be extended to get there. Each person's limit counts only the legs that they fly, and any that they've already flown.
- **The flight is held only before its first leg,** and waits for the whole crew's reports, even of someone who's replaced. The latest departure is still that of the rostered crew flying every leg.
- **Whoever can take over soonest is called,** at the earliest leg that they can, and a tie goes by the list.
- **If several seats of one role change hands,** they take those standbys in the crew's order, soonest first. Then each handover, from the last leg back, is traded with an earlier one if that colleague can get there and its holder can't, or can with less extension. It goes to whoever needs the least. That finds a legal pairing whenever there is one, though not always the one with the fewest minutes of extension.
- **A plan that drops legs and ends away from the base counts as dropping 2 more,** and loses a tie on that count. The 2 is in the rulebook, and may be 0. If such a plan is recommended, a warning says where the day ends, and names the base.

## Marking a leg as flown
- **A button by the route marks the first leg as flown.** The leg goes, and the flight leaves from where it landed. The scheduled departure moves later by the leg's length and one time on the ground. The time now and the clock stay as they are.
- **The leg is taken to have landed at the latest of three times:** its scheduled departure plus the delay and its length, the crew's last report plus its length, and the time now. The delay grows just enough to put the next leg one time on the ground after that, and never shrinks. If it grows, the board gives the new figure.
- **Everyone on the crew has then flown one more leg, and no standby has.** That goes by the crew as listed, whatever was recommended, so nobody is called or replaced and no extension is used up. Every answer is kept, and every report stays on its day, even one that was still to come when it was entered.
- **With no base, a standby who has no airport is given the one that the leg left from,** unless that's blank.
- **It's the same flight,** so none is added to Earlier flights. Marking is saved like any other change, and is one step for Undo.
- **The button can't be used on the last leg,** or until there's a crew who all have a report time. Nor can it once someone has flown 99 legs, which is the most that the page records, or if the delay would pass 12 h. The board says why.

## The owner's decisions
- **Short or unknown rest grounds nobody by itself,** since the brief asks about rest only where it matters. With the full rest set to 0, unknown rest may be extended.
- **A scheduled departure is read as within 12 hours of the time now.**
- **A standby isn't brought in early to get a longer band.**
- **Typing over a name corrects it, and keeps the answers.** A different person has to be added as a new one.
- **A dropped leg is worse than a standby, unless the rulebook says otherwise.**

## Limits
The owner has settled these as they are.

- **A leg is best marked as it lands.** The page can't know when that was, so marking it later makes the delay too long, and marking it earlier may leave it too short. The delay can be typed over.
- **Calling a standby isn't recorded.** A marked leg counts for the crew as listed, so a standby who flew it has to be entered again as crew.
- **A report that's still to come can lose its day once a leg is marked.** Setting the time now, or typing that report's time again, reads it as in the past 24 hours.
- **A standby with no place at all travels with the aircraft** when a leg is marked that left from a blank airport, on a flight with no base. Give them an airport first.
- **Standing the crew down away from the base gets no warning.**
- **The other ways carry no warnings,** so a standby on short rest may be listed as "Possible" with nothing said.
- **A crew with no first officer gets no warning.**
- **A flight that's over 12 hours late is read as the next day's,** if its scheduled time or the time now is entered then.
- **The end of summer time isn't noticed.** Taking the time from the device after its clock has gone back gives the crew an hour that they don't have.
- **The note doesn't say when it was worked out, or that the clock is stopped.**
- **Trying the examples can push a real flight out of Earlier flights,** with no notice, since each one that's been changed counts among the ten.

Three minor faults are left.

- **Undo between two copies of one example** can give one the other's clock, and so start it or turn it back.
- **A click straight from the delay's field can be lost,** if the new delay changes the board's height. The delay is kept.
- **Printed with backgrounds on, much of the board can't be read.** Print it with them off.

## The rules that it keeps
### Proved
These hold for every flight and every rulebook. Anything that hasn't been asked, or was answered "Don't know", counts at its worst. The claims are in site/src/rules, in the files that are named in brackets.

- **The latest departure is exact to the minute, and is set by the most restricted person.** Up to that minute the whole crew can fly every leg within their limits, and from the next someone can't. Once no open question could move it, nobody is named as setting it merely because a question was skipped. (day, interview)
- **Time passing doesn't move the scheduled departure, a report or the latest departure.** While the clock runs, the time now keeps pace with the device, and "Go ahead" is never recommended after the latest departure. Starting or stopping the clock doesn't change the time. That the other entries stay as they are, such as the delay, isn't proved. (timekeeping)
- **No plan departs before the whole crew has reported,** or before the time now, and no standby flies a leg before reporting. The last minute to call a standby is never in the past, and leaves them just their notice. Each report's day follows the 4-hour rule above. (sheet)
- **An extension is never offered to someone who has used up their allowance,** or whose allowance isn't known. It's just as long as is needed, and within the rulebook's longest. It goes only to someone known to have had a full rest, unless the rulebook asks for no rest at all. (search)
- **Unknown rest never counts as rest taken,** for the crew or for a standby. It counts as none. Whatever lies behind a "Don't know" or a skipped question, a plan that was offered takes nobody past their limit and extension, or their allowance. (duty, interview)
- **The recommended plan warns, by name, of everyone who flies in it on short or unknown rest,** and gives any figure. Unknown here means a "Don't know", so someone who was never asked gets no warning. Nor does someone who's replaced before the first leg. The plans under the other ways carry no warnings. (warnings)
- **There's a warning just when the crew has no captain,** and another just when the recommended plan drops legs and ends away from a base that was given. Standing the crew down gets no warning about the base. (warnings)
- **Every plan that's offered is legal.** On every leg, each seat has exactly one person, who came with the aircraft or joined it at their own airport. Everyone ends within their limit or a permitted extension, and the flight isn't held too long. A standby has the right role, is ready in time, fills only one seat and is never extended. (search, plan)
- **The standby who can take over soonest is called,** at the earliest leg that they can, and a tie goes by the list. Calling one is listed as another way only if it relieves someone who's out of hours. (search)
- **The recommendation is the least disruptive legal plan, and one is found whenever there is one.** The Rulebook tab gives the order in which plans are compared. Where several seats change hands, the extensions that it takes to get to the handovers aren't counted. "Go ahead" is recommended just when the crew can leave when expected. A plan that a longer delay would allow is never missed, if the flight can be held that long. (search, staffing, outlook)
- **The interview skips nothing that matters, and asks nothing twice under the same rulebook.** Once there's a verdict, no answer to an open or skipped question could allow a less disruptive plan. Such answers can move the latest departure only within the range that's given for it, and not at all once the interview is over. Correcting an answer, or finding out a "Don't know", can still change both. (interview)
- **A round answer, such as "12 h or more" or "45 h or less", never gives a longer day than the exact figure would,** or an extension that it wouldn't, however the rulebook is changed later. If the rulebook moves past it, it's asked for again wherever that matters. (duty, interview)
- **The rules are given the flight just as it's recorded:** the crew, the standbys and their notice, the base and the airports, the length of each leg and turnaround, and the rulebook. Nobody is left out or added. The flight is expected after its delay, or now, or at the crew's last report, whichever is latest. Recording an answer changes no other, and a newcomer starts with none. (sheet)
- **Marking a leg as flown counts it once for each member of the crew, and never for a standby.** Nobody on the crew gains or loses a minute of their limit for the whole day. The route, the scheduled departure, the delay and the standbys' airports change just as is said above, no report moves, and nothing else changes. A leg is refused only for the reasons that are given there. (flown)
- **Just after a leg is marked, the next is expected at least one time on the ground after the time now.** That the page marks it by the current minute, and says when the delay grew, is only tested. (flown)
- **Undoing a marked leg gives back the flight as if the leg had never been marked,** however long the clock has run since. That the page keeps the earlier flight for Undo, as one step, is only tested. (flown)
- **A correction changes only the parts of a report that it's given,** and nobody else's. A time that's left alone stays on its day, except where a count goes to none, or a report that's still to come is given a leg. Telling which fields were changed is only tested. (sheet)
- **A flight that's replaced goes under Earlier flights, unless it's taken to be untouched,** and none leaves that list unless it's full or the flight is brought back. Telling an untouched example or new flight from one with entries is only tested. So is that the list holds ten, and drops its oldest. (shelf)

### Where the proofs stop
- They run from the recorded flight to the latest departure, the plans, the warnings and the questions. Nothing is proved about how typing and clicks are recorded, or how a result is shown, copied or saved. REVIEWS.md lists the bugs that have been found there.
- They take the recorded times as true. While the clock is stopped, "Go ahead" stays however late it really is.
- "Legal" and "least disruptive" mean what `overrun`, `is_there` and `can_step_in` in day.stet, and `is_legal` and `is_no_worse` in plan.stet, say. A plan drops legs only from the end, never extends a standby, and never brings one in before their briefing.
- That two airports match whatever their case or outer spaces is only tested.
- They say nothing of a calculation that crashes. That none does is tested, on generated flights.

### Only tested
- That a skipped question couldn't even change which of two equally good plans is recommended. Interviews on 2,000 generated days are compared with asking everyone everything, with none, some or all of the answers being "Don't know".
- That nobody is questioned needlessly.
- Who hands over to whom, where several pairings are legal.
- That the page reads the device's clock and follows it, on 15 generated flights that are left in five ways for up to 400 days, and that neither this nor Undo disturbs what it shouldn't.
- That a kind of plan is listed as possible whenever it would save the day, and the slider's periods.
- That no skipped question could make a "No" or its reason false, once there's a verdict.
- That the warnings reach the board, the recommendation and the note, which is read back on 70 generated flights, and that the right people are named as being waited for.
- That the button marks the leg that it names, and gives the right reason when it can't.
- That people who'd share a name are told apart by a number.
- That a refused entry never passes unnoticed, in every field of both forms and in the delay's, and that scrolling changes nothing.
- That an edit saves only itself while another tab changes the flight, for nine kinds of edit.
- Which numbers need a unit, for all of up to five digits.
- Reading and writing times, the route's names, and adding, changing or removing a leg, or changing or removing a person.
- All that the page shows and does: the board, the copied note, the wording, the timeline, the slider, the forms, saving and Undo. It's read back under the original rulebook and under another, and through whole interviews on 30 generated flights, 10 of them with a handover on the way, and on 10 whose rulebook is changed partway.

The generated days fall at any hour and minute, on both sides of midnight, with all three roles and with every number in the rulebook varied. Half of them have no places, and the others keep coming back to a few airports, with or without a base. The search is also compared with trying every plan, on 4,000 of them.

### Checked as it runs
A saved flight is checked for numbers that are out of range as it's read. If it fails, the page says so and shows an example.

## Where the brief was silent
- A standby and a dropped leg are both worse than any extension.
- Legs are dropped from the end of the day. There can be up to 8 legs, and 12 hours of delay.
- The flight may be held until a standby's notice is up, or until they'd report in a longer band.
- Someone who's replaced before the first leg has no landing in the plan, so no time is given for the end of their duty.
- A standby is along the route if a leg leaves their airport, so one who's only at the last stop isn't.
- A day that's cut short at a blank stop ends away from the base, if there is one.
- A leg can be marked as flown before it could have landed.
- With no time on the ground, marking a leg still makes the delay grow to its landing.
- A double click marks one leg.
- On the timeline, a standby's last departure is that of the first leg that they fly.
- All times are on one clock, with no zones or changes for summer.
- "12 h or more" counts as 12 h, and "45 h or less" as 45 h, until someone gives a better answer. If the full rest is raised past it, that isn't known to be short, so it gets no warning. After "Don't know, so count it as 12 h", it's warned of as 12 h.

## The code
site/src/rules has the rules, with no state or views. desk.stet has the state, and views/ and app.stet draw it.

The page uses Stet's look, icons, tabs, menus, dialog, toasts, data table and undo. It leaves out the combobox, since roles are a short fixed list, and tooltips, since the timeline's figures are written beside it. The slider is the browser's own, and Stet has no part for a chart such as the timeline.
