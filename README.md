# Can This Crew Still Fly

A duty hours interview for a delayed airline crew. It gives each person's last permitted departure, and the least disruptive way to finish the day: go ahead, extend duty, call a named standby or drop a leg. The rulebook is invented, so don't plan a real flight by it.

It's a web page with no server, written in Stet, whose pages are experimental. It has been tried only in Chromium.

    stet run --watch    # serves it at http://127.0.0.1:8080, and needs Node 22.15 or later
    stet prove          # proves the claims
    stet test           # runs the tests

## Using it
The page opens on an example. For a flight of your own, choose **New flight**, enter its legs and people, and go on to the interview.

- **The interview** asks everyone when they reported and how many legs they've flown. It asks about rest, the last 7 days and extensions only where the answer could change the latest departure or the recommendation. Until it has an answer, it assumes the worst.
- **The slider** sets the delay, and its colors show what every other delay would call for.
- **Any answer** can be changed in the table at the bottom, which also shows the working.
- **The rulebook's numbers** can all be edited, apart from the periods of 7 and 28 days.

Everything is saved in the browser, and **Undo** takes back any change since the page was opened, unless another tab has made one since.

## The rules that it keeps
These are proved, for every day and every rulebook, in site/src/rules.

- **The latest departure is exact to the minute, and is set by the most restricted person.** Up to that minute the whole crew can fly every leg within their limits, and from the next someone can't.
- **An extension is never offered to someone who has used up their allowance,** or whose allowance isn't known. It's also just as long as is needed, is within the rulebook's longest, and goes only to someone known to have had a full rest.
- **Unknown rest never counts as rest taken.** It counts as none, so whatever the truth is, nobody was given too long a day.
- **Every plan that's offered is legal.** Each seat is filled by someone who's within their limit or their extension. A standby has the right role, is ready in time and fills only one seat, and the flight isn't held too long.
- **"Go ahead" is recommended whenever the crew can leave when expected, and only then.**
- **When the interview ends, no question that it skipped could move the latest departure.**
- **Nobody on the crew is left out,** and their answers reach these rules as they were recorded.

These are only tested.

- That the recommendation is the least disruptive plan, and that one is found whenever there is one. It's compared with a search of every plan on 2,000 generated days.
- That no skipped question could change the recommendation, and that nobody is questioned needlessly.
- Reading and writing times, and working out the route, the expected departure and when a standby would report.
- All that the page shows and does: the board, the wording, the timeline, the slider, the forms, saving and Undo.

## Where the brief was silent
- **How much should missing rest cost?** Short or unknown rest takes at most 2 hours off a limit and rules out an extension, but by itself it grounds nobody. That's what lets the interview skip people who have hours in hand. To be stricter, raise that cut in the rulebook, and more people will be asked.
- **Which is worse, a standby or a dropped leg?** A dropped leg, unless the rulebook says otherwise. Both are worse than any extension.
- Legs are dropped from the end of the day, and a standby joins at its start. There can be up to 8 legs, and 12 hours of delay.
- Standbys are called for their own role only, in the order of the list if several could make the same departure. One reports when their notice is up, or just in time for the expected departure if that's later.
- All times are on one clock, with no zones or changes for summer. A report is taken to be in the 24 hours up to the time now, and the scheduled departure within 12 hours of it. The time now doesn't move by itself.
- "12 h or more" is recorded as 12 h, and "45 h or less" as 45 h, so a later change to the rulebook errs on the safe side.

## The code
site/src/rules has the rules, with no state or views. desk.stet has the state, and views/ and app.stet draw it.

The page uses Stet's look, icons, tabs, menus, dialog, toasts, data table and undo. It leaves out the combobox, since roles are a short fixed list, and tooltips, since the timeline's figures are written beside it. The slider is the browser's own, and Stet has no part for a chart such as the timeline.
