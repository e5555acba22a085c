# Reviews

## 2027-01-09, at 61f5145
Three bugs were found, all in the page and none in the proved rules. Everything below was seen in Chromium, under the original rulebook unless it says otherwise.

"The shuttle" is the flight of TICKET.md's cases, with Ana, Ben and the standby Cal. "Vouched for" means "12 h or more" of rest, "45 h or less" of duty and two extensions.

### What was tried
- 600 generated flights, each before and after marking a leg, against a separate program that tries every plan. They had varied rulebooks, times around midnight, blank airports, "Don't know" and skipped questions. The times, the latest departure, the plan's legality, its legs, number of standbys and departure, and the warnings all agreed. The interview's choice of questions wasn't compared.
- Double clicks on answers and on Remove, and holding Enter on the button that marks a leg. Each acts once.
- Full storage and a save that's cut short. The page reports both.
- Markup, emoji, right-to-left text and a shared name, at 360 px. Nothing was misread or overflowed.
- 60 people on 8 legs, with the longest hold at 90 min and at a week. Opening it and marking three legs took about 12 s in all.
- Entries that can't be read, corrections, two tabs, and Undo across Earlier flights and the clock. These gave the bugs.

### Bugs, worst first
**1. A mistyped entry is dropped without a word, and a crew that's out of hours gets "Yes".**
- Input: choose New flight, and enter 13:40 as the time now and 14:10 as scheduled. Type `3.30` as the length of leg 1 (times are accepted in that form), and go straight from that field to "On to the interview". Both pilots reported at 05:00 with 2 legs flown, and are vouched for.
- Right answer: the controller is told that the length wasn't accepted. A leg of 3 h 30 min gives a latest departure of 13:45 and "No", as typing `3:30` does.
- What it did: it opened the interview with no complaint on the page, and kept the starting length of 1 h. It gave 16:15, "Yes" and "There's 2 h 5 min to spare", and the note says "Go ahead" with no warning. That crew would end 25 min over their limit. Back on the form, the field reads "1 h", with no complaint.
- The same happens with `3 hours 30`, and in the rulebook: type `11.5` as the limit for the day, click the Interview tab, and it silently stays 13 h.

**2. Correcting a report time takes back a leg that another tab has marked.**
- Input: open the shuttle in two tabs. In the first, click Ana's report time, and leave the dialog open. In the second, mark OPO → MAD as flown. In the first, change only the time, to 05:55, and press Enter.
- Right answer: Ana has flown 3 legs, and the latest departure is 12:20, or else the page says that the flight has changed. A marked leg has to count once for each of the crew, and all tabs show the same flight.
- What it did: the dialog saved its old count. Ana is back at 2 legs while the leg stays gone from the route, and the latest departure is 12:50. That's the 30 minutes too many that the ticket set out to prevent.

**3. Undo starts a stopped clock, and turns it back.** This is minor, since it was seen only with two copies of one example.
- Input: on "Fog at Porto", start the clock and wait 10 minutes. Open the same example again, and start its clock. Choose New flight. From Earlier flights, bring back the older copy, and stop its clock, at 13:50. Press Undo three times, which returns to that copy.
- Right answer: it's stopped at 13:50. README.md says that Undo "takes back no minute that has passed, and never starts or stops a clock".
- What it did: it shows 13:40, and "The clock is running."

### For the owner to decide
These follow the tickets or README.md, but could hurt a user. The first two err on the unsafe side.
1. **Should marking a leg allow for its having left late?** The delay stays as it is, so the next leg can be expected with no time on the ground. Take two legs of 1 h, scheduled at 14:10, with the clock running. The captain reported at 05:00 with 1 leg flown, and the flight waits for the first officer until 15:00. Both are vouched for. The page says to drop the second leg. Mark the first as it lands at 16:00, and it says "Yes", departing at 16:00. After 40 min on the ground it would leave at 16:40, past the latest departure of 16:15.
2. **Should the page record that a standby was called?** On the shuttle with no notice, it says that Cal reports at 13:40 and flies leg 1. Once that leg is marked, Cal's duty is counted from 17:00, with no legs flown. A controller who followed the plan has to enter Cal again as crew, and nothing says so.
3. **Should a report that's still ahead keep its day once a leg is marked?** On the shuttle, have Ben report at 14:00, mark the first leg, and type 13:45 as the time now. The latest departure goes from 12:25 to "20:25 yesterday", and the crew is stood down.
4. **Should standing the crew down away from the base be warned of?** With three of the shuttle's legs marked, the crew is stood down in LIS with no warning, though the base is OPO.
5. **Should the other ways carry warnings?** On the shuttle, have Ana report at 07:30, give Cal 0 h of rest, and make a standby the last resort. Calling Cal is listed as "Possible", with nothing about that rest.
6. **Should a flight that's over 12 hours late be read as tomorrow's?** At 14:05, one that's scheduled at 02:00 and delayed by 12 h is expected at "14:00 tomorrow", and a crew that reported at 13:00 is told to stand down.

## 2027-01-09, a second review, at 80671eb
This looked where the review above didn't. It found one bug that gives a wrong "Go ahead" and two minor ones, none of them in the proved rules. The words and the rulebook are as above. Everything was seen in Chromium, and the phone was its emulation of touch, not a real one.

### What was tried
- Whole interviews on 450 generated flights, with 1,451 questions, against a separate program that knows every answer and tries every plan. The latest departure, who sets it, and the plan's kind and departure agreed. So did the other ways, both ends of each of the slider's periods, and the crew's last departures and limits. Each recommendation read the same as with every question answered, including 23 with several handovers. Whether a question was needless wasn't checked.
- 1,200 random actions by keyboard, with extreme numbers, in 20 runs. Nothing crashed, a new tab showed the same board, and Undo gave back each of the 461 changes exactly. No time passed in these.
- A frozen tab, and one that's returned to with Back, after another tab marked a leg. Both caught up.
- About 30 odd ways to type a length, a time or a count, and typing as a minute passes.
- Double clicks and double taps on an answer whose dialog opens under the pointer. Nothing was answered by them.
- Scrolling by touch, clicking straight from a field, printing, and the end of summer time. These gave the bugs and the first question.

### Bugs, worst first
**1. On a phone, scrolling can change the delay, and a crew that's out of hours gets "Go ahead".**
- Input: at 13:40, a flight with one leg of 1 h was scheduled at 14:10 and is 4 h late. Both pilots reported at 06:00 with 2 legs flown, and are vouched for. On a touch screen of 390 by 800 px, swipe straight up to reach the recommendation, starting 100 px from the left and 700 px from the top. That's on the slider's track, which crosses the bottom of the first screen.
- Right answer: the page scrolls, and the delay stays as it was entered. The flight is expected at 18:10, which is 55 min past the latest departure, so the crew is stood down.
- What it did: the page scrolled, and the delay became 2 h 42 min as its figure went off the screen. The recommendation and the copied note said "Go ahead", departing at 16:52. Undo takes it back if it's noticed, but it's saved, so after a reload the 4 h is gone. Swipes from three other points on the track each set another delay.

**2. A click that leaves the delay's field can be lost.** This is minor, since the delay is kept.
- Input: on the shuttle, have Ben report at 14:30. With the page at its top, type `5:00` as the delay, and go straight to click the tab "Flight and crew".
- Right answer: the tab opens.
- What it did: it stayed on Interview. The line "It waits for Ben…" went as the mouse was pressed, and the tabs moved 28 px up. This was seen at 1280 and 1920 px wide.

**3. Much of the board can't be read when it's printed with backgrounds.** This is minor.
- Input: print the shuttle with background graphics on, which the timeline's bars need.
- Right answer: the board can be read, as it can with them off.
- What it did: the route, the time now, the scheduled and expected times, and the name after "Set by" are nearly white on nearly white.

### For the owner to decide
These follow the tickets or README.md, or could fairly have been wanted, but could hurt a user. The first five err on the unsafe side.
1. **Should the page notice the end of summer time?** In Lisbon on 31 October 2027, begin a new flight at 01:50, just before the clocks go back. Both pilots reported at 15:15 with 1 leg flown, "12 h or more" and "45 h or less", so the latest departure is 02:00. After 40 minutes the page says 02:30, and the device 01:30. "Take the time now from this device" then gives "Yes", with 10 min to spare, to a crew that's 30 min too late.
2. **Should a bare number be taken as minutes of notice?** It's taken as hours of rest. On the shuttle, type `3` as Cal's notice, and go straight to "On to the interview". It says to call Cal by 16:57, where 3 h needs a call by 14:00, and "3 min" is nowhere on that screen.
3. **Should a leg be marked while a standby has no place at all?** Give the shuttle's people the route blank → MAD → LIS → FAO, with no base. The last leg is dropped. Mark the first, and Cal, who never left, is called "to replace Ana in MAD", which saves the whole day.
4. **Should the note say when it was worked out, or that the clock is stopped?** With Ana alone on OPO → MAD, and the clock left stopped for 5 hours, it says "Go ahead" though the latest departure of 17:15 has passed. The board says that the clock is stopped, but whoever gets the note isn't told.
5. **Should a crew with no first officer be warned of?** That same flight gets "Yes" with no warning, though a crew with no captain gets one.
6. **Should trying the examples push a real flight out of Earlier flights?** From the shuttle, open "Fog at Porto" and answer one question, eleven times over. The list is then ten copies of that example, and the shuttle has gone from it without a word.
