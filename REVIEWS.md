# Reviews

## 9 January 2027, at 2e11397

Four bugs were seen, all in what's only tested. No proved rule failed.

### What was tried

The built site was driven in Chromium, by mouse, keyboard and touch, at 1,440 and 390 pixels wide. Dates are in March 2027 unless they say otherwise.

- About 1,570 suggestions were applied and undone, on 58 plans with and without stays. Each card's waste, clashes and overfull nights were what the page then showed, and the waste agreed with a separate count. Each sentence on where an inspection moves was compared with the board, which found bug 1.
- "Swap with" on a phone, with 60 trains, with Ctrl+Z, and while another tab removed a train.
- Typing quickly and past the month's end, dragging, copying blocks with spare days, and numbers with commas and points in English, Italian and German.
- Files that were cut short, had a byte-order mark, had too many days for their month, or were for a leap February.
- Carrying the example on for five months, and "Apply the best for each" with 10 to 130 trains.

### Bugs, worst first

**1. A swap's card can give the wrong night for an inspection, and the wrong unused distance.**

- **Input.** In the example, set A's limit to 6,000 km, and choose the overfull night before Thu 11. Read the card "Swap HS04 and HS02", and apply it.
- **Right answer.** The A that HS04 had that night comes a night sooner, before Wed 10. That's what the board shows once the swap is applied.
- **What it did.** The card says "HS04's A moves to the night before Mon 15, with 4,240 km unused in place of 1,700 km." That's a later A, with two others before it, on the nights before Wed 10 and Sat 13. So the planner is told that an inspection is put off by four nights, when it's brought forward by one.
- **A smaller case.** Take the example's limits, one road, and two duties from Milan to Milan: L1 of 2,000 km and S1 of 400 km. T1 runs L1 daily, with 6,000 km at every level. T2 runs S1 daily. T3 stands spare, with 9 days at every level. Other readings are 0. For the night before Tue 2, "Swap T1 and T2" says that T1's A moves to the night before Tue 16, with 4,000 km unused. Once it's applied, Inspections lists that A before Sat 6, with 0 km unused. T1 couldn't run until the 16th without it.
- **The level can be wrong too.** In the example as it opens, choose the night before Sat 27. "Swap HS07 and HS02" says that HS07's A moves to the night before Thu 25, with 140 km unused. Once it's applied, that night has a B, which wastes 3,400 km.

**2. Dragging the square straight across can overwrite the next train's month.**

- **Input.** In the example, select HS05 from Mon 1 to Fri 5. Press the square at its middle, or a few pixels below that, and drag it to Wed 31 without moving up or down at all.
- **Right answer.** Only HS05's row is repeated, which here changes nothing. README.md has other trains change only if you "drag down too".
- **What it did.** All of HS06's month was replaced and saved, so that it began R1 N1 M1 and not V1 M3 T1. The 5 problems became 37. Pressing the square one pixel above its middle gives the right answer. The change shows during the drag, and Undo takes it back until the page is reloaded.
- **A click that slips does the same.** Select HS03 on Wed 3, press 2 pixels below and to the right of the square's middle, move 1 pixel, and let go. M2 overwrites HS03's Thu 4, and HS04's Wed 3 and Thu 4.

**3. On a phone, scrolling to see a preview ends it, and takes the chosen swap's card away.**

- **Input.** At 390 by 750 pixels, with a touch screen, select HS01 from Mon 1 to Fri 5 in the example. Choose HS06 under "Swap with", and press Preview. Then scroll toward HS01's row, or along the month, with a finger that starts on one of the board's days.
- **Right answer.** The board scrolls, and the preview and the card stay. The ticket has the card go when the selection or the plan changes, or a problem is chosen, and the planner has only scrolled. The card is below the board, and most of the month is off the screen, so a preview can't be read without scrolling.
- **What it did.** The page scrolled, but the selection jumped to the day under the finger, the board went back to the saved plan, and the card was gone. The swap has to be selected and chosen again.

**4. Dragging a pattern across, and then down, can put the rotation's last days out of step.**

- **Input.** Clear the example's roster, and type R1 N1 M1 R2 M2 for HS01 from Mon 1. Select those days, and drag the square to Sun 14. Then drag it from there down to HS05.
- **Right answer.** Each train runs the pattern one day further on than the train above, as README.md says. So HS02 ends R2 M2, and each of the five duties has one train each day.
- **What it did.** HS02 ends R2 R1, HS03 ends R2 R1 N1, and so on, so duties are doubled, uncovered and out of place from Thu 11 to Sun 14. The same happens to a pattern typed from Wed 3, after "Repeat to month's end" and a drag down. Typed from Mon 1 and repeated to the month's end, it comes out right.

### For the owner to decide

README.md or a claim allows each of these, but they could hurt a planner. Each was seen.

- **"No problems" doesn't cover the way home.** With A at 8,000 km and 45 days, a train stands spare at Rome all month with 7,900 km, and its only way home is 1,000 km. Nothing is flagged. And the example, mended and carried on twice, says "No problems" for April, but May opens with HS04 crossing its A limit on Sat 1.
- **A flag can put the crossing too late in the duty.** A train at Rome, with 7,900 km since its A and 127,200 km since its C, runs 1,000 km. It's flagged only as crossing its C limit 800 km in, though it crosses its A limit after 100 km.
- **A chosen swap that adds a clash gets no card.** Start as in the ticket's case 4, select T1 on Sat 6, and choose T2. The panel gives a reason, and no figures. This is README.md's open question.
- **A suggestion for an overfull night can leave more overfull nights.** In the example with one road and A at 7,500 km, "Swap HS05 and HS10" is offered for the night before Tue 2, with "Overfull nights: 17 → 18".
- **"Apply the best for each" moves bookings that were made by hand, and doesn't say which.** With one road, and a B and a C booked for two trains the night before Fri 5, the C went to the night before Tue 2. The notice was "Made 1 change. Wastes no more this month."
- **"Apply the best for each" takes minutes on a large fleet, with no sign of how far it has got.** In the release build, 130 trains on 24 roads, with B out for 1 day and C for 3, took 196 s for 299 changes. Forty trains took 4 s. README.md gives only the time for one edit.
- **Limits drops what was typed** if you go to another screen without pressing Save, and doesn't warn.
