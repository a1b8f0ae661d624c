# Reviews

## 9 January 2027, at 2e11397

Four bugs were seen, all in what's only tested. No proved rule failed.

### What was tried

The built site was driven in Chromium, by mouse, keyboard and touch, at 1,440 and 390 pixels wide. Dates are in March 2027 unless they say otherwise.

- About 1,570 suggestions were applied and undone, on 58 plans with and without stays. Each card's waste, clashes and overfull nights were what the page then showed, and the waste agreed with a separate count. Each sentence on where an inspection moves was compared with the board, which found bug 1.
- "Swap with" on a phone, with 60 trains, with Ctrl+Z, and while another tab removed a train.
- Typing quickly and past the month's end, dragging, copying blocks with spare days, and numbers with commas and points in English, Italian and German.
- Files that were cut short, had a byte-order mark, had too many days for their month, or were for a leap February.
- Carrying the example on for five months, and "Apply the best for each" with 10 to 130 trains.

### Bugs, worst first

**1. A swap's card can give the wrong night for an inspection, and the wrong unused distance.**

- **Input.** In the example, set A's limit to 6,000 km, and choose the overfull night before Thu 11. Read the card "Swap HS04 and HS02", and apply it.
- **Right answer.** The A that HS04 had that night comes a night sooner, before Wed 10. That's what the board shows once the swap is applied.
- **What it did.** The card says "HS04's A moves to the night before Mon 15, with 4,240 km unused in place of 1,700 km." That's a later A, with two others before it, on the nights before Wed 10 and Sat 13. So the planner is told that an inspection is put off by four nights, when it's brought forward by one.
- **A smaller case.** Take the example's limits, one road, and two duties from Milan to Milan: L1 of 2,000 km and S1 of 400 km. T1 runs L1 daily, with 6,000 km at every level. T2 runs S1 daily. T3 stands spare, with 9 days at every level. Other readings are 0. For the night before Tue 2, "Swap T1 and T2" says that T1's A moves to the night before Tue 16, with 4,000 km unused. Once it's applied, Inspections lists that A before Sat 6, with 0 km unused. T1 couldn't run until the 16th without it.
- **The level can be wrong too.** In the example as it opens, choose the night before Sat 27. "Swap HS07 and HS02" says that HS07's A moves to the night before Thu 25, with 140 km unused. Once it's applied, that night has a B, which wastes 3,400 km.

**2. Dragging the square straight across can overwrite the next train's month.**

- **Input.** In the example, select HS05 from Mon 1 to Fri 5. Press the square at its middle, or a few pixels below that, and drag it to Wed 31 without moving up or down at all.
- **Right answer.** Only HS05's row is repeated, which here changes nothing. README.md has other trains change only if you "drag down too".
- **What it did.** All of HS06's month was replaced and saved, so that it began R1 N1 M1 and not V1 M3 T1. The 5 problems became 37. Pressing the square one pixel above its middle gives the right answer. The change shows during the drag, and Undo takes it back until the page is reloaded.
- **A click that slips does the same.** Select HS03 on Wed 3, press 2 pixels below and to the right of the square's middle, move 1 pixel, and let go. M2 overwrites HS03's Thu 4, and HS04's Wed 3 and Thu 4.

**3. On a phone, scrolling to see a preview ends it, and takes the chosen swap's card away.**

- **Input.** At 390 by 750 pixels, with a touch screen, select HS01 from Mon 1 to Fri 5 in the example. Choose HS06 under "Swap with", and press Preview. Then scroll toward HS01's row, or along the month, with a finger that starts on one of the board's days.
- **Right answer.** The board scrolls, and the preview and the card stay. The ticket has the card go when the selection or the plan changes, or a problem is chosen, and the planner has only scrolled. The card is below the board, and most of the month is off the screen, so a preview can't be read without scrolling.
- **What it did.** The page scrolled, but the selection jumped to the day under the finger, the board went back to the saved plan, and the card was gone. The swap has to be selected and chosen again.

**4. Dragging a pattern across, and then down, can put the rotation's last days out of step.**

- **Input.** Clear the example's roster, and type R1 N1 M1 R2 M2 for HS01 from Mon 1. Select those days, and drag the square to Sun 14. Then drag it from there down to HS05.
- **Right answer.** Each train runs the pattern one day further on than the train above, as README.md says. So HS02 ends R2 M2, and each of the five duties has one train each day.
- **What it did.** HS02 ends R2 R1, HS03 ends R2 R1 N1, and so on, so duties are doubled, uncovered and out of place from Thu 11 to Sun 14. The same happens to a pattern typed from Wed 3, after "Repeat to month's end" and a drag down. Typed from Mon 1 and repeated to the month's end, it comes out right.

### For the owner to decide

README.md or a claim allows each of these, but they could hurt a planner. Each was seen.

- **"No problems" doesn't cover the way home.** With A at 8,000 km and 45 days, a train stands spare at Rome all month with 7,900 km, and its only way home is 1,000 km. Nothing is flagged. And the example, mended and carried on twice, says "No problems" for April, but May opens with HS04 crossing its A limit on Sat 1.
- **A flag can put the crossing too late in the duty.** A train at Rome, with 7,900 km since its A and 127,200 km since its C, runs 1,000 km. It's flagged only as crossing its C limit 800 km in, though it crosses its A limit after 100 km.
- **A chosen swap that adds a clash gets no card.** Start as in the ticket's case 4, select T1 on Sat 6, and choose T2. The panel gives a reason, and no figures. This is README.md's open question.
- **A suggestion for an overfull night can leave more overfull nights.** In the example with one road and A at 7,500 km, "Swap HS05 and HS10" is offered for the night before Tue 2, with "Overfull nights: 17 → 18".
- **"Apply the best for each" moves bookings that were made by hand, and doesn't say which.** With one road, and a B and a C booked for two trains the night before Fri 5, the C went to the night before Tue 2. The notice was "Made 1 change. Wastes no more this month."
- **"Apply the best for each" takes minutes on a large fleet, with no sign of how far it has got.** In the release build, 130 trains on 24 roads, with B out for 1 day and C for 3, took 196 s for 299 changes. Forty trains took 4 s. README.md gives only the time for one edit.
- **Limits drops what was typed** if you go to another screen without pressing Save, and doesn't warn.

## 9 January 2027, a second look, at 0f66c4e

Eight more bugs were seen, all in what's only tested. No proved rule failed. The code is as the first review found it, so that review's bugs stand too, and these are numbered on from them.

### What was tried

The release build was driven in Chromium, by mouse and keyboard, in windows from 1,024 to 1,920 pixels wide. Dates are in March 2027 unless they say otherwise.

- Forty drawn plans with stays of up to 14 days, bookings and a reserve train, in months of 28 to 31 days, each carried on once. Given the nights that the page chose, a separate count agreed with its flags, clashes, depot bars, totals and carried counters, and with the distances, waste and days back in service in 5,276 lines of CSV.
- Boards that scroll, with 30 to 130 trains or a narrow window, and rotations of 15 to 20 days.
- Pressing a button while a code is half typed, Caps Lock, pasting ragged and blank rows, and Undo behind a dialog or after removing a train.
- Long and odd names, codes that are numbers, sorting and filtering the tables, printing, and five time zones and languages.
- About 3,000 random clicks, drags and keys across two tabs, with no error.

### Bugs, worst first

**5. On a board that scrolls, a level drag near its edge runs away, and overwrites other trains.**

- **Input.** Take the example's ten trains three times over, as HS01 to HS30, in a window of 1,366 by 768 pixels. HS13 is then the last row that's wholly in view, just above the depot's. Click its Mon 1, and Shift-click its Fri 5. Press the square 4 pixels above its middle, which avoids bug 2, and drag it to Wed 31 in 30 small moves, never up or down.
- **Right answer.** Only HS13's row is repeated, which here changes nothing.
- **What it did.** The board scrolled down under the pointer, and the drag ran on to the last train. The months of HS16 to HS20 and HS26 to HS30 were replaced and saved. The rows between had that rotation already. Undo takes it back until the page is reloaded. It didn't happen when the row ended 13 pixels or more above the depot's.
- **Selecting does the same.** With 40 trains at 1,440 by 900, a level drag over five days of the lowest row, which was partly hidden, selected 15 trains. In the example at 1,024 by 700, a click on HS04's Fri 26 that trembled by one pixel selected Fri 26 to Mon 29, and "Spare" then cleared all four.

**6. Apply can save a swap that the planner was never shown.**

- **Input.** In the example, choose the overfull night before Sun 14. Click HS01's Wed 31, and type R2 with no space or Enter after it. Click Apply on the first card, "Swap HS01 and HS07", from Sun 14 to Tue 23.
- **Right answer.** The code is kept, and either that swap is made or none is.
- **What it did.** It swapped HS03 and HS05 from Fri 12 to Wed 17, and saved that, with no notice. HS07 was unchanged. The card was replaced while the mouse button was down, for 80 ms.

**7. With Caps Lock on, Ctrl+C copies nothing, so Ctrl+V pastes older duties.**

- **Input.** In the example, copy HS06 from Mon 1 to Fri 5. Turn Caps Lock on, as someone who types these codes well might. Select HS01 from Mon 1 to Fri 5, press Ctrl+C, select its Sat 6, and press Ctrl+V. Caps Lock was emulated, by sending the keys as capitals without Shift.
- **Right answer.** R1 N1 M1 R2 M2 is pasted. Ctrl+V and Ctrl+Z both work in capitals.
- **What it did.** It said nothing at the copy, and then pasted and saved HS06's V1 M3 T1 M4 and a spare day.

**8. A rotation of 16 days or more comes out wrong, even when it's typed from Mon 1.** This is a second way to bug 4's result, in the case that the first review found to be right.

- **Input.** Take 16 spare trains at Milan, and duties D1 to D16, each from Milan to Milan. Type D1 to D16 for the first train from Mon 1, select them, and press "Repeat to month's end". Then drag the square down to the last train.
- **Right answer.** Each train runs the pattern one day further on than the train above, so every duty has one train each day. With 15 trains and 15 duties, it does.
- **What it did.** The second train ends D15 D1, where it should end D15 D16. Every day from Wed 17 has duties doubled and uncovered, which makes 15 problems. With 20 trains, they begin on Sat 13.

**9. The printed board loses the month's last days.**

- **Input.** Print the example's Roster on A4, with the usual margins.
- **Right answer.** The whole month is printed, since paper can't be scrolled. The page has styles of its own for printing, and the Inspections screen runs on over four sheets.
- **What it did.** Upright, the last whole day is Sun 28. Sideways, it's Tue 30. The later days and each train's total are on no sheet, and a scroll bar is printed under the board.

**10. Trains with ordinary names can't be told apart on the board.**

- **Input.** Name the example's first five trains "ETR 1000-01" to "ETR 1000-05", and the rest "Frecciarossa 6" to "Frecciarossa 10".
- **Right answer.** Each row says which train it is, as the problems and the cards do.
- **What it did.** At 1,440 pixels wide, five rows read "ETR 1000…" and five read "Frecciaro…". The column is no wider at 1,920, and has no tooltip. A row's name shows only once one of its days is selected, in the panel under the board.

**11. A red bar in a preview brings up another problem's suggestions.**

- **Input.** In the example, choose the night before Sun 14, and preview "Swap HS01 and HS07". Click the red bar that appears for the night before Tue 16, which is labelled "Relieve the night before Tue 16".
- **Right answer.** It gives advice for that night, or else leaves the preview and the chosen problem alone.
- **What it did.** The selection went to Tue 16, but the panel went to HS02's overrun on Tue 2, and offered "Swap HS02 and HS05".

**12. Correcting a place's capitals says that it's saved, and isn't.**

- **Input.** Start an empty plan with the depot at "milan". Under Limits, change it to "Milan", and save.
- **Right answer.** The depot is Milan, or the page says why not.
- **What it did.** It said "Saved the limits.", and the heading still read "milan depot".

### For the owner to decide

README.md allows each of these, or is silent, but they could hurt a planner. Each was seen.

- **One changed day at the month's end spoils all of the next month.** In the example, make HS01 spare on Wed 31, and carry on. HS10, which had no part in it, is left spare for all of April, and every day has a duty uncovered. The list shows that, but not why, and the dialog had said that each train "takes a row of duties".
- **Carrying on gives duties to a train that's still held.** With 7 days for a C, T1 has one booked the night before Tue 30, and T2 takes over its L1, so March has no problems. April gives L1 back to T1, with five clashes, and leaves T2 spare. April's Inspections screen doesn't list that C. A reserve that had stood spare all month was also given another train's row, in 8 of the 40 drawn plans.
- **Waste counts against saving a heavy inspection.** In the example, HS01 has a B the night before Thu 11, and a C three nights later. Booking the C for the B's night does away with the B, yet "Wasted" rises from 48,050 to 54,710 km.
- **"Clear the roster" also erases every booking, without asking.** README.md doesn't say that bookings go. Chosen from the Fleet screen, it gives no notice, and after a reload it can't be undone.
- **A new fleet of 130 trains freezes the page at an edit.** With all readings at 0 and like duties, 129 trains fall due on one night. In the release build, the page took 10 s to open, and 13 s to clear one day. With 40 such trains, that took 0.5 s.
