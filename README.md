# Train Mileage and Inspections

A month's planning board for a high-speed fleet. You give each train a duty for each day. The page adds up the distance, follows where each train spends the night, and puts each of three nested inspections on the last depot night that's still in time. An inspection may hold its train for days. When a held train has a duty, or too many need the depot on one night, it suggests swapping duties or inspecting early, and shows the distance that each choice wastes.

It's a web page with no server, written in Stet. Stet's pages are experimental, and this one has been tried only in Chromium.

    stet run --watch    # serves it at http://127.0.0.1:8080, and needs Node 22.15 or later
    stet test           # runs the tests, some of them in Chromium
    stet prove          # proves the claims
    stet release        # writes the site to site/dist

## Using it

It opens on a made-up fleet with five problems to mend.

- **Type** duty codes into the grid with a space after each, or press the duties' buttons. A dash is a spare day. Blocks can be copied to and pasted from a spreadsheet.
- **Drag** the square at the selection's corner to repeat a pattern across the month. Drag down too, and each train runs it one day further on than the train above, which makes a rotation.
- **Read** a letter between two days as an inspection that night. A corner marks the day on which it would have fallen due, and a hatched duty would cross a limit. A band runs across the days on which an inspection holds the train, and a red “!” marks a duty on one of them.
- **Choose** a problem or a red depot bar, and preview or apply its suggestions. Select any day to see that train's counters, its due dates and when it's back from a stay, or to book an inspection by hand.
- **Swap** by selecting some days of one train and choosing another under "Swap with". The swap's card appears under Suggestions, to preview or apply. By keyboard, select with Shift and the arrows, go back to the control with Shift+Tab, and choose with Enter and the arrows.
- **Fleet, Duties and Limits** hold your own trains, duties and depot. The Plan menu carries the month on into the next, and saves or opens a file.

The browser keeps one plan, which its tabs share. The last 200 changes can be undone until the page is reloaded, or another tab changes the plan. A change is refused, with a notice, if its tab has missed another's work, or if its form shows a train or a duty that has changed since.

## Dragging and clicking

- **A drag changes only the trains and days that it's taken to.** Wherever the square is pressed, a drag that stays within 6 pixels of level changes no other train, and one within 6 pixels of upright changes no other day. Letting go over the middle of a day reaches that day. Selecting allows the same 6 pixels.
- **Scrolling.** When repeating or selecting, the board scrolls only in a direction in which the pointer is more than 6 pixels from where it was pressed. Dragging to an edge scrolls as far as the last train or day.
- **Repeating in several steps gives what one drag would.** After a drag of the square or "Repeat to month's end", the next one goes on with the same pattern, whatever its length or first day. That lasts until the selection or the plan changes in any other way, as at an Undo.
- **Apply saves the suggestion whose card was pressed, or nothing.** If the plan changes between pressing it and letting go, nothing is applied, and a notice says so. That happens if the press keeps a half-typed code, which stays kept.
- **A click never previews a card or chooses a problem other than the one that was pressed.** If another has taken its place, the click does nothing. A bar that's red only in a preview says so, and leaves the preview as it is.

## Days out of service

Each level has its days out of service, from 0 to 14, and a heavier level never has fewer than a lighter one. The example has 0 throughout, and so has a plan that was saved without them.

- **The stay.** An inspection of N days holds its train for the N days after its first night. It takes a road on N + 1 nights, wherever the roster has the train. It's counted once, and resets and wastes on its first night. Another may begin during a stay. The train still takes one road, and is held until both are over.
- **The counters.** A held day spent spare at the depot adds no day to the levels that the inspection resets. Heavier levels go on counting, and due dates follow the counters.
- **Due dates.** A due date takes a train that ends the month at the depot to stay spare there for the rest of its stay.
- **When it begins.** A booked inspection begins on its booked night. One that the page places begins on the last depot night that's in time, unless it would then hold the train on a day with a duty, and the train stands spare at the depot just before. Then it moves back just far enough to finish before that duty, or else to the night before the first of those spare days.
- **Moving back.** An inspection that moves back does the work of any lighter one that the page would have placed on those nights. A lighter one that's booked keeps its own night.
- **Beginning again.** A level isn't begun again if the train will leave its stay with that level at zero, even for a trip that's too long in any case.
- **Back in service.** "Back in service" on the Inspections screen is for that inspection alone, and is the day after its night if it takes no days. A selected day gives the first day on which the train isn't held at all.
- **Clashes.** Each duty on a held day is a problem, which names the heaviest level that holds the train. The duty's distance, day, night stop and cover still count as typed.
- **Advice.** A suggestion for a clash clears it, leaves that day with fewer, and leaves no earlier day, nor the month, with more. It may crowd the depot. One for an overfull night considers every train on a road that night, and makes no new clash. One that mends an overrun may make clashes. In ranking, and in "Apply the best for each", clashes come after overruns and before overfull nights.
- **Carrying on.** An unfinished stay goes on into the next month with its remaining days and nights, and isn't counted or wasted again. It outlasts editing the train, changing the limits and clearing the roster.

## What a card says of an inspection

A card for an overfull night or a clash tells what becomes of the inspections that had a part in it. Other inspections may move unmentioned.

- **Which one has moved** can be a guess, after a swap. The card takes the train's inspections of that level or heavier, once the swap is applied. It leaves out any on or before the night of the previous such inspection that the train had without the swap. It names the one that begins nearest the old night, or the earlier on a tie. If there's none, it says that the inspection isn't needed.
- **The level and the unused distance** are those that Inspections will list for the night that's named, for an early inspection too. If that level is heavier, the card says that the inspection "becomes part of" it.

## Swapping with a train that you choose

While days of a single train are selected, "Swap with" lists the other trains in the fleet's order. It's disabled if the selection covers several trains, or there's no other train.

- **The suggestion.** Choosing a train suggests that the two trade their duties on the selected days, spare days included. Bookings stay with their own trains. Its card is an ordinary swap's, and stands above the page's own suggestions, which stay as they are.
- **It needn't ease a problem.** It's shown when the plan has none, and even if it wastes more or crowds the depot. The trains needn't meet, so long as each can start its duties.
- **Applying it.** The card's figures are what the page shows once it's applied. Nothing is saved until Apply, which changes only those two trains' duties on the selected days. One Undo takes it back.
- **When there's no card,** the panel gives the first reason that it finds. The two have the same codes on those days, or the swap would break a rule that all advice keeps:
  - A duty that would change hands has a second train, or a duty would be put out of place, on the selected days or after them.
  - A train would be past a limit on a day when it's within it, run further past one, be left with too little to get home after the month's end, or be away for its booking.
  - The month would have more clashes, and no overrun would be mended.
- **The card or the reason takes the focus,** which brings it into view. It goes when the selection or the plan changes, or a problem is chosen.

## The rules that it keeps

The rules are in site/src/rules, which has no vars or views.

### Proved

These hold of what the page works out, for every plan. That it always reaches an answer, and draws it correctly, is only tested.

A trip runs from one night at the depot to the next. One that's unfinished at the month's end is taken to go on by the shortest way home. Finding that way is only tested, here and under Advice.

- **Inspections are nested.** One resets its own level's distance and days and those of the lighter levels, and leaves the heavier ones as they were. Each day then adds its duty's distance, and one day, to every level, except that a held day spent spare at the depot adds no day to the levels being done.
- **Every day past a limit is flagged, and no other is.** The flag names the heaviest level that's passed, and says truly whether that limit was passed already, runs out of days that morning, or is crossed partway through the duty, and how far in. A lighter limit may be crossed earlier in the duty.
- **A train is inspected before any trip that would cross a limit.** So it passes one only if the trip is too long even straight after that inspection, or if it hasn't yet been at the depot this month.
- **Inspections begin only at the depot.** One that's booked for a night there begins that night, alone or as part of a heavier one.
- **The page places an inspection only if that very level wouldn't last the coming trip.** For a train that's spare at the depot, that may be a trip a few days on, if a later start would still hold the train when it has to leave. This doesn't promise the fewest inspections, or the least waste.
- **Spare days are used first.** If one that the page placed holds the train on its next duty, the train wasn't spare at the depot on the day before it began.
- **Every duty on a held day is listed as a clash,** under the heaviest level that holds the train, also in a stay that began last month. No other day has a clash. site/src/rules/held.stet has the exact terms.
- **A train spends the night where its last duty ended,** and a duty is flagged as out of place exactly when it starts somewhere else. A duty is marked as uncovered or doubled exactly when it is.
- **A night's load on the depot** is the number of trains with an inspection under way, each counted once.
- **A suggestion's month is worked out just as a saved plan's is,** so all these rules hold of it too.
- **The list of problems is empty exactly when nothing is wrong within the month:** no train is past a limit, given a duty while it's held, out of place, given an unknown code or away for a booking, no night is overfull, and every duty has one train each day. Each overfull night is listed, and so is each flag for a limit that's crossed partway or runs out of days.
- **A due date within the month is exact,** and so is its cause. It's the first day that the train couldn't finish if it had no more inspections. A train's first due date is worked out from its readings and its stay on the eve of the month.
- **The month's waste** is the sum of what each inspection leaves of its own level's distance.
- **A swap trades two trains' duties on its days, and changes nothing else.** No duty gains or loses a train, and each that changes hands has exactly one, and starts where its new train stands. No other duty is put out of place. An early inspection changes only one train's bookings, on two nights.
- **The night that a card names for an inspection** is the one that "What a card says of an inspection" gives, after a swap, and there's none exactly when no night qualifies. For an early inspection, it's the night that's booked. Which inspections a card mentions, and the level and distances that it gives, are only tested.
- **The next month begins where this one ends.** Each train has its last place, its last evening's counters and what's left of its stay, and the depot, limits and duties are the same. It's refused only after the year 2999, or for a train with over 1,000,000,000 km or 1,000,000 days since its C.
- **Filling or repeating changes only the codes in its block,** and filling gives each the chosen code. Which block a selection or a drag picks is only tested, and so are remembering its pattern and pasting.
- **The roster follows a duty that's renamed or removed,** and no train changes in any other way.
- **Changing a train overwrites no readings but those that were shown,** and it keeps its duties, its bookings and its stay. Changing a duty overwrites no duty but the one that was shown, and only if that's still the same.

### Advice

Every suggestion is proved to be just the swap or early inspection that it names, so it keeps the cover, starts each train where it stands, and loses no booking, even by making two into one. It may move a booking to an earlier night.

The rest is **checked on every call**, and a suggestion that fails is dropped. It's proved that none escapes the check, and that those which pass keep these rules:

- No train is past a level's limit on a day when it was within it, or runs further past one over the month. None is taken away from a booking, or newly left with too little to get home after the month's end.
- The month has no more clashes than it had, unless an overrun is mended on at least one day.
- Unless it's a swap that you chose, the problem is eased:
  - **An overrun.** The train is within every limit on that day. It may still be past one on another.
  - **A clash.** It's gone, its day has fewer, and neither an earlier day nor the month in all has more.
  - **An overfull night.** It has fewer trains, though perhaps still too many, and there's no new clash. Neither an earlier night nor the month in all has more trains without a road. A later night may fill up, so the number of overfull nights can rise.

A swap that you choose is proved to be suggested exactly when it changes some code, hands on no duty that has a second train, puts none out of place, and keeps the first two of those rules. Its figures come from the forecast of the plan with just that swap made. Turning the selection into that swap, and the reason that's given when there's no card, are only tested.

"Apply" and "Apply the best for each" are proved to save only a plan that keeps the cover, the places, the bookings and the first two of those rules, however many suggestions went into it. site/src/rules/harm.stet has the exact terms. "Apply" saves just the swap or early inspection that it's given. That this is the one whose card was pressed is only tested. That the plan hasn't changed since the advice was worked out is checked as it's saved. This proof rests on Stet's experimental model of a page.

The page tries only some swaps and early inspections, as "Its limits" says. It's proved that something is suggested if any of those passes the check, and that the search behind "Apply the best for each" stops only when no overrun, clash or overfull night that's left has a suggestion. Which ones are tried, how they're ranked, and that the check passes the good ones, are only tested.

### Only tested

- **Against a plain model, on drawn plans:** that the best swap and early inspection are found and ranked, that "Apply the best for each" comes to an end, the shortest way home, that what a card says of an inspection is so once it's applied, that the reason against a chosen swap is a true one, and the order and the other lines of the list of problems. The model also goes over the forecast again, in case a claim is mistaken.
- **By examples, and some drawn cases:** which codes a repeated or pasted pattern writes, the rows of duties that the next month is given, a due date beyond the month, the planned distance, the number of inspections, when a train is back in service, a month's length, that an older file opens, and when a train, a duty or the days out of service are accepted.
- **In a browser:** all that the page draws, including the figures on a suggestion's card, and what its other controls do. That includes drawn drags and how far they reach and scroll, repeating in several steps, a plan that changes under a press, when a chosen swap's card goes, that nothing is saved until it's applied, giving the rules the saved plan, and saving, files, undo and keeping tabs from saving over each other.

## Where the brief was silent

- There's one depot, and any of its roads takes any level. Every duty runs every day.
- A limit may be reached but not passed. Days count while a train stands spare, too, unless it's held.
- A day that passes several limits is flagged once, for the heaviest, though a lighter one may be crossed earlier in the duty. A train that stays past the heaviest is listed on the first day only.
- An inspection's waste is what's left of its own level's distance, even if the days were what brought it due. A suggestion's figure is the change in the month's total, since moving one inspection moves those after it.
- Advice may move a booking that was made by hand to an earlier night, and "Apply the best for each" doesn't ask first.
- No inspection is planned beyond the month's last day. Dates beyond the month assume that the train keeps up its daily average.
- A suggestion that the page finds is one swap, which begins up to a week before its problem, or one inspection that's begun up to a week early. "Apply the best for each" takes them one at a time, so it may miss a better plan, or leave some problems.
- A suggestion may bring an overdue train home sooner, but never adds to its distance past the limit, so any other way home is the planner's to choose. One that mends an overrun may crowd the depot, which its card shows.
- A code that no duty has is kept and flagged, and the train counts as spare that day.

## Its limits

- **It doesn't forecast next month's roster.** A train that ends the month away is inspected in time for the shortest way home. It can still pass a limit next month, if it's given a longer way or if even a fresh inspection won't last. That's flagged only once the plan is carried on, and so are clashes and crowding in the next month's first days.
- **Waste counts only an inspection's own level, and only within the month.** So a C that comes three days after a B isn't charged for that B, and pushing an inspection into next month looks like a saving.
- **The search for swaps is bounded.** A swap begins up to a week before its problem, and lasts until one of the two trains' next three meetings or the month's end. On drawn plans, a full search found one for 8 of 155 overfull nights that were offered none.
- **Advice is worked out after every edit.** In a test build that takes about 0.3 s with 40 trains and 4 s with 130. It grows with the number of trains on a road that night, to about 25 s if nearly all 130 are.
- **One suggestion may not be enough to release a train for a long stay,** and advice never moves a stay that began last month.
- **Days that are selected afresh are the pattern, whole.** If they end partway through a shorter one, it isn't found: R1 N1 R1 repeats as R1 N1 R1 R1 N1 R1. Only a selection of the whole month is searched for a shorter pattern, which has to come at least twice.
- **The Limits screen keeps only what's saved.** Leaving it without pressing Save drops what was typed.

## Stet's parts

The page uses Stet's look, icons, data tables, undo, uploads, tabs, menus, dialogs, toasts, tooltips, combobox and shortcuts. These were left:

- **extra/data_table's `Grid`, for the roster.** It edits a record's named fields, where the days are a list, and it has no fill handle. The board has its own markup, on that package's `cells` and `clipboard_text`.
- **extra/sortable,** since a drag here repeats a pattern and reorders nothing.
- **extra/panes and extra/zoomable,** since the board needs the window's whole width, and scrolls when that's too little.
