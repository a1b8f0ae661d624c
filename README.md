# Train Mileage and Inspections

This is a month's planning board for a fleet of high-speed trains. A train has to be inspected after a set distance or number of days, whichever comes first, and the depot has room for only a few trains a night. You give each train its work for each day. The page adds up the distance and places the inspections. When too many fall on one night, it suggests swapping work or inspecting early, and shows what each choice wastes.

## The words that it uses

- A **duty** is one day's work for one train, from one place to another, and has a short code such as R1. A train with no duty is **spare**. The **roster** gives each train's duty for each day, and a duty is **covered** when it has exactly one train.
- The **depot** is where trains are inspected, at night. Each of its **roads** is a track that takes one train, and a night is **overfull** if more trains need a road than there are roads. A **trip** runs from one night at the depot to the next.
- Inspections have three **levels**, from the light A to the heavy C. For each level a train has **counters** of the distance and the days since it was last done. Its **readings** are its counters as the month begins.
- Each level has a **limit** in distance and in days. An **overrun** is a day that a train ends past a limit. **Waste** is the distance that an inspection leaves unused, by coming before its limit.
- The page places inspections by itself, and a **booking** is one that you ask for on a certain night.
- An inspection may take days. During that **stay** the train is **held**, and a duty on a held day is a **clash**.

## Starting it

It's a web page with no server, written in Stet. Stet's pages are experimental, and this one has been tried only in Chromium.

    stet run --watch    # serves it at http://127.0.0.1:8080, and needs Node 22.15 or later
    stet test           # runs the tests, some of them in Chromium
    stet prove          # proves the claims
    stet release        # writes the site to site/dist

## A first month

The page first opens on an example, which is a made-up fleet of ten trains in the current month. To get it back later, choose "Load the example…" from the Plan menu. These steps type its roster afresh and mend it, and they go the same way in any month.

1. Choose "Clear the roster" from the Plan menu.
2. Click HS01's first day, and type `R1 N1 M1 R2 M2` with a space after each code.
3. Drag across those five days to select them. Then drag the square at the selection's corner to HS05's last day. The pattern repeats, and each train runs it one day further on than the train above.
4. Do the same from HS06's first day to HS10's last, with `V1 M3 T1 M4 -`. The dash is a spare day. Every duty is now covered, and the list under the board has five problems.
5. The first problem is that HS02 would cross its A limit on the 2nd. Press Apply on the card "Swap HS02 and HS05", which wastes 1,110 km more. Three problems are left.
6. Click the red bar in the Depot row before the 4th. Three trains need the two roads that night. Press Preview on "Inspect HS08 1 night early", which wastes no more, to see it on the board. Then press Apply.
7. Press "Apply the best for each" to relieve the other nights. The page says "No problems".

On the board, a letter between two days is an inspection that night, and a corner marks the day on which it would have fallen due. A hatched duty would cross a limit. A band runs across held days, and a red “!” marks a clash. Select any day to see that train's counters, its due dates and when it's back from a stay, or to book an inspection.

The Fleet, Duties and Limits screens hold your own trains, duties and depot, and Inspections lists the month's inspections. The Plan menu carries the plan on into the next month, and saves or opens a file.

## What is proved, and what is only tested

**The arithmetic is proved, for every plan.** That covers the counters, the flags, that inspections come in time, the depot's load, the waste, and when the page says "No problems". It's also proved that advice does no harm, since each suggestion is checked on every call and none escapes the check. The rules below that are marked *(proved)* give the exact extent. The proofs about saving advice rest on Stet's experimental model of a page.

**Every other rule is only tested,** and so is that the page always reaches an answer.

- A slow, plain model is compared with the page on randomly drawn plans. It checks that the best advice is found and ranked, that "Apply the best for each" comes to an end, the shortest way home, what a card says of an inspection, the reason against a chosen swap, and the list of problems. It also goes over the proved arithmetic again, in case a claim is mistaken.
- Examples and some drawn cases check patterns, the next month's rows, due dates beyond the month, the planned distance, the number of inspections, when a train is back in service, a month's length, older files, and what the forms accept.
- Tests in a browser check all that the page draws, including a card's figures, and that it gives the rules the saved plan. They also cover typing, dragging, pressing, files, undo, several tabs, and the steps above.

## The rules

The code for the proved rules is in site/src/rules, which has no vars or views.

### Duties and counters

- There's one depot, and any of its roads takes any level. Every duty runs every day.
- A train spends the night where its last duty ended, and a duty is flagged as out of place exactly when it starts somewhere else. A duty is marked as uncovered or doubled exactly when it is. *(proved)*
- A code that no duty has is kept and flagged, and the train counts as spare that day.
- An inspection resets the counters of its own level and the lighter ones, and leaves the heavier ones as they were. Each day then adds its duty's distance, and one day, to every level, even if the train is spare. But a held day spent spare at the depot adds no day to the levels being done. *(proved)*
- A limit may be reached but not passed. Every day past a limit is flagged, and no other is. The flag names the heaviest level that's passed, though a lighter one may be crossed earlier in the duty. It says truly whether that limit was passed already, runs out of days that morning, or is crossed partway through the duty, and how far in. *(proved)*
- A due date within the month is the first day that the train couldn't finish if it had no more inspections, and its cause is exact too. The first one is worked out from the train's readings and its stay on the eve of the month. *(proved)*
- A due date beyond the month assumes that the train keeps up its daily average. One that ends the month at the depot is taken to stay spare there for the rest of its stay.
- The month's waste is the sum of what each inspection leaves of its own level's distance, even if the days were what brought it due. *(proved)*

### When an inspection begins

- Inspections begin only at the depot. One that's booked for a night there begins that night, alone or as part of a heavier one. *(proved)*
- A train is inspected before any trip that would cross a limit. So it passes one only if the trip is too long even straight after that inspection, or if it hasn't yet been at the depot this month. *(proved)*
- No inspection is planned beyond the month's last day. A trip that's unfinished then is taken to go on by the shortest way home. Finding that way is only tested, here and under Advice.
- The page places an inspection only if that very level wouldn't last the coming trip, so on the last depot night that's in time. For a train that's spare at the depot, that may be a trip a few days on, if a later start would still hold the train when it has to leave. This doesn't promise the fewest inspections, or the least waste. *(proved)*
- Spare days are used first. If an inspection that the page placed holds the train on its next duty, the train wasn't spare at the depot on the day before it began. *(proved)*
- To use them, it moves back just far enough to finish before that duty, or else to the night before the first of those spare days. It does the work of any lighter one that the page would have placed on those nights, but a lighter booking keeps its own night.
- A level isn't begun again if the train will leave its stay with that level at zero, even for a trip that's too long in any case.

### Stays and clashes

- Each level has from 0 to 14 days out of service, and a heavier level never has fewer than a lighter one. The example has 0 throughout, and so has a plan that was saved without them.
- An inspection of N days holds its train for the N days after its first night. It takes a road on N + 1 nights, wherever the roster has the train. It's counted once, and resets and wastes on its first night. If another begins during the stay, the train is held until both are over.
- A night's load on the depot is the number of trains with an inspection under way, each counted once. *(proved)*
- Every duty on a held day is listed as a clash, under the heaviest level that holds the train, also in a stay that began last month. No other day has a clash. site/src/rules/held.stet has the exact terms. *(proved)*
- A clashing duty's distance, day, night stop and cover still count as typed.
- "Back in service" on the Inspections screen is for that inspection alone, and is the day after its night if it takes no days. A selected day gives the first day on which the train isn't held at all.

### Problems

- The list of problems is empty exactly when nothing is wrong within the month. Then no train is past a limit, given a duty while it's held, out of place, given an unknown code or away for a booking, no night is overfull, and every duty is covered. Each overfull night is listed, and so is each flag for a limit that's crossed partway or runs out of days. *(proved)*
- A train that stays past the heaviest limit that it has passed is listed on the first day only.

### Advice

Choose a problem or a red depot bar to see its suggestions, each on a card. There's advice for overruns, clashes and overfull nights, and you can also ask for a swap of your own.

**What a suggestion is**

- A swap trades two trains' duties on its days, spare days included, and changes nothing else, so bookings stay with their own trains. An early inspection changes only one train's bookings, on two nights. *(proved)*
- A suggestion's month is worked out just as a saved plan's is, so the proved rules above hold of it too. *(proved)*
- A card's waste is the change in the month's total, since moving one inspection moves those after it. It also shows any change in the clashes and the overfull nights. Its figures are what the page shows once it's applied.

**No suggestion does harm.** These rules are checked on every call or follow from how a suggestion is made, and one that fails is dropped. site/src/rules/harm.stet has the exact terms.

- No duty gains or loses a train. Each that changes hands has exactly one, and starts where its new train stands, and no other duty is put out of place. *(proved)*
- No booking is lost, even by making two into one, though it may move to an earlier night. No train is taken away from a booking. *(proved)*
- No train is past a level's limit on a day when it was within it, or runs further past one over the month. None is newly left with too little to get home after the month's end. So advice may bring an overdue train home sooner, but any longer way is yours to choose. *(proved)*
- The month has no more clashes than it had, unless an overrun is mended on at least one day. *(proved)*

**The page's own suggestions ease their problem.** That too is checked on every call.

- For an overrun, the train is within every limit on that day. It may still be past one on another, and the suggestion may make clashes or crowd the depot. *(proved)*
- For a clash, that clash is gone, its day has fewer, and neither an earlier day nor the month in all has more. The suggestion may crowd the depot. *(proved)*
- For an overfull night, the night has fewer trains, though perhaps still too many, and there's no new clash. Neither an earlier night nor the month in all has more trains without a road. A later night may fill up, so the number of overfull nights can rise. *(proved)*
- The page tries single swaps that begin up to a week before the problem, and last until one of the two trains' next three meetings or the month's end. It also tries beginning one inspection up to a week early. For an overfull night, it considers every train that's on a road.
- Something is suggested if any of those passes the checks. *(proved, though that the checks pass the good ones is only tested)*
- In ranking, and in "Apply the best for each", overruns come first, then clashes, and then overfull nights.

**A swap that you choose.** Select some days of one train, and choose another under "Swap with". By keyboard, select with Shift and the arrows, go back to the control with Shift+Tab, and choose with Enter and the arrows.

- The control lists the other trains in the fleet's order. It's disabled if the selection covers several trains, or there's no other train.
- The swap is suggested exactly when it changes some code and does no harm. So it needn't ease a problem, it may waste more or crowd the depot, and the trains needn't meet. *(proved, though turning the selection into that swap is only tested)*
- Its card is an ordinary swap's, and is shown even if the plan has no problems. It stands above the page's own suggestions, which stay as they are. If there's no card, the panel gives the first reason that it finds.
- The card or the reason takes the focus, which brings it into view. It goes when the selection or the plan changes, or a problem is chosen.

**What a card says of an inspection.** A card for an overfull night or a clash tells what becomes of the inspections that had a part in it. Others may move unmentioned.

- After a swap, which one has moved can be a guess. The card takes the train's inspections of that level or heavier, once the swap is applied. It leaves out any on or before the night of the previous such inspection that the train had without the swap. It names the one that begins nearest the old night, or the earlier on a tie, and if there's none, the inspection isn't needed. For an early inspection, it names the night that's booked. *(proved, though which inspections a card mentions is only tested)*
- The level and the unused distance are those that Inspections will list for the night that's named. If that level is heavier, the card says that the inspection "becomes part of" it.

**Applying advice**

- Nothing is saved until Apply, and one Undo takes it back.
- Apply saves just the swap or early inspection that it's given. Both it and "Apply the best for each" save only a plan that keeps the cover, the places, the bookings and the rules above on limits and clashes, however many suggestions went into it. *(proved)*
- Apply is given the suggestion whose card was pressed. If the plan changes between pressing it and letting go, nothing is applied, and a notice says so. That happens if the press keeps a half-typed code, which stays kept. That the plan hasn't changed since the advice was worked out is checked as it's saved.
- A click never previews a card or chooses a problem other than the one that was pressed. If another has taken its place, the click does nothing. A bar that's red only in a preview says so, and leaves the preview as it is.
- "Apply the best for each" takes one suggestion at a time, so it may miss a better plan, or leave some problems. It doesn't ask before it moves a booking.
- Its search stops only when no overrun, clash or overfull night that's left has a suggestion. *(proved)*

### Editing the board

- Codes can be typed, or given with the duties' buttons. Blocks can be copied to and pasted from a spreadsheet.
- Filling or repeating changes only the codes in its block, and filling gives each the chosen code. *(proved)*
- A drag changes only the trains and days that it's taken to. Wherever the square is pressed, a drag that stays within 6 pixels of level changes no other train, and one within 6 pixels of upright changes no other day. Letting go over the middle of a day reaches that day. Selecting allows the same 6 pixels.
- During a drag, the board scrolls only in a direction in which the pointer is more than 6 pixels from where it was pressed. Dragging to an edge scrolls as far as the last train or day.
- Repeating in several steps gives what one drag would. After a drag of the square or "Repeat to month's end", the next one goes on with the same pattern, whatever its length or first day. That lasts until the selection or the plan changes in any other way, as at an Undo.

### Keeping the plan

- The browser keeps one plan, which its tabs share. The last 200 changes can be undone until the page is reloaded, or another tab changes the plan. A change is refused, with a notice, if its tab has missed another's work, or if its form shows a train or a duty that has changed since.
- The roster follows a duty that's renamed or removed, and no train changes in any other way. *(proved)*
- Changing a train overwrites no readings but those that were shown, and it keeps its duties, its bookings and its stay. Changing a duty overwrites no duty but the one that was shown, and only if that's still the same. *(proved)*
- The next month begins where this one ends. Each train has its last place, its last evening's counters and what's left of its stay, and the depot, limits and duties are the same. Carrying on is refused only after the year 2999, or for a train with over 1,000,000,000 km or 1,000,000 days since its C. *(proved)*
- A stay that's carried on isn't counted or wasted again. It outlasts changing the limits and clearing the roster.

## Its limits

**In planning**

- It doesn't forecast next month's roster. A train that ends the month away can still pass a limit next month, if it's given a longer way than the shortest, or if even a fresh inspection won't last. That's flagged only once the plan is carried on, and so are clashes and crowding in the next month's first days.
- Carrying on reuses the month's rows. A changed last day can leave a train spare all next month, and a train that's still held may be given duties.
- Waste counts only an inspection's own level, and only within the month. So a C that comes three days after a B isn't charged for that B, and pushing an inspection into next month looks like a saving.
- The search for swaps can miss one. On drawn plans, a full search found one for 8 of 155 overfull nights that were offered none.
- One suggestion may not be enough to release a train for a long stay, and advice never moves a stay that began last month.

**In speed**

- Advice is worked out after every edit. In a test build that takes about 0.3 s with 40 trains and 4 s with 130. It grows with the number of trains on a road that night, to about 25 s if nearly all 130 are.
- "Apply the best for each" took over three minutes with 130 trains.

**On the page**

- Days that are selected afresh are the pattern, whole. If they end partway through a shorter one, it isn't found, so R1 N1 R1 repeats as R1 N1 R1 R1 N1 R1. Only a selection of the whole month is searched for a shorter pattern, which has to come at least twice.
- "Clear the roster" erases bookings too.
- Leaving the Limits screen without pressing Save drops what was typed.
- Changing only a place's capitals has no effect.
- A finger that scrolls from a day ends a preview, and takes a chosen swap's card away.
- Ctrl+C copies nothing with Caps Lock on.
- Long train names are cut short on the board.
- A printed board loses the month's last days.

## Stet's parts

The page uses Stet's look, icons, data tables, undo, uploads, tabs, menus, dialogs, toasts, tooltips, combobox and shortcuts. It leaves these:

- The roster isn't extra/data_table's `Grid`, which edits a record's named fields, where the days are a list, and has no fill handle. The board has its own markup, on that package's `cells` and `clipboard_text`.
- extra/sortable doesn't fit, since a drag here repeats a pattern and reorders nothing.
- extra/panes and extra/zoomable don't fit, since the board needs the window's whole width, and scrolls when that's too little.
