# Train Mileage and Inspections

A month's planning board for a high-speed fleet. You give each train a duty for each day. The page adds up the distance, follows where each train spends the night, and puts each of three nested inspections on the last depot night that's still in time. When too many fall on one night, it suggests swapping duties or inspecting early, and shows the distance that each choice wastes.

It's a web page with no server, written in Stet. Stet's pages are experimental, and this one has been tried only in Chromium.

    stet run --watch    # serves it at http://127.0.0.1:8080, and needs Node 22.15 or later
    stet test           # runs the tests, some of them in Chromium
    stet prove          # proves the claims
    stet release        # writes the site to site/dist

## Using it

It opens on a made-up fleet with five problems to mend.

- **Type** duty codes into the grid with a space after each, or press the duties' buttons. A dash is a spare day. Blocks can be copied to and pasted from a spreadsheet.
- **Drag** the square at the selection's corner to repeat a pattern across the month. Drag down too, and each train runs it one day further on than the train above, which makes a rotation.
- **Read** a letter between two days as an inspection that night. A corner marks the day on which it would have fallen due, and a hatched duty would cross a limit.
- **Choose** a problem or a red depot bar, and preview or apply its suggestions. Select any day to see that train's counters and due dates, or to book an inspection by hand.
- **Fleet, Duties and Limits** hold your own trains, duties and depot. The Plan menu carries the month on into the next, and saves or opens a file.

The browser keeps one plan, which its tabs share. Every change can be undone until the page is reloaded, or another tab changes the plan.

## The rules that it keeps

The rules are in site/src/rules, which has no vars or views. These are **proved** for every plan, for calls that return:

- **Inspections are nested.** One resets its own level's distance and days and those of the lighter levels, and leaves the heavier ones as they were. Each day then adds its duty's distance, and one day, to every level.
- **Every day past a limit is flagged, and no other is,** whether by distance or by days. If a duty is said to cross a limit partway through, the distance into it is exact.
- **No train leaves the depot on a duty that crosses a limit without having had that inspection,** and none is inspected anywhere else. Given a train's depot nights, the same holds for a trip of any length.
- **A train spends the night where its last duty ended,** and a duty is flagged as out of place exactly when it starts somewhere else. A duty is listed as uncovered or doubled exactly when it is.
- **A swap keeps every duty's cover.** No duty gains or loses a train on any day, and each that changes hands has exactly one. So a roster that covered every duty once still does.
- **A swap starts each train where it stands.** That holds for every duty that changes hands, and no duty on any other day is put out of place. A swap that meets those conditions, between trains that meet at both its ends, is never refused.

These are **checked on every call**, and tested but not proved. A suggestion is dropped unless it eases its problem, puts no train past a level's limit on a day when it was within it, and takes none away from a booking. One for an overfull night also has to leave every earlier night, and the month in all, no more crowded.

These are **only tested**: looking up a code's duty and counting a duty's trains, which the claims take as their definitions; that an inspection isn't placed sooner than it has to be; the depot's load, the due dates and the wasted distance; finding and ranking the suggestions; gathering the flags into the list of problems; repeating patterns; carrying a month on; and all that the page draws and does, including that its buttons swap duties only by the proved function.

## Where the brief was silent

- There's one depot. Each inspection takes one night on one of its roads, whatever its level. Every duty runs every day.
- A limit may be reached but not passed. Days count while a train stands spare, too.
- An inspection's waste is what's left of its own level's distance, even if the days were what brought it due. A suggestion's figure is the change in the month's total, since moving one inspection moves those after it.
- Nothing is planned beyond the month's last day, so a train may end it away from the depot and near a limit. That's flagged once the plan is carried on. Dates beyond the month assume that the train keeps up its daily average.
- A suggestion is one swap or one early inspection, which begins up to a week before its problem. "Apply the best for each" takes them one at a time, so it may miss a better plan, or leave some problems.
- A code that no duty has is kept and flagged, and the train counts as spare that day.

## Stet's parts

The page uses Stet's look, icons, data tables, undo, uploads, tabs, menus, dialogs, toasts, tooltips, combobox and shortcuts. These were left:

- **extra/data_table's `Grid`, for the roster.** It edits a record's named fields, where the days are a list, and it has no fill handle. The board has its own markup, on that package's `cells` and `clipboard_text`.
- **extra/sortable,** since a drag here repeats a pattern and reorders nothing.
- **extra/panes and extra/zoomable,** since the board needs the window's whole width, and scrolls when that's too little.
