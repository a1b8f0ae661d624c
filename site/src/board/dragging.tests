import random
import test_tabs { BrowserTab, css }
import ../pages {
  Point, cell, click_at, drag, handle, middle, move_to, open_sized, open_with, press_at, row, saved,
  select, swap_with,
}
import ../rules/fixtures { all_different, example, february, thirty_trains, train }
import ../rules/plan { Duties, Plan }

with test_tabs

// Selects T1's first three days, and holds the handle over T3's fifth.
fn hold_handle() -> BrowserTab {
  tab = open_with(february([train("T1", "OUT IN L"), train("T2", ""), train("T3", "")]))
  tab.drag(cell(0, 0), cell(0, 2))
  tab.point_at(css(".handle"), 10.0, 10.0)
  tab.pointer_down()
  tab.point_at(cell(2, 4), 10.0, 10.0)
  tab
}

test "dragging the handle shows the rotation, and letting go keeps it as one step" {
  tab = hold_handle()
  expect row(tab, 2, 6) == "L OUT IN L OUT ·" and tab.is_disabled("Undo")
  expect tab.texts(css("tbody .total")) == ["6,000", "7,000", "7,000"]
  tab.pointer_up()
  expect row(tab, 0, 6) == "OUT IN L OUT IN ·" and row(tab, 1, 6) == "IN L OUT IN L ·"
  expect tab.count(css(".day[aria-selected=true]")) == 15
  tab.click("Undo")
  expect row(tab, 0, 4) == "OUT IN L ·" and row(tab, 2, 1) == "·"
}

test "Escape calls a drag off" {
  tab = hold_handle()
  tab.press("delete")
  tab.press("escape")
  tab.pointer_up()
  expect row(tab, 0, 4) == "OUT IN L ·" and tab.is_disabled("Undo")
}

test "a finger can drag the handle, and a touch that's interrupted changes nothing" {
  tab = open_with(february([train("T1", "S")]))
  tab.finger_down(css(".handle"), 10.0, 10.0)
  tab.finger_move(cell(0, 3), 10.0, 10.0)
  expect row(tab, 0, 5) == "S S S S ·"
  tab.cancel_touch()
  expect row(tab, 0, 5) == "S · · · ·" and tab.is_disabled("Undo")
}

test "a level drag changes no other train, wherever the handle is pressed" {
  tab = open_sized(example())
  select(tab, 4, 0, 4)
  from = handle(tab).plus(0.0, each(0.0, -8.0, 8.0))
  drag(tab, from, Point { ..from, x: middle(tab, cell(4, 30)).x })
  expect tab.is_visible("5 problems") and saved(tab) == example()
  expect tab.count(css(".day[aria-selected=true]")) == 31
}

test "a click on the handle that slips changes nothing, and an upright drag no other day" {
  tab = open_sized(example())
  select(tab, 2, 2, 2)
  from = handle(tab).plus(2.0, 2.0)
  drag(tab, from, from.plus(1.0, 0.0), moves: 1)
  expect tab.is_disabled("Undo")
  drag(tab, from, Point { ..from, y: middle(tab, cell(3, 2)).y })
  var expected = example()
  expected.trains[3].codes[2] = "M2"
  expect saved(tab) == expected
}

fn changed_cells(before: Plan, after: Plan) -> List<Cell> {
  var changed = List<Cell>()
  for line, it in after.trains {
    for column, code in it.codes {
      if code != before.trains[line].codes[column] { changed.push(Cell { line, column }) }
    }
  }

  changed
}

test "a drag of the handle changes just the trains and days that it's taken to" {
  set_time_limit(120s)
  plan = all_different(6)
  var rng = random.new(each(0..4))

  // The days are at their narrowest.
  tab = open_sized(plan, width: 1136)
  for _ in 0..12 {
    corner = Cell { line: 2 + rng.below(2), column: 2 + rng.below(20) }
    select(tab, corner.line, corner.column, corner.column)
    from = handle(tab).plus(F64(rng.below(19) - 9), F64(rng.below(19) - 9))

    // Each way, it ends either within 6 pixels of the press, or over the middle of a day.
    var reached = copy corner, to = from.plus(F64(rng.below(5) * 3 - 6), F64(rng.below(5) * 3 - 6))
    if rng.below(2) == 0 {
      reached.line = corner.line + rng.below(5) - 2
      to.y = middle(tab, cell(reached.line, 0)).y
    }

    if rng.below(2) == 0 {
      reached.column = corner.column + rng.below(5) - 2
      to.x = middle(tab, cell(0, reached.column)).x
    }

    press_at(tab, from)
    if rng.below(2) == 0 { move_to(tab, from.plus(50.0, 50.0)) }
    move_to(tab, to)
    tab.pointer_up()
    block = Block.between(corner, reached)
    changed = changed_cells(plan, saved(tab) else panic("it's stored"))
    expect changed.all(it => block.has(it))
    expect changed.size == (block.bottom + 1 - block.top) * (block.right + 1 - block.left) - 1
    tab.press("ctrl+z")
  }
}

test "a trembling click selects one day, even if the page shifts under it" {
  tab = open_sized(example(), width: 1000, height: 1000)
  tab.click("Relieve the night before Thu 4")
  select(tab, 0, 0, 4)
  swap_with(tab, "HS06")
  tab.scroll_by(css("#chosen-swap"), 0.0, 2000.0)

  // The press takes the card away, which shortens the page.
  from = middle(tab, cell(9, 10))
  drag(tab, from, from.plus(1.0, 1.0))
  expect middle(tab, cell(9, 10)).y > from.y + 38.0
  expect tab.count(css(".day[aria-selected=true]")) == 1
}

// Selects HS13's first five days, just above the depot's row, without scrolling the board.
fn select_lowest_row() -> BrowserTab {
  tab = open_sized(thirty_trains(), width: 1366, height: 768)
  click_at(tab, middle(tab, cell(12, 0)))
  tab.key_down("shift")
  click_at(tab, middle(tab, cell(12, 4)))
  tab.key_up("shift")
  tab
}

// Where the board is in the window, which changes if either it or the page is scrolled.
fn board_corner(tab: BrowserTab) -> Point {
  box = tab.bounding_box(css("#board"))
  Point { x: box.x, y: box.y }
}

test "a level drag along the lowest row in view doesn't scroll the board down" {
  set_time_limit(120s)
  tab = select_lowest_row()
  (from, corner) = (handle(tab).plus(0.0, -4.0), board_corner(tab))
  drag(tab, from, Point { ..from, x: middle(tab, cell(12, 30)).x }, moves: 30)
  expect board_corner(tab) == corner and saved(tab) == thirty_trains()
  expect tab.count(css(".day[aria-selected=true]")) == 31
}

test "a drag that's taken down past the board's edge reaches the last train" {
  set_time_limit(120s)
  tab = select_lowest_row()
  drag(tab, handle(tab), Point { ..handle(tab), y: 760.0 }, moves: 12)
  expect row(tab, 29, 6) == "M2 R1 N1 M1 R2 ·"
}

test "a trembling click near the board's edge selects only its own day" {
  tab = open_sized(example(), width: 1024, height: 700)
  from = middle(tab, cell(3, 25)).plus(15.0, 0.0)
  press_at(tab, from)
  for _ in 0..6 {
    move_to(tab, from.plus(1.0, 0.0))
    move_to(tab, from)
  }

  tab.pointer_up()
  expect tab.count(css(".day[aria-selected=true]")) == 1
  expect tab.attribute(cell(3, 25), "aria-selected") == "true"
}

fn twenty_spare() -> Plan {
  Plan { ..february(List.filled_by(20, n => train("T{n}", ""))), roads: 20, duties: Duties() }
}

// Whether a pointer that's this far from its press may have shifted the board by `shift`.
fn may_shift(distance: F64, shift: F64) -> Bool {
  shift == 0.0 or (shift < 0.0 and distance > 6.0) or (shift > 0.0 and distance < -6.0)
}

test "the board scrolls only the ways in which the pointer has moved more than 6 pixels" {
  set_time_limit(120s)
  (is_repeating, seed) = (each(false, true), each(0..2))
  var rng = random.new(seed)
  tab = open_sized(twenty_spare(), width: 800, height: 760)
  distances = [-30.0, -7.0, -6.0, 0.0, 6.0, 7.0, 30.0]
  tab.scroll_by(css("#days"), 100.0, 100.0)
  box = tab.bounding_box(css("#days"))

  // These are just inside the names, the dates, the scroll bar and the depot's row. A day's handle
  // is up to a day further on.
  inset = if is_repeating { 34.0 } else { 0.0 }
  for x in [box.x + 90.0, box.x + box.width - 18.0 - inset] {
    for y in [box.y + 32.0, box.y + box.height - 90.0 - inset] {
      var from = Point { x, y }
      if is_repeating {
        click_at(tab, from)
        from = handle(tab)
      }

      press_at(tab, from)
      for _ in 0..5 {
        (across, down) = (distances[rng.below(7)], distances[rng.below(7)])
        before = board_corner(tab)
        move_to(tab, from.plus(across, down))
        after = board_corner(tab)
        expect may_shift(across, after.x - before.x) and may_shift(down, after.y - before.y)
      }

      tab.press("escape")
      tab.pointer_up()
    }
  }
}

test "a drag to the window's corner scrolls to the last day and train, and one back to the first" {
  set_time_limit(120s)

  // The shorter window can't hold the board, so the page has to scroll too.
  height = each(760, 480)
  tab = open_sized(twenty_spare(), width: 800, height: height)
  press_at(tab, middle(tab, cell(1, 1)))
  for (x, y, line, column) in [(797.0, F64(height) - 3.0, 19, 27), (3.0, 3.0, 0, 0)] {
    for n in 0..24 { move_to(tab, Point { x: x + F64(n % 2), y }) }

    expect tab.attribute(cell(line, column), "aria-selected") == "true"
    seen = middle(tab, cell(line, column))
    expect 100.0 < seen.x < 800.0 and 0.0 < seen.y < F64(height)
  }
}

test "the wheel takes a drag of the handle on to other trains" {
  tab = open_sized(all_different(30))
  from = handle(tab)
  press_at(tab, from)
  tab.scroll_by(css(".handle"), 0.0, 9.5 * 38.0)
  move_to(tab, from.plus(1.0, 0.0))
  tab.pointer_up()
  expect row(tab, 10, 2) == "0 1001" and row(tab, 11, 1) == "1100"
}

test "a drag that lingers over the middle of the last day in view stops at that day" {
  set_time_limit(120s)
  tab = open_sized(twenty_spare(), width: each(775, 790), height: 760)
  (box, to) = (tab.bounding_box(css("#days")), middle(tab, cell(1, 18)))
  expect 17.0 <= box.x + box.width - to.x < 17.0 + 34.0
  press_at(tab, middle(tab, cell(1, 15)))
  for n in 0..4 { move_to(tab, to.plus(0.0, F64(n))) }

  tab.pointer_up()
  expect tab.count(css(".day[aria-selected=true]")) == 4
}
