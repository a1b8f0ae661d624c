// Helpers for the page tests. Like the rules, they count trains and days from 0, so Mon 1 is day 0.
import json
import test_tabs { BrowserTab, css, open_blank_tab, role }
import ./rules/plan { Plan }

pub fn open_with(plan: Plan) -> BrowserTab {
  tab = open_blank_tab()
  tab.visit("/")
  tab.store(:local, "plan", json.encode(plan))
  tab
}

pub fn open_sized(plan: Plan, width: Int = 1440, height: Int = 900) -> BrowserTab {
  tab = open_with(plan)
  tab.resize(width, height)
  tab
}

pub fn saved(tab: BrowserTab) -> Plan? { json.try_decode<Plan>(try tab.stored(:local, "plan")) }

// A table's rows, with a bar between the cells that have text.
pub fn table_rows(tab: BrowserTab) -> List<Text> {
  columns = tab.count(css("thead th"))
  cells = tab.texts(css("tbody tr:not([aria-hidden]) > :is(td, th)"))
  cells.chunks(columns).map(texts => texts.filter(text => not text.is_empty()).join(" | "))
}

pub fn cell(train: Int, day: Int) -> Text { css("#cell-{train}-{day}") }

// Selects a train's days from `first` to `last`, both included.
pub fn select(tab: BrowserTab, train: Int, first: Int, last: Int) {
  tab.click(cell(train, first))
  for _ in first..last { tab.press("shift+right") }
}

pub fn swap_with(tab: BrowserTab, name: Str) {
  tab.click("Swap with")
  tab.click(role(:menuitem, name))
}

pub fn choose_in_plan_menu(tab: BrowserTab, item: Str) {
  tab.click("Plan")
  tab.click(item)
}

// The codes that a train's first days show, with a dot for a spare day.
pub fn row(tab: BrowserTab, train: Int, days: Int) -> Text {
  tab.texts(css(".board tbody tr:nth-child({train + 1}) .code"))[..days].join(" ")
}

// Types at the board key by key, as a person would, with a space after each code.
pub fn type_codes(tab: BrowserTab, codes: Str) {
  for code in codes.split(' ') {
    for letter in code.chars { tab.press("{letter}") }

    tab.press("space")
  }
}

// In pixels, from the window's top left corner.
pub data Point { x: F64, y: F64 }

pub fn Point.plus(self, x: F64, y: F64) -> Point { Point { x: @x + x, y: @y + y } }

pub fn middle(tab: BrowserTab, target: Str) -> Point {
  box = tab.bounding_box(target)
  Point { x: box.x + box.width / 2.0, y: box.y + box.height / 2.0 }
}

pub fn handle(tab: BrowserTab) -> Point { middle(tab, css(".handle")) }

pub fn move_to(tab: BrowserTab, point: Point) {
  page = tab.bounding_box(css("body"))
  tab.point_at(css("body"), point.x - page.x, point.y - page.y)
}

pub fn press_at(tab: BrowserTab, point: Point) {
  move_to(tab, point)
  tab.pointer_down()
}

// Unlike `tab.click`, this scrolls nothing into view.
pub fn click_at(tab: BrowserTab, point: Point) {
  press_at(tab, point)
  tab.pointer_up()
}

// Drags in a straight line, in this many moves.
pub fn drag(tab: BrowserTab, from: Point, to: Point, moves: Int = 2) {
  press_at(tab, from)
  for done in 1..=moves {
    part = F64(done) / F64(moves)
    move_to(tab, from.plus((to.x - from.x) * part, (to.y - from.y) * part))
  }

  tab.pointer_up()
}
