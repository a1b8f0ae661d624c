// Helpers for the page tests.
import json
import test_tabs { BrowserTab, css, open_blank_tab }
import ./rules/plan { Plan }

pub fn open_with(plan: Plan) -> BrowserTab {
  tab = open_blank_tab()
  tab.visit("/")
  tab.store(:local, "plan", json.encode(plan))
  tab
}

// A table's rows, with a bar between the cells that have text.
pub fn table_rows(tab: BrowserTab) -> List<Text> {
  columns = tab.count(css("thead th"))
  cells = tab.texts(css("tbody tr:not([aria-hidden]) > :is(td, th)"))
  cells.chunks(columns).map(texts => texts.filter(text => not text.is_empty()).join(" | "))
}

pub fn cell(train: Int, day: Int) -> Text { css("#cell-{train}-{day}") }

// The codes that a train's first days show, with a dot for a spare day.
pub fn row(tab: BrowserTab, train: Int, days: Int) -> Text {
  tab.texts(css(".board tbody tr:nth-child({train + 1}) .code"))[..days].join(" ")
}

// Types at the board key by key, as a person would, with a space after each code.
pub fn type_codes(tab: BrowserTab, codes: Str) {
  for code in codes.split(' ') {
    for letter in code.chars { tab.press("{letter}") }

    tab.press("space")
  }
}
