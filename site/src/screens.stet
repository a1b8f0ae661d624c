// Which of the page's screens is showing.

pub table Screen | title: Str {
  roster         | "Roster"
  inspections    | "Inspections"
  fleet          | "Fleet"
  duties         | "Duties"
  limits         | "Limits"
}

pub var screen = Screen.roster

pub fn show(next: Screen) { @screen = next }
