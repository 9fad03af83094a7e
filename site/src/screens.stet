// Which of the page's screens is showing.
import ./desk

pub table Screen | label: Str {
  compare        | "Compare"
  proposal       | "Proposal"
  files          | "Load files"
}

pub var current = Screen.compare

pub fn show(screen: Screen) { @current = screen }

pub fn show_row(row: Size) {
  desk.select(row)
  show(:compare)
}
