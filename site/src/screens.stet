// Which of the page's screens is showing.
import ./desk

pub table Screen | label: Str {
  compare        | "Compare"
  proposal       | "Proposal"
  files          | "Load files"
}

var chosen = Screen.compare
pub live offered: List<Screen> = if desk.needs_mending { [:files] } else { Screen.all }
pub live current = if @offered.has(@chosen) { @chosen } else { Screen.files }

pub fn show(screen: Screen) { @chosen = screen }

pub fn show_row(row: Size) {
  desk.select(row)
  show(:compare)
}
