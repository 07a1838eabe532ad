// What the page shows, for the page tests.
import test_tabs { BrowserTab, css }
import ../../grid { Cell }
import ../../tile { Tint }

// Reads squares as the page names them, such as "E4 F4".
pub fn named(names: Str) -> List<Cell> {
  names.words().list().map(name => {
    row = name[1..].to_int() else panic("{name} has no row")
    Cell { x: Int(name[0] - 'A'), y: row - 1 }
  })
}

pub fn squares(tab: BrowserTab, tint: Str) -> Text {
  tab.attribute("{tint} piece", "aria-description") else ""
}

fn pieces_on(tab: BrowserTab) -> List<Text> {
  List.filled_by(tab.count(css(".piece")), index => squares(tab, Tint.all[index].title))
}

pub fn laid_on(tab: BrowserTab) -> List<List<Cell>> { pieces_on(tab).map(piece => named(piece)) }

// The path of the mirror line on the board, after "pinned" or "free". It's "hidden" if there's
// none.
pub fn line_of(tab: BrowserTab) -> Text {
  if tab.count(css(".board .mirror-line")) == 0 { return "hidden" }
  kind = if tab.count(css(".pinned .mirror-line")) == 1 { "pinned" } else { "free" }
  "{kind} {tab.attribute(css(".board .mirror-line"), "d") else ""}"
}

// Where the pinned line lies, as a screen reader is told.
pub fn pin_words(tab: BrowserTab) -> Text { tab.attribute("Pinned line", "aria-valuetext") else "" }

// Each piece's squares, and then the line.
pub fn board_of(tab: BrowserTab) -> List<Text> { pieces_on(tab) + [line_of(tab)] }

// What's saved of the board, and what makes an Undo step: all of it but a free line.
pub fn position_on(tab: BrowserTab) -> List<Text> {
  board_of(tab).map(part => if part.starts_with("free") { "hidden" } else { part })
}

// All that the board shows, and the words under it.
pub fn table_of(tab: BrowserTab) -> List<Text> {
  extras = [".selected", ".lifted", ".square", ".meant", ".not-meant", ".hatching"]
  board_of(tab)
    + extras.filter(extra => tab.count(css(extra)) > 0).map(extra => "{extra}")
    + tab.texts(css(".standing span"))
}

pub const eye_at_first: List<Text> = [
  "C4 D4 D5 E5 F5",
  "I5 J5 K5 L5 K6",
  "I10 F11 G11 H11 I11",
  "hidden",
  "Drag the pieces together, edge to edge.",
]

pub fn nudge_words(tab: BrowserTab) -> Text { tab.texts(css(".nudge")).join("") }

pub fn expect_marks(tab: BrowserTab, kind: Str, expected: [(Int, Int)]) {
  expect tab.count(css(kind)) == expected.size
  for (x, y) in expected { expect tab.count(css("{kind}[x='{x}'][y='{y}']")) == 1 }
}

pub fn open_name(tab: BrowserTab) -> Text { tab.texts(css("nav h2"))[0] }

// Which of the open puzzle's frames have a star, as in "*-*".
pub fn framed_stars(tab: BrowserTab) -> Text {
  List
    .filled_by(tab.count(css("button.frame")), slot => {
      if tab.count(css(".finds li:nth-child({slot + 1}) .star")) == 1 { "*" } else { "-" }
    })
    .join("")
}

pub fn shows_notice(tab: BrowserTab) -> Bool {
  tab.screen().contains("Your changes couldn't be saved on this device.")
}
