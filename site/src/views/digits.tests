// Reads a number off a canvas by the shapes of its digits, so that no one font is needed.
import test_tabs { BrowserTab, TestColor }

// Each pixel is a call to the browser, so only this many are looked at in each em.
const samples_per_em = 18.0

// Reads the line of text that's centered on (x, y), from left to right. It's `ems` wide, and an em
// is `font_size` pixels. It knows the plus and the digits 2 to 9, which are all that a dive uses.
pub fn read_text(
  tab: BrowserTab,
  canvas: Str,
  x: F64,
  y: F64,
  font_size: F64,
  ems: F64,
  is_ink: fn(TestColor) -> Bool,
) -> Text {
  step = font_size / samples_per_em
  reach = (ems * samples_per_em / 2.0).round().to_int_clamped()
  var text = "", mark = List<List<Bool>>()
  for across in -reach..=reach {
    column = List.filled_by(
      17,
      down => is_ink(tab.color_at(canvas, x + F64(across) * step, y + F64(down - 8) * step)),
    )
    if column.has(true) { mark.push(column) }
    if not mark.is_empty() and (across == reach or not column.has(true)) {
      text.add(recognize(mark))
      mark.clear()
    }
  }

  text
}

// Digits are told apart by their hollows, from the top down. A 6, for instance, has one that's open
// to the right, above one that's closed. A mark is a list of columns, each with some ink.
fn recognize(mark: [List<Bool>]) -> Str {
  lowest =
    mark.map(column => column.find_last_where(is_ink => is_ink) else panic("a column is blank"))
  is_foot = lowest.map(row => row == lowest.max())

  // A slanting stroke can fill a hollow in any one column, so several near the middle are tried.
  found = List
      .filled_by(mark.size / 3 + 1, i => hollows(mark, mark.size / 3 + i))
      .max_by(them => them.size)
    else []
  match found {
    [] => if lowest.first() == lowest.last() and not is_foot[0] { "+" } else { "?" }
    [:closed] => if is_foot[..mark.size / 2].has(true) { "?" } else { "4" }
    [:open_left, :open_right] => "2"
    [:open_left, :open_left] => "3"
    [:open_right, :open_left] => "5"
    [:open_right, :closed] => "6"
    [:open_left] => "7"
    [:closed, :closed] => "8"
    [:closed, :open_left] => "9"
    else => "?"
  }
}

type Hollow = closed | open_left | open_right | open_through

table hollow(has_left_wall: Bool, has_right_wall: Bool) -> Hollow {
  true  | true  => :closed
  false | true  => :open_left
  true  | false => :open_right
  false | false => :open_through
}

// The gaps between the strokes that cross one column.
fn hollows(mark: [List<Bool>], across: Int) -> List<Hollow> {
  inked = List.filled_by(mark[across].size, row => row).filter(row => mark[across][row])
  var found = List<Hollow>()
  for i in 1..inked.size {
    (from, to) = (inked[i - 1] + 1, inked[i])
    if from < to {
      found.push(hollow(is_wall(mark[..across], from, to), is_wall(mark[across..], from, to)))
    }
  }

  found
}

fn is_wall(columns: [List<Bool>], from: Int, to: Int) -> Bool {
  List.filled_by(to - from, i => from + i).all(row => columns.any(column => column[row]))
}
