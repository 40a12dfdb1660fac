// Fits the owner's own words into the chart, whatever they are.
import markup
import printf
import unicode
import unicode/wrapping
import ./svg { Point, row_height }

// Breaks the text at spaces, and inside any word that's wider than a row.
pub fn rows(text: Str, width: Int) -> List<Text> {
  shown = printf.replace_control_chars(text.replace("\t", " "))
  wrapping
    .at_spaces(shown, F64(width), word => F64(word.char_list().sum(room_for)))
    .flat_map(row => chopped(row, width))
}

fn chopped(text: Str, width: Int) -> List<Text> {
  var pieces: List<Text> = [""], used = 0
  for char in text.chars {
    if used + room_for(char) > width {
      pieces.push("")
      used = 0
    }

    pieces[pieces.size - 1].push_char(char)
    used += room_for(char)
  }

  pieces
}

// The viewer chooses the font, so these are generous.
fn room_for(char: Char) -> Int {
  match char {
    'm' | 'w' => 14
    'a'..='z' | '0'..='9' | ' ' | ',' | '-' | '.' | ':' => 9
    else => if unicode.char_width(char) == 2 { 19 } else { 14 }
  }
}

// Each row is clipped, since a few characters are far wider, and accents can be piled to any
// height.
pub fn draw_row(at: Point, width: Int, row: Str) -> Html {
  svg.clipped(at.moved(0, -14), width, row_height, svg.text(at, "label", row))
}
