// Measures text in Times, which the picture asks for. An SVG can't ask how wide its text is.
import unicode

// In thousandths of the font's size, for each character from the space to the tilde.
const ascii_widths = [
  250, 333, 408, 500, 500, 833, 778, 180, 333, 333, 500, 564, 250, 333, 250, 278,
  500, 500, 500, 500, 500, 500, 500, 500, 500, 500, 278, 278, 564, 564, 564, 444,
  921, 722, 667, 667, 722, 611, 556, 722, 722, 333, 389, 722, 611, 889, 722, 722,
  556, 722, 667, 556, 611, 722, 722, 944, 722, 722, 611, 333, 278, 333, 469, 500,
  333, 444, 500, 444, 500, 444, 333, 500, 500, 278, 278, 500, 278, 778, 500, 500,
  500, 500, 333, 389, 278, 500, 500, 722, 500, 500, 444, 480, 200, 480, 541,
]

// Returns the width in pixels.
pub fn width(text: Str, font_size: Int) -> Int {
  (unicode.nfd(text).char_list().sum(char_width) * font_size).ceil_div(1000)
}

fn char_width(char: Char) -> Int {
  match char {
    ' '..='~' => ascii_widths[Int(char) - 32]
    '‘' | '’' => 333
    '“' | '”' => 444
    '—' | '…' => 1000
    else => unicode.char_width(char) * if unicode.is_upper(char) { 700 } else { 520 }
  }
}

expect width("", 20) == 0 and width("Wit ~", 1000) == 2291
expect width("café", 20) == width("cafe", 20)
