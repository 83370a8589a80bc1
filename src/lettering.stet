// The writer's own words in the picture. They can be of any length and in any script, so they're
// set in type of a fixed width, and each line is held to its width whatever font the browser has.
import markup
import unicode
import ./figures { number }

pub const column_width = 7.8
pub const line_height = 16.0

// Lines of text, one below another.
pub type Block { pub readonly lines: List<Text> }

// Breaks at a space if it can, and inside a word only if that's too wide for a line.
pub fn Block.new(text: Str, max_width: F64) -> Block {
  var lines = List<Text>(), line = ""
  for letter in unicode.graphemes(text) {
    while not line.is_empty() and width_of("{line}{letter}") > max_width {
      end = line.find_last(' ').map(space => space + 1) else line.size
      lines.push(line[..end])
      line = copy line[end..]
    }

    line.add(letter)
  }

  lines.push(line)
  Block { lines }
}

fn width_of(line: Str) -> F64 { column_width * F64(unicode.display_width(line.trim_end())) }

pub fn Block.width(self) -> F64 {
  @lines.map(line => width_of(line)).max_by(width => width) else 0.0
}

pub fn Block.height(self) -> F64 { line_height * F64(@lines.size) }

pub fn Block.draw(self, class: Str, left: F64, top: F64) -> List<Html> {
  List.filled_by(@lines.size, index => {
    line = @lines[index]
    (x, y) = (number(left, 2), number(top + line_height * (F64(index) + 0.75), 2))
    """
      <text class='lettering {class}' x='{x}' y='{y}' textLength='{number(width_of(line), 2)}' lengthAdjust='spacingAndGlyphs'>{line}</text>

      """
  })
}
