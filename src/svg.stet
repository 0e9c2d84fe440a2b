// An A4 page, and text that's measured so that it can be wrapped, since SVG doesn't wrap it.
import markup
import unicode
import unicode/wrapping

pub const page_width = 794
pub const page_height = 1123
pub const margin = 50
pub const content_width = page_width - 2 * margin

pub const ink = "#2b2230"
pub const faint_ink = "#675d6b"
pub const accent = "#b0305c"
pub const cream = "#fdf3e3"

// The three fonts have the same widths, which are the ones in `letter_width`.
pub fn page(title: Str, body: [Html]) -> Text {
  document: Html = """
    <svg xmlns="http://www.w3.org/2000/svg" width="210mm" height="297mm" viewBox="0 0 {page_width} {page_height}" font-family="Helvetica, Arial, 'Liberation Sans', sans-serif">
    <title>{title}</title>
    <rect width="{page_width}" height="{page_height}" fill="#fff"/>
    {Html.join(body.map(part => "{part}\n"))}</svg>
    """

  document.xml() + "\n"
}

// In thousandths of the font's size, and rounded up. An accent is measured apart from its letter,
// since it widens some, such as ï and ť. The last rows have room for the widest of their kind.
table letter_width(letter: Char) -> Int {
  'i' or 'j' or 'l' or '’'      => 225
  ' ' or '.' or ',' or ':' or 'f' or 't' or 'I' => 280
  'r' or '-' or '“' or '”'      => 335
  'c' or 'k' or 's' or 'v' or 'x' or 'y' or 'z' => 500
  'm' or 'M'                    => 835
  'w'                           => 725
  'W'                           => 945
  'a'..='z' or '0'..='9' or '?' => 560
  'A' or 'B' or 'E' or 'F'      => 670
  '\u{300}'..='\u{36f}'         => 150
  '%' or '@' or '¼'..='¾' or 'Æ' or 'æ' or 'Œ' or 'œ' or '—' or '…' => 1020
  ' '..='ſ' or '‘' or '–'       => 780
  else                          => 1350
}

pub data Style {
  size: Int,
  color: Str = ink,
  is_bold: Bool = false,
  is_centered: Bool = false,
  is_tight: Bool = false,
}

pub fn Style.line_height(self) -> Int {
  if @is_tight { @size + 1 } else { @size * 4 / 3 }
}

pub fn Style.width(self, words: Str) -> Int {
  var thousandths = 0
  for letter in unicode.nfd(words).chars { thousandths += letter_width(letter) }
  percent = if @is_bold { 112 } else { 100 }
  (thousandths * @size * percent).ceil_div(100_000)
}

pub fn Style.wrap(self, words: Str, max_width: Int) -> List<Text> {
  wrapping.at_spaces(words, F64(max_width), part => F64(@width(part)))
}

// A word that's too wide for a row is never broken, and so doesn't fit.
pub fn Style.fits(self, words: Str, max_width: Int, max_rows: Int) -> Bool {
  rows = @wrap(words, max_width)
  rows.size <= max_rows and rows.all(row => @width(row) <= max_width)
}

pub const smallest_type = 10

// Some of a draft's words can't be put on a page.
pub data Misfit { what: Text }

// Returns the largest type, up to this style's own, that `has_room` accepts.
pub fn Style.shrunk_until(self, has_room: fn(Style) -> Bool) -> Style? {
  claim if result is some(style) { smallest_type <= style.size <= @size }

  for size in reverse smallest_type..=@size {
    style = Style { ..self, size }
    if has_room(style) { return style }
  }

  none
}

// XML has no way to write the others.
pub fn can_show(character: Char) -> Bool {
  character is '\t' | '\n' | '\r' | ' '..='\u{fffd}' | '\u{10000}'..='\u{10ffff}'
}

// `y` is the baseline.
pub fn Style.line(self, x: Int, y: Int, words: Str) -> Html {
  weight = if @is_bold { "bold" } else { "normal" }
  anchor = if @is_centered { "middle" } else { "start" }
  """
    <text x="{x}" y="{y}" font-size="{@size}" font-weight="{weight}" text-anchor="{anchor}" fill="{@color}">{words}</text>
    """
}

// `top` is the top of the first line.
pub fn Style.lines(self, x: Int, top: Int, rows: [Text]) -> Html {
  Html.join(List.filled_by(rows.size, at => @line(x, top + @size + at * @line_height(), rows[at])))
}

// The case number and the title, which begin each page.
pub fn masthead(case_number: Str, title: Str, size: Int) -> Html {
  kicker = Style { size: 13, color: accent, is_bold: true }
  """
    {kicker.line(margin, margin + 10, "THE OFFICE CAKE MYSTERY · CASE {case_number}")}
    <text x="{margin}" y="{margin + 18 + size}" font-family="Georgia, 'Liberation Serif', 'Times New Roman', serif" font-size="{size}" font-weight="bold" fill="{ink}">{title}</text>
    """
}

test "wrapping keeps every word, and no line is too wide" {
  style = Style { size: each(10..24), is_bold: each(false, true) }
  words = "Either Ben didn’t eat the cake or Delia is lying, but not both."
  rows = style.wrap(words, 150)
  expect rows.join(" ") == words
  expect rows.all(row => style.width(row) <= 150)
}

expect page("Tea & cake", []).contains("<title>Tea &amp; cake</title>")
