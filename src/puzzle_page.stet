// Draws the puzzle. It's never given the key, so it can't give the answer away.
import markup
import ./portrait { Look }
import ./puzzle { Connective, Fact, Puzzle }
import ./story { Story }
import ./svg { Misfit, Style, accent, content_width, cream, faint_ink, ink, margin, page_width }
import ./wording

const middle = page_width / 2
const story_top = 126
const story_width = 510
const story_height = 80
const rule_top = 212
const lineup_top = 272
const lineup_height = 696
const footer_top = lineup_top + lineup_height + 10

pub fn puzzle_page(case_number: Str, puzzle: Puzzle, story: Story, looks: [Look]) -> Text {
  // Nor does it work the answer out, or draw anyone as caught.
  claim never uses Fact.holds
  claim never uses Connective.is_true
  claim never uses Look.caught_portrait

  var body: List<Html> = [
    svg.masthead(case_number, wording.title, 40),
    opening(story.opening),
    crime_scene(),
    rule_banner(puzzle),
  ]

  row_height = lineup_height / puzzle.size()
  for speaker in puzzle.suspects() {
    row = Row {
      y: lineup_top + speaker * row_height + row_height / 2,
      radius: min(row_height / 2 - 8, 80),
      is_mirrored: speaker % 2 == 1,
    }

    said = wording.speech(story, speaker, puzzle.statements[speaker])
    body.push(row.suspect(story.people[speaker].name, looks[speaker]))
    body.push(row.bubble(said, looks[speaker]))
  }

  body.push(footer(puzzle))
  svg.page(wording.title, body)
}

fn opening(words: Str) -> Html {
  if words.char_list().first_where(character => not svg.can_show(character)) is some(odd) {
    fail Misfit { what: "the story’s control character U+{Int(odd).hex(4).upper_ascii()}" }
  }

  style = Style { size: 16 }.shrunk_until(
    trial => trial.fits(words, story_width, story_height / trial.line_height())
  ) else fail Misfit { what: "the story" }
  style.lines(margin, story_top, style.wrap(words, story_width))
}

// A cake stand with nothing left on it but crumbs, a smear, a candle and a cherry.
fn crime_scene() -> Html {
  """
    <g transform="translate(662 138)" stroke="{ink}" stroke-width="2" stroke-linecap="round" stroke-linejoin="round">
    <circle cy="-14" r="78" fill="{cream}" stroke="none"/>
    <path d="M-10 14Q-8 36-30 44Q0 54 30 44Q8 36 10 14z" fill="#d5e6ee"/>
    <ellipse cy="4" rx="66" ry="15" fill="#d5e6ee"/><ellipse rx="66" ry="14" fill="#fff"/>
    <path d="M-48-2V-46C-48-60 48-60 48-46V-2M-48-46C-48-33 48-33 48-46" fill="none" stroke="{accent}" stroke-dasharray="4 6"/>
    <text y="-58" font-size="34" font-weight="bold" text-anchor="middle" fill="{accent}" stroke="none">?</text>
    <path d="M-36 2q12-7 24-2t14 2" fill="none" stroke="#f0a3bd" stroke-width="5"/>
    <path d="M10 6l26-6l1.5 5l-26 6z" fill="#8fc1ea" stroke-width="1.2"/>
    <circle cx="16" cy="-8" r="6" fill="#cf2f3f" stroke-width="1.2"/><path d="M16-14q1-7 7-9" fill="none" stroke-width="1.2"/>
    <g fill="#b5782f" stroke="none"><circle cx="-46" cy="3" r="2"/><circle cx="-20" cy="8" r="2"/>
    <circle cx="-6" cy="-6" r="2.5"/><circle cx="46" cy="2" r="2"/><circle cx="32" cy="-6" r="1.5"/>
    <circle cx="42" cy="38" r="2"/><circle cx="50" cy="33" r="1.4"/><circle cx="-42" cy="37" r="1.8"/></g>
    </g>
    """
}

fn rule_banner(puzzle: Puzzle) -> Html {
  style = Style { size: 18, color: "#fff", is_bold: true, is_centered: true }
  """
    <rect x="{margin}" y="{rule_top}" width="{content_width}" height="46" rx="8" fill="{ink}"/>
    {style.line(middle, rule_top + 29, wording.rule(puzzle))}
    """
}

// One suspect and their bubble, centered on `y`. The suspects take turns on the left and the right.
type Row { y: Int, radius: Int, is_mirrored: Bool }

// Returns the x that's `inset` from the suspect's side of the page.
fn Row.x(self, inset: Int) -> Int {
  if @is_mirrored { page_width - margin - inset } else { margin + inset }
}

fn Row.suspect(self, name: Str, look: Look) -> Html {
  // A tag that's wider than its portrait starts at the margin, and stops short of the bubble.
  room = @bubble_inset() - 4 - padding
  style = Style { size: 16, color: "#fff", is_bold: true, is_centered: true }.shrunk_until(
    trial => trial.width(name) <= room
  ) else fail Misfit { what: "the name {name}" }
  width = style.width(name) + padding
  x = @x(max(@radius, width.ceil_div(2)))
  top = @y + @radius - 12
  """
    {look.portrait(@x(@radius), @y, @radius)}
    <rect x="{x - width / 2}" y="{top}" width="{width}" height="24" rx="12" fill="{look.palette.strong}" stroke="#fff" stroke-width="2"/>
    {style.line(x, top + 18, name)}
    """
}

const tail_length = 26
const padding = 22
const bubble_text_width = 430

fn Row.bubble_inset(self) -> Int { 2 * @radius + 6 + tail_length }

fn Row.bubble(self, said: Str, look: Look) -> Html {
  style = Style { size: if @radius > 60 { 22 } else { 20 }, is_centered: true }.shrunk_until(
    trial => trial.fits(said, bubble_text_width, 2)
  ) else fail Misfit { what: "“{said}”" }
  inset = @bubble_inset()
  rows = balanced_rows(style, said, bubble_text_width)
  width = (rows.map(row => style.width(row)).max() else panic("nobody is silent")) + 2 * padding
  text_height = rows.size * style.line_height()
  half = text_height / 2 + 16

  // The outline starts at the tail's tip, and is drawn for a suspect on the left.
  outline = "M-{tail_length} 14L0-6V{16 - half}q0-16 16-16H{width - 16}q16 0 16 16"
    + "V{half - 16}q0 16-16 16H16q-16 0-16-16V12z"
  flip = if @is_mirrored { -1 } else { 1 }
  """
    <path transform="translate({@x(inset)} {@y}) scale({flip} 1)" d="{outline}" fill="{look.palette.pale}" stroke="{look.palette.strong}" stroke-width="2" stroke-linejoin="round"/>
    {style.lines(@x(inset + width / 2), @y - text_height / 2, rows)}
    """
}

// Wraps as narrowly as it can without adding a line, so that no word is left on its own.
fn balanced_rows(style: Style, said: Str, max_width: Int) -> List<Text> {
  row_count = style.wrap(said, max_width).size
  var width = max_width
  while style.wrap(said, width - 10).size == row_count { width -= 10 }
  style.wrap(said, width)
}

fn footer(puzzle: Puzzle) -> Html {
  question = Style { size: 22, color: accent, is_bold: true, is_centered: true }
  notes = Style { size: 14, color: faint_ink, is_centered: true }
  Html.join([
    question.line(middle, footer_top + 28, wording.question),
    notes.lines(middle, footer_top + 42, wording.small_print(puzzle)),
  ])
}
