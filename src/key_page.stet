// Draws the key. It repeats the statements, since it may be printed a week after the puzzle.
import markup
import ./key { Key }
import ./portrait { Look }
import ./reasoning { Reasoning, Section, reasoning }
import ./story { Story }
import ./svg { Misfit, Style, accent, content_width, cream, faint_ink, ink, margin, page_height }
import ./wording

const top = 112
const answer_height = 96
const answer_top = page_height - margin - answer_height

const largest_type = 16

pub fn key_page(case_number: Str, key: Key, story: Story, looks: [Look]) -> Text {
  explained = reasoning(key, story)
  svg.page("The key to case {case_number}", [
    svg.masthead(case_number, "The Key", 32),
    Html.join(fitted_column(key, story, looks, explained).parts),
    answer_box(explained.answer, looks[key.solution.culprit]),
  ])
}

// Uses the largest type in which all the reasoning fits above the answer.
fn fitted_column(key: Key, story: Story, looks: [Look], explained: Reasoning) -> Column {
  var layouts = List<Column>()
  for size in reverse svg.smallest_type..=largest_type { layouts.push(Column { size }) }
  layouts.push(Column { size: svg.smallest_type, is_crowded: true })

  for edit column in layouts {
    if not column.add_recap(key, story, looks) { continue }
    for section in explained.eliminations { column.add_section(section, looks, is_cleared: true) }
    column.add_section(explained.closing, looks, is_cleared: false)
    if column.y <= answer_top { return column }
  }

  fail Misfit { what: "the key" }
}

// Text in type of one size, which has been set down to `y`. A crowded column makes room for the
// longest keys with long names: its lines are closer, and its steps run below smaller portraits.
type Column { size: Int, is_crowded: Bool = false, y: Int = top, parts: List<Html> = [] }

const right_edge = margin + content_width
const portrait_radius = 24
const section_left = margin + 2 * portrait_radius + 12

fn Column.add_paragraph(edit self, left: Int, style: Style, words: Str) {
  spaced = Style { ..style, is_tight: @is_crowded }
  rows = spaced.wrap(words, right_edge - left)
  @parts.push(spaced.lines(left, @y, rows))
  @y += rows.size * spaced.line_height()
}

// Puts a label beside the paragraph that's added next.
fn Column.add_label(edit self, left: Int, style: Style, label: Str) {
  @parts.push(style.line(left, @y + style.size, label))
}

// Returns false if a statement won't fit on one line beside its speaker's name.
fn Column.add_recap(edit self, key: Key, story: Story, looks: [Look]) -> Bool {
  puzzle = key.puzzle()
  bold = Style { size: @size, is_bold: true }
  @add_paragraph(margin, bold, wording.rule(puzzle))

  var indent = 5 * @size
  for person in story.people {
    indent = max(indent, bold.width(person.name) + @size * 3 / 4)
  }

  for speaker, statement in puzzle.statements {
    name_style = Style { ..bold, color: looks[speaker].palette.strong }
    @add_label(margin, name_style, story.people[speaker].name)
    said = "“{wording.speech(story, speaker, statement)}”"
    style = Style { size: @size }
    if not style.fits(said, content_width - indent, 1) { return false }
    @add_paragraph(margin + indent, style, said)
  }

  @y += @gap()
  true
}

fn Column.gap(self) -> Int { @size - 5 }

fn Column.add_section(edit self, section: Section, looks: [Look], is_cleared: Bool) {
  @parts.push("<path d='M{margin} {@y}H{right_edge}' stroke='#ddd5df'/>")
  @y += @gap()
  portraits_bottom = @add_portraits(section.suspects.map(suspect => looks[suspect]))

  heading_style = Style {
    size: @size + 1,
    color: looks[section.suspects[0]].palette.strong,
    is_bold: true,
  }

  @add_paragraph(section_left, heading_style, "{section.heading}. {section.premise}")
  if @is_crowded { @y = max(@y, portraits_bottom) }

  left = if @is_crowded { margin } else { section_left }
  for at, step in section.steps {
    is_contradiction = is_cleared and at == section.steps.size - 1
    @add_label(left, Style { size: @size, color: faint_ink }, "{at + 1}.")
    style = Style { size: @size, color: if is_contradiction { accent } else { ink } }
    @add_paragraph(left + @size * 3 / 2, style, step)
  }

  @y = max(@y, portraits_bottom) + @gap()
}

// Suspects who share a section are drawn smaller, two to a row. Returns where they end.
fn Column.add_portraits(edit self, looks: [Look]) -> Int {
  radius = if looks.size == 1 and not @is_crowded {
    min(portrait_radius, 2 * @size)
  } else {
    portrait_radius / 2
  }

  for at, look in looks {
    @parts.push(
      look.portrait(margin + radius * (1 + 2 * (at % 2)), @y + radius * (1 + 2 * (at / 2)), radius)
    )
  }

  @y + 2 * radius * looks.size.ceil_div(2)
}

fn answer_box(answer: [Text], culprit: Look) -> Html {
  left = margin + answer_height + 12
  width = right_edge - left - 16
  verdicts = answer[1..].join(" ")
  headline = Style { size: 24, color: accent, is_bold: true }.shrunk_until(
    trial => trial.width(answer[0]) <= width
  ) else fail Misfit { what: "the answer" }
  details = Style { size: 15 }.shrunk_until(trial => trial.fits(verdicts, width, 3))
    else fail Misfit { what: "the answer" }
  rows = details.wrap(verdicts, width)
  headline_y = answer_top + 50 - rows.size * details.line_height() / 2 + 4
  """
    <rect x="{margin}" y="{answer_top}" width="{content_width}" height="{answer_height}" rx="12" fill="{cream}" stroke="{accent}" stroke-width="2"/>
    {culprit.caught_portrait(margin + answer_height / 2 + 2, answer_top + answer_height / 2, 41)}
    {headline.line(left, headline_y, answer[0])}
    {details.lines(left, headline_y + 8, rows)}
    """
}
