// Saves or prints a finished edition, and writes the warnings and the seed that follow it.
part of main

// A file's name has the case number in it, so one week's puzzle never replaces another's.
fn save_page(folder: Path, edition: Edition, page_name: Str, svg: Str) -> Path {
  path: Path = "{folder}/case-{edition.case_number}-{page_name}.svg"
  io.save(path, svg)
  path
}

// A page's name as the shell would take it, even if the folder's isn't UTF-8.
fn printed_name(page: Path) -> List<u8> {
  shown = page.display()
  (folder, some(file)) = shown.cut_last('/') else panic("a page is saved in a folder")
  var trimmed = folder
  while trimmed.strip_suffix("/") is some(shorter) { trimmed = shorter }
  system.raw_name_bytes("{trimmed}/{file}")
}

fn deliver(edition: Edition, options: Options) {
  // With --text or --answer nothing is saved. Their texts give the answer away, so each is only
  // made if it's asked for.
  claim if options.text or options.answer { io.save never called and io.make_folders never called }
  claim never uses files except [io.save, io.make_folders]
  claim if not options.text { plain_text never called }
  claim if not options.answer { answer_line never called }

  // Words that won't fit on either page leave nothing behind, not even a folder.
  claim if fails Misfit(_) {
    io.make_folders never called and io.save never called and io.write_stdout never called
  }

  // Any other way to print would end the program on the spot if it failed.
  claim never uses Console except [io.write_stdout]

  if options.text { return io.write_stdout(plain_text(edition)) }
  if options.answer { return io.write_stdout(answer_line(edition)) }

  puzzle_svg = edition.puzzle_svg()
  key_svg = edition.key_svg()
  folder: Path = options.out?.path() else "."
  io.make_folders(folder)

  // The key is saved first, so that a run that's cut short never leaves a puzzle without one.
  key_path = save_page(folder, edition, "key", key_svg)
  puzzle_path = save_page(folder, edition, "puzzle", puzzle_svg)
  io.write_stdout(concat([printed_name(puzzle_path), "\n", printed_name(key_path), "\n"]))
}

fn warning(edition: Edition, flaw: Flaw, options: Options) -> Text {
  people = edition.story.people
  what = match flaw {
    :confession(speaker) => "{people[speaker].name} confesses"
    :never_true(speaker) => "{people[speaker].name}’s statement can never be true"
    :echo(earlier, later) => "{people[earlier].name} and {people[later].name} say the same thing"
  }

  advice = if options.from is none { "; try another seed" } else { "" }
  "whodunit: warning: in case {edition.case_number}, {what}{advice}"
}

fn warn_of_flaws(edition: Edition, options: Options) {
  // It warns just when someone confesses, says what can never be true or echoes another.
  claim if each_allows_innocence(edition.key.puzzle())
      and nobody_echoes_another(edition.key.puzzle()) {
    io.print_error never called
  } else {
    io.print_error called
  }

  for flaw in flaws(edition.key.puzzle()) { io.print_error(warning(edition, flaw, options)) }
}

fn show_seed(edition: Edition, seed: Seed) {
  claim io.print_error.calls.size == 1

  io.print_error("whodunit: to make case {edition.case_number} again, give --seed {seed}")
}
