// Where and how the command saves the pages, and what's left if it can't.
import server/scenarios { CommandResult, power_loss, read_file, run_command, write_file }
import ./edition { Recipe, make_edition }
import ./main { with_tool }

test "saves the pages, and says where" with scenarios {
  with_tool(() => {
    expect run_command("--seed 1 --out week/2")
      == CommandResult { stdout: "week/2/case-1-4-2-puzzle.svg\nweek/2/case-1-4-2-key.svg\n" }
    page = read_file("week/2/case-1-4-2-puzzle.svg") else panic("it wasn't saved")
    expect page.contains(">Caleb didn’t eat the cake.<")
    expect page.contains("Exactly two of the four are lying.")
    expect not page.contains("Ben ate the cake.")

    key = read_file("week/2/case-1-4-2-key.svg") else panic("it wasn't saved")
    expect key.contains(">Ben ate the cake.<") and key.contains("Aiko and Caleb are lying.")
  })
}

test "a page's name has one slash before it, however many the folder's ends with" with scenarios {
  (folder, printed) = each(("week/", "week/"), ("week//", "week/"), ("/", "/"), ("///", "/"))
  with_tool(() => {
    expect run_command("--seed 1 --out {folder}")
      == CommandResult { stdout: "{printed}case-1-4-2-puzzle.svg\n{printed}case-1-4-2-key.svg\n" }
    expect read_file("{printed}case-1-4-2-puzzle.svg") is not none
    expect read_file("{printed}case-1-4-2-key.svg") is not none
  })
}

test "saving again replaces the same case in the current folder, and leaves others alone"
    with scenarios {
  with_tool(() => {
    write_file("case-1-4-2-key.svg", "damaged")
    write_file("case-1-4-3-key.svg", "last week’s")
    expect run_command("--seed 1").exit_code == 0

    key = read_file("case-1-4-2-key.svg") else panic("it wasn't saved")
    expect key.contains(">Ben ate the cake.<")
    expect read_file("case-1-4-3-key.svg") == "last week’s"
  })
}

test "says so if it can't save" with scenarios {
  with_tool(() => {
    write_file("taken", "")
    result = run_command("--out taken")
    expect result.exit_code == 1 and result.stdout == "" and result.stderr.contains("taken")
  })
}

test "if the key can't be saved, there's no puzzle to send to print" with scenarios {
  with_tool(() => {
    write_file("case-1-4-2-key.svg/in-the-way", "")
    result = run_command("--seed 1")
    expect result.exit_code == 1 and result.stderr.contains("case-1-4-2-key.svg")
    expect result.stdout == "" and read_file("case-1-4-2-puzzle.svg") is none
  })
}

test "whatever fails, a saved puzzle is whole and has its key, and success means both"
    with scenarios {
  edition = make_edition(Recipe { seed: 1, suspect_count: 4, liar_count: 2 })
  with_tool(() => {
    result = simulate(() => run_command("--seed 1 --out week"))
    power_loss()

    puzzle_page = read_file("week/case-1-4-2-puzzle.svg")
    if result.exit_code == 0 or result.stdout != "" or puzzle_page is not none {
      expect puzzle_page == edition.puzzle_svg()
      expect read_file("week/case-1-4-2-key.svg") == edition.key_svg()
    }
  })
}
