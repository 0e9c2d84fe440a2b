// A lost key is made again from its case number, perhaps years later, so what a case number makes
// is pinned here. To see what has changed, compare a case with one from an earlier build.
import codec
import sha256 { sha256 }
import ./plain_text { plain_text }

// Has the largest seed that a run picks for itself, and the largest that can be typed.
fn pinned_editions(suspect_count: SuspectCount, liar_count: LiarCount) -> List<Edition> {
  seeds = List.filled_by(20, seed => seed) + [999_999_999, Int.max_value()]
  seeds.map(seed => make_edition(Recipe { seed, suspect_count, liar_count }))
}

fn digest(parts: [Text]) -> Text { codec.hex(sha256(parts.join("\n"))[..6]) }

// The digests of the text, the faces and the saved pages. A new layout changes only the last.
fn digests(suspect_count: SuspectCount, liar_count: LiarCount) -> (Text, Text, Text) {
  editions = pinned_editions(suspect_count, liar_count)
  looks = editions.flat_map(week => week.looks)
  (
    digest(editions.map(week => plain_text(week))),
    digest(looks.map(look => look.portrait(0, 0, 50).text())),
    digest(editions.map(week => week.puzzle_svg() + week.key_svg())),
  )
}

test digests {
  3, 1 => ("8079acfe2b41", "69d8c5460754", "5c30aa65207b")
  3, 2 => ("4fe0784c1856", "69d8c5460754", "a14ee6d7645c")
  4, 1 => ("7717f49f9a56", "29757f5725d7", "4a00dbd86c2a")
  4, 2 => ("7fef72b6f1dd", "29757f5725d7", "390a270dfbe6")
  4, 3 => ("963014c33962", "29757f5725d7", "5a2d348c5039")
  5, 1 => ("863ef990bd9c", "5132966c9284", "f628ee107f5e")
  5, 2 => ("2ae15e090f9b", "5132966c9284", "b79ec1102672")
  5, 3 => ("dca0a14bf631", "5132966c9284", "8440ac962f48")
  5, 4 => ("b4c0f503583a", "5132966c9284", "1fd477a158bf")
  6, 1 => ("40093ee59afe", "fc7d888cb230", "ddeef6d0aef4")
  6, 2 => ("5e72d79c52a2", "fc7d888cb230", "8afb53ae0eb0")
  6, 3 => ("7d06f8d30499", "fc7d888cb230", "d7f97c270a0c")
  6, 4 => ("be9812d635a5", "fc7d888cb230", "3bc11c1c1c93")
  6, 5 => ("9adf9f370b44", "fc7d888cb230", "d9e75cebc512")
}
