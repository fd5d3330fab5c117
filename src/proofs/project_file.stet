// What holds partway through reading a project file.
part of project_file

// Whether the draft holds just what has been said so far.
spec fn Draft.is_faithful(self) -> Bool {
  meaning.has_settings(@swatch, @preferences, @said)
    and (@swatch is none or @said.any(line => line is :swatch(_)))
    and are_noted(@settings_given, @said)
    and meaning.has_balls(@balls, @colors, @said)
    and @colors.all(color => not meaning.says_held_double(color.name))
    and lines_of(@yarns) == meaning.yarns_in(@said)
    and are_drafts_of(@pieces, meaning.pieces_in(@said))
}

spec fn are_noted(settings_given: Set<Text>, said: [Statement]) -> Bool {
  every line in said {
    match line {
      :swatch(_) => settings_given.has("swatch")
      :margin(_) => settings_given.has("margin")
      :tail(_) => settings_given.has("tail")
      :carry(_) => settings_given.has("carry")
      :stripes(_) => settings_given.has("stripes")
      else => true
    }
  }
}

spec fn lines_of(drafts: [DraftYarn]) -> [YarnLine] { drafts.map(draft => draft.said) }

spec fn names_by_row(row_lines: [DraftRows]) -> [Text?] {
  row_lines.flat_map(written => range_list(0, written.rows).map(_ => written.color))
}

spec fn are_drafts_of(drafts: [DraftPiece], written: [WrittenPiece]) -> Bool {
  drafts.size == written.size and every at, draft in drafts {
    draft.heading == written[at].heading
      and draft.stitches == written[at].stitches
      and names_by_row(draft.row_lines) == written[at].colors
      and written[at].links == if draft.link is some(given) { [given.link] } else { [] }
  }
}

spec fn are_assembled(pieces: [Placed], drafts: [DraftPiece], colors: [Color]) -> Bool {
  pieces.size <= drafts.size and every at, placed in pieces {
    meaning.is_piece(placed.piece, drafts[at].heading, drafts[at].stitches)
      and meaning.are_as_named(placed.piece.colors, colors, names_by_row(drafts[at].row_lines))
      and if drafts[at].link is some(written) {
        meaning.has_link(pieces[..at], placed, written.link)
      } else {
        at == 0
      }
  }
}
