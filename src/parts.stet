// Cuts a board into parts, for a card or an answer that's too large to read on one page.
import ./board { Board }
import ./outline { Outline }

// Returns the spaces of each part, with the parts in reading order. A column is the spaces whose
// centers line up, so a column of triangles reaches halfway into the next.
pub fn cut(board: Board, most_rows: Size, most_columns: Size) -> List<List<Int>> {
  // Each space is in exactly one part.
  claim is_permutation(joined(result), range_list(0, board.size()))

  spaces = List.filled_by(board.size(), space => space)
  tops = board.tops()
  centers = board.spaces.map(corners => corners.sum(corner => corner.x))
  bands = strips(spaces, tops, most_rows)
  var parts = List<List<Int>>()
  for done, band in bands {
    invariant is_permutation(joined(parts), joined(bands[..done]))

    parts += strips(band, centers, most_columns)
  }

  parts
}

// Spaces with the same position make a line. This shares the lines evenly among as few strips as
// will hold them.
fn strips(spaces: [Int], positions: [Int], most_lines: Size) -> List<List<Int>> {
  claim is_permutation(joined(result), spaces)

  in_order = spaces.sorted_by(space => positions[space])
  lines = in_order.chunks_by(space => positions[space])
  count = lines.size.ceil_div(most_lines)
  var strips = List<List<Int>>(), done = 0
  while done < lines.size {
    invariant done <= lines.size and joined(strips) == lines[..done].flat_map(line => line)

    end = done + (lines.size - done).ceil_div(count - strips.size)
    strips.push(lines[done..end].flat_map(line => copy line))
    done = end
  }

  strips
}

spec fn joined(parts: [List<Int>]) -> [Int] { parts.flat_map(spaces => spaces) }

// Says where a part is, given the board's rows.
pub fn place_text(spaces: [Int], rows: [List<Int>], outline: Outline) -> Text {
  inside = Set.of(spaces)
  (top, bottom) = span_of(rows.map(row => row.any(space => inside.has(space))))
  (left, right) = span_of(rows[top].map(space => inside.has(space)))
  down = "{span_text("Row", top, bottom)} from the top"
  if outline.has_square_tiles() {
    "{down}, and {span_text("column", left, right)} from the left."
  } else {
    "{down}. In row {top + 1}, {span_text("space", left, right)} from the left."
  }
}

fn span_of(are_inside: [Bool]) -> (Int, Int) {
  first = are_inside.find(true) else panic("a part has a space")
  (first, first + are_inside.count(is_inside => is_inside) - 1)
}

fn span_text(noun: Str, first: Int, last: Int) -> Text {
  if first == last { "{noun} {first + 1}" } else { "{noun}s {first + 1} to {last + 1}" }
}
