import ./helpers { board_of }

fn spaces_by_run(board_name: Str) -> List<List<Int>> {
  Schedule.new(board_of(board_name)).runs.map(run => run.stages.map(stage => Int(stage.space)))
}

test "the runs are the sides of the spiral" {
  expect spaces_by_run("4x4") == [[1, 2, 3], [4, 5], [6, 7, 8], [9, 10, 11], [12, 13, 14, 15]]
  expect spaces_by_run("hexagon-1") == [[1, 2], [3, 4, 5]]
  expect spaces_by_run("1x1").is_empty()
}

// Numbers each edge by its first slot.
fn edge_at(board: Board, slot: Int) -> Int { min(slot, board.across[slot] else slot) }

test "moving the columns as the schedule says brings each contact its own edge" {
  board = board_of(each("2x1", "1x7", "5x4", "5x5", "12x12", "triangle-5", "hexagon-3"))
  schedule = Schedule.new(board)
  unused_tiles = List.filled(schedule.tile_bytes, -1)
  var root = unused_tiles + List.filled_by(board.sides, slot => slot)
  for run in schedule.runs {
    var own = List.filled(carried_columns, -1)
    for stage in run.stages {
      first_slot = stage.space * board.sides
      for contact in [stage.first, stage.second else stage.first] {
        Source { is_in_root, column } = contact.color
        found = if is_in_root { root[column] } else { own[column] }
        expect found == edge_at(board, first_slot + contact.side)
      }

      own = List.filled(carried_columns, -1) + stage.carried.map(column => own[column])
      for edge in stage.edges {
        side = (stage.first.side + 1 + edge) % board.sides
        own[edge_columns + edge] = edge_at(board, first_slot + side)
      }
    }

    root =
      unused_tiles + run.kept.map(column => root[column]) + run.added.map(column => own[column])
  }
}
