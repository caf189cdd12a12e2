// The vector loops of a survey, each of which takes a batch of partial layouts 64 at a time.
import masks
import ./lookups { Lookups, Words }
import ./pieces { Twins }
import ./rows {
  Row, Rows, abreast, bit_of, blend, byte_of, count_ones, each_lane, each_row, filled, look_up,
  pick, row, running_totals, width, zeros,
}
import ./schedule {
  Comparison, Run, Source, Stage, candidate_columns, carried_columns, color_column, edge_columns,
  rank_column, root_column, tile_column,
}
import ./tally { Layer }

// This is room enough for all the children of any one block.
pub const capacity = 4096
pub const max_blocks = capacity / width + 1 + abreast

type Position = Int where 0 <= it <= capacity + width
type Column = [u8; max_blocks * width]
type Group = u8 where it <= capacity / width + 1
type Groups = [Group; max_blocks + 1]

// This is in the root column of a position that holds no layout.
const dead: u8 = 255

// Layouts in the order that a walk would reach them, with a byte in each column.
//
// A *group* is a block of roots. A block of layouts all come from one group, so that a single
// `pick` reads a column of their roots.
pub data Batch {
  columns: List<Column>,
  size: Position = 0,
  groups: Box<Groups> = Box.of([0; max_blocks + 1]),             // The group of each block.
  group_ends: Box<[u16; max_blocks]> = Box.of([0; max_blocks]),  // Where each group's layouts end.
}

// Room that isn't used takes no memory, but a list that outgrows its room leaves a copy behind.
pub fn Batch.new(most_columns: Size) -> Batch {
  var columns = List<Column>()
  columns.reserve(most_columns)
  Batch { columns }
}

// Columns are only made as they're needed, since most surveys never come to the later runs.
pub fn Batch.need_columns(edit self, count: Size) {
  if count > @columns.size { @columns.grow_to(count, [0; max_blocks * width]) }
}

inline fn load_row(column: Column, at: Position) -> Row { row(k => column[at + k]) }

inline fn load(column: Column, at: Position) -> Rows {
  each_lane((r, k) => column[at + r * width + k])
}

inline fn store(edit column: Column, at: Position, values: Rows) {
  for r in 0..abreast {
    for k in 0..width { column[at + r * width + k] = values[r][k] }
  }
}

// For each row, the start of a block, and a lane of that block for each of the row's own.
data Picks { blocks: [Position; abreast], lanes: Rows }

inline fn Picks.from(self, column: Column) -> Rows {
  each_row(r => pick(load_row(column, @blocks[r]), @lanes[r]))
}

inline fn positions(position: fn(rows.RowNumber) -> Position) -> [Position; abreast] {
  var made: [Position; abreast] = [0; abreast]
  for r in 0..abreast { made[r] = position(r) }
  made
}

// Returns where the roots are for the blocks from a position on.
inline fn groups_at(groups: Groups, at: Position) -> [Position; abreast] {
  positions(r => Int(groups[at / width + r]) * width)
}

// The rows are stored in order, so each may overwrite the unused end of the one before.
inline fn scatter(edit column: Column, starts: [Position; abreast], values: Rows) {
  for r in 0..abreast {
    at = starts[r]
    for k in 0..width { column[at + k] = values[r][k] }
  }
}

// Starts a layout from each of some roots, unless a turn of the board makes its core sort earlier.
pub simd fn Batch.start(edit self, roots: Batch, from: Size, to: Size, turns: [List<Comparison>]) {
  @size = to - from
  for at in from..to by abreast * width {
    var lanes = each_row(r => {
      count = u8((to - at - r * width).clamp(0, width))
      row(k => if u8(k) < count { u8(k) } else { dead })
    })

    for turn in turns {
      var verdicts = lanes
      for comparison in reverse turn {
        colors = load(roots.columns[comparison.column], at)
        turned = load(roots.columns[comparison.turned], at)
        verdicts =
          each_lane((r, k) => if turned[r][k] < colors[r][k] { dead } else { verdicts[r][k] })
        verdicts = each_lane((r, k) => if turned[r][k] > colors[r][k] {
          lanes[r][k]
        } else {
          verdicts[r][k]
        })
      }

      lanes = verdicts
    }

    store(edit @columns[root_column], at - from, lanes)
    for r in 0..abreast {
      @groups.value[(at - from) / width + r] = u8(min(at / width + r, to / width))
    }
  }
}

// Finds each root's word of the unused pieces that have the color in one of its columns.
pub simd fn Batch.find_unused(
  self,
  from: Size,
  to: Size,
  column: Size,
  lookups: Lookups,
  edit unused: Batch,
) {
  for at in from..to by abreast * width {
    colors = load(@columns[column], at)
    var word = filled(0)
    for bit, tiles in lookups.tiles {
      (places, wanted) = (look_up(tiles.bytes, colors), look_up(tiles.bits, colors))
      first = lookups.first_bytes[bit]
      var found = load(@columns[first], at)
      for place in Int(first) + 1..=Int(lookups.last_bytes[bit]) {
        found = blend(places, u8(place), load(@columns[place], at), found)
      }

      value = u8(1) << (bit % 8)
      word = each_lane((r, k) => if found[r][k] & wanted[r][k] != 0 {
        word[r][k] +% value
      } else {
        word[r][k]
      })

      if bit % 8 == 7 or bit + 1 == lookups.tiles.size {
        store(edit unused.columns[bit / 8], at, word)
        word = filled(0)
      }
    }
  }
}

// Works out each layout's candidates for a stage, and counts them in the layouts' layer. If the
// first layout is on a walk's path, it only gets the candidates that the walk has left.
pub simd fn Batch.find_candidates<bytes>(
  edit self,
  stage: Stage,
  lookups: Lookups,
  roots: Batch,
  unused: Batch,
  screen: [Words],
  first_candidates: u32?,
  edit layer: Layer,
) {
  require @columns.size >= carried_columns

  first_block = layer.grow(@size, has_barren: not screen.is_empty())
  (first, second) = (stage.first.color, (stage.second else stage.first).color)
  has_second = stage.second is not none
  with_edge = lookups.with_edge(stage.first.side, stage.second_edge)
  screened_by = stage.screening?.color else first
  unused_bytes = unused.columns[..bytes]
  edit columns = @columns[..]
  for at in 0..@size by abreast * width {
    of_root = Picks { blocks: groups_at(@groups.value, at), lanes: load(columns[root_column], at) }
    colors = colors_from(first, columns, at, roots, of_root)
    store(edit columns[color_column], at, colors)

    var candidates = [filled(255); bytes]
    if has_second {
      others = colors_from(second, columns, at, roots, of_root)
      candidates = read_words<bytes>(with_edge, lookups.word_starts.places(colors, others))
    }

    if stage.is_filtered {
      for byte in 0..bytes {
        bits = of_root.from(unused_bytes[byte])
        candidates[byte] = each_lane((r, k) => candidates[byte][r][k] & bits[r][k])
      }
    }

    if at == 0 and first_candidates is some(word) {
      for byte in 0..bytes {
        bits = u8.wrap(word >> (8 * byte))
        candidates[byte][0] = row(k => if u8(k) == 0 { bits } else { candidates[byte][0][k] })
      }
    }

    if not screen.is_empty() {
      others = colors_from(screened_by, columns, at, roots, of_root)
      kept = read_words<bytes>(screen, lookups.word_starts.places(colors, others))
      var barren = filled(0)
      for byte in 0..bytes {
        ones = count_ones(each_lane((r, k) => candidates[byte][r][k] & ~kept[byte][r][k]))
        barren = each_lane((r, k) => barren[r][k] +% ones[r][k])
        candidates[byte] = each_lane((r, k) => candidates[byte][r][k] & kept[byte][r][k])
      }

      record_barren(
        edit layer,
        first_block + at / width,
        blend(of_root.lanes, dead, filled(0), barren),
      )
    }

    var counts = filled(0)
    for byte in 0..bytes {
      store(edit columns[candidate_columns + byte], at, candidates[byte])
      ones = count_ones(candidates[byte])
      counts = each_lane((r, k) => counts[r][k] +% ones[r][k])
    }

    record(edit layer, first_block + at / width, of_root.lanes, counts)
  }
}

inline fn read_words<bytes>(pages: [Words], places: rows.Places) -> [Rows; bytes] {
  var words = [filled(0); bytes]
  for byte in 0..bytes { words[byte] = places.read_first(pages[0][byte]) }
  for page in 1..pages.size {
    for byte in 0..bytes {
      words[byte] = places.read(page, pages[page][byte], words[byte])
    }
  }

  words
}

inline fn record_barren(edit layer: Layer, first_block: Size, counts: Rows) {
  totals = running_totals(counts)
  for r in 0..abreast {
    (ends, own) = (totals[r], counts[r])
    layer.barren_ends[first_block + r] = ends
    layer.blocks[first_block + r].barren_before = u32(layer.barren)
    laps = masks.bitmask_x64(k => ends[k] < own[k]).count_ones()
    layer.barren += 256 * laps + Int(ends[width - 1])
  }
}

inline fn colors_from(
  source: Source,
  own: [Column],
  at: Position,
  roots: Batch,
  of_root: Picks,
) -> Rows {
  if source.is_in_root {
    of_root.from(roots.columns[source.column])
  } else {
    load(own[source.column], at)
  }
}

// Notes which positions of some blocks are live, and how many children each of those has.
inline fn record(edit layer: Layer, first_block: Size, of_root: Rows, children: Rows) {
  totals = running_totals(blend(of_root, dead, filled(0), children))
  edit ends = layer.ends[first_block..first_block + abreast]
  edit blocks = layer.blocks[first_block..first_block + abreast]
  var live = layer.live
  for r in 0..abreast {
    lanes = of_root[r]
    mask = masks.bitmask_x64(k => lanes[k] != dead)
    ends[r] = totals[r]
    (blocks[r].live, blocks[r].live_before) = (mask, u32(live))
    live += mask.count_ones()
  }

  layer.live = live
}

// A *window* is up to 64 children of one block. It has the block's position, and its own.
data Window { from: Position = 0, to: Position = 0 }

// All but the last of a block's windows are full.
const max_windows = 2 * max_blocks

// How a batch's children are dealt out.
pub type Deal {
  count: Size = 0,
  windows: [Window; max_windows] = [Window {}; max_windows],
  // In each parent's lane, the window's lanes where its children start and end.
  starts: [Row; max_windows] = [zeros; max_windows],
  ends: [Row; max_windows] = [zeros; max_windows],
}

pub fn Deal.new() -> Box<Deal> { Box.of(Deal {}) }

// Gives each candidate a position in another batch, which will begin at `first_child` in its layer.
// If there isn't room for them all, the later blocks are left unexpanded.
pub simd fn Deal.plan(
  edit self,
  parents: Batch,
  edit children: Batch,
  edit layer: Layer,
  first_child: Size,
) {
  first_block = layer.size / width - parents.size.ceil_div(width)
  var size = 0, latest_group = parents.groups.value[0], window_count = 0
  layer.expanded = layer.size
  for at in 0..parents.size by width {
    // Another group starts another block.
    group = parents.groups.value[at / width]
    size += Int(group != latest_group) * (-size & (width - 1))
    latest_group = group

    number = first_block + at / width
    count = cut_into_windows(layer.ends[number], capacity - size, (dealt, starts, ends) => {
      to: Position = size + dealt
      @windows[window_count] = Window { from: at, to }
      @starts[window_count] = starts
      @ends[window_count] = ends
      window_count += 1
      children.groups.value[to / width] = group
      children.groups.value[to / width + 1] = group
    }) else {
      layer.expanded = number * width
      children.group_ends.value[group] = u16(size)
      break
    }

    edit block = layer.blocks[number]
    (block.first_child, block.children) = (u32(first_child + size), u32(count))
    size += count
    children.group_ends.value[group] = u16(size)
  }

  // The loops that go several rows abreast run on into these, where every position is dead.
  for r in 0..abreast - 1 {
    children.groups.value[size.ceil_div(width) + r] = latest_group
    @windows[window_count + r] = Window { to: size }
  }

  (children.size, @count) = (size, window_count)
}

// Calls `add` for each of a block's windows, with the number of children that came before it.
// Returns the number of children, or none if a window would begin beyond `room`.
inline fn cut_into_windows(totals: Row, room: Int, add: fn(Int, Row, Row)) -> Int? {
  if room < 0 { return none }
  var starts = rows.shifted(totals, 1), ends = totals
  var beyond = masks.bitmask_x64(k => ends[k] >= width)
  if beyond == 0 {
    add(0, starts, ends)
    return Int(totals[width - 1])
  }

  // The totals wrap around, so only those from `first` up to `last` are known to be in this window.
  var dealt = 0, first: u8 = 0
  while dealt <= room {
    last = u8(beyond.trailing_zeros())
    from_first = row(k => if u8(k) < first { 0 } else { ends[k] })
    add(dealt, starts, row(k => if u8(k) < last { from_first[k] } else { width }))
    if beyond == 0 { return dealt + Int(totals[width - 1] % width) }

    (starts, ends) = (row(k => starts[k] -% width), row(k => ends[k] -% width))
    beyond = masks.bitmask_x64(k => ends[k] >= width) & (u64.max_value() <<% last)
    (dealt, first) = (dealt + width, last)
  }

  none
}

// Gives each child its rank among its siblings, and a copy of its parent's columns.
pub simd fn Deal.spread<bytes>(self, stage: Stage, batch: Batch, edit children: Batch) {
  require batch.columns.size >= carried_columns

  columns = batch.columns[..]
  edit copies = children.columns[..carried_columns + stage.carried.size]
  for first in 0..@count by abreast {
    windows = @windows[first..first + abreast]
    to = positions(r => windows[r].to)
    lanes = rows.owners(each_row(r => @ends[first + r]))
    parents = Picks { blocks: positions(r => windows[r].from), lanes }
    eldest = each_row(r => pick(@starts[first + r], lanes[r]))
    scatter(edit copies[rank_column], to, each_lane((r, k) => u8(k) -% eldest[r][k]))
    scatter(edit copies[root_column], to, parents.from(columns[root_column]))
    for column in color_column..candidate_columns + bytes {
      scatter(edit copies[column], to, parents.from(columns[column]))
    }

    for i, column in stage.carried {
      scatter(edit copies[carried_columns + i], to, parents.from(columns[column]))
    }
  }
}

// Places the candidate that each position was spread for, or leaves it dead if its tile isn't
// available.
pub simd fn Batch.place<bytes>(
  edit self,
  stage: Stage,
  lookups: Lookups,
  twins: [Twins],
  roots: Batch,
  tile_bytes: Size,
) {
  table = lookups.faces_by(stage.first.side)
  bitsets = roots.columns[..tile_bytes]
  edit columns = @columns[..carried_columns + stage.earlier_tiles]
  for at in 0..@size by abreast * width {
    places =
      lookups.face_starts.places(load(columns[color_column], at), chosen_bits<bytes>(columns, at))
    var tiles = places.read_first(table[0].tiles)
    for page in 1..table.size { tiles = places.read(page, table[page].tiles, tiles) }
    store(edit columns[tile_column], at, tiles)
    for edge in stage.edges {
      var colors = places.read_first(table[0].edges[edge])
      for page in 1..table.size { colors = places.read(page, table[page].edges[edge], colors) }
      store(edit columns[edge_columns + edge], at, colors)
    }

    of_root = Picks { blocks: groups_at(@groups.value, at), lanes: load(columns[root_column], at) }
    var lanes = each_row(r => {
      count =
        u8((Int(@group_ends.value[@groups.value[at / width + r]]) - at - r * width).clamp(0, width))
      row(k => if u8(k) < count { of_root.lanes[r][k] } else { dead })
    })

    for earlier in columns[carried_columns..] {
      used = load(earlier, at)
      lanes = each_lane((r, k) => if used[r][k] == tiles[r][k] { dead } else { lanes[r][k] })
    }

    if not stage.is_filtered {
      (tile_places, wanted) = (byte_of(tiles), bit_of(tiles))
      var found = filled(0)
      for place, bitset in bitsets {
        found = blend(tile_places, u8(place), of_root.from(bitset), found)
      }

      lanes = each_lane((r, k) => if found[r][k] & wanted[r][k] == 0 { dead } else { lanes[r][k] })
    }

    // A tile has to wait until the identical one before it has been used.
    for pair in twins {
      (earlier, later) = (u8(pair.earlier), u8(pair.later))
      bit = u8(1) << (earlier % 8)
      var too_soon = blend(tiles, later, of_root.from(bitsets[earlier / 8]), filled(0))
      for used in columns[carried_columns..] {
        too_soon = blend(load(used, at), earlier, filled(0), too_soon)
      }

      lanes = each_lane((r, k) => if too_soon[r][k] & bit != 0 { dead } else { lanes[r][k] })
    }

    store(edit columns[root_column], at, lanes)
  }
}

// Returns the bit of each layout's candidates that has its rank.
inline fn chosen_bits<bytes>(columns: [Column], at: Position) -> Rows {
  var bits = load(columns[candidate_columns], at), ranks = load(columns[rank_column], at)
  var skipped = filled(0)
  for byte in 1..bytes {
    (ones, next) = (count_ones(bits), load(columns[candidate_columns + byte], at))
    bits = each_lane((r, k) => if ranks[r][k] >= ones[r][k] { next[r][k] } else { bits[r][k] })
    skipped =
      each_lane((r, k) => if ranks[r][k] >= ones[r][k] { u8(8 * byte) } else { skipped[r][k] })
    ranks = each_lane((r, k) => min(ranks[r][k], ranks[r][k] -% ones[r][k]))
  }

  in_byte = rows.nth_set_bit(bits, ranks)
  each_lane((r, k) => skipped[r][k] | in_byte[r][k])
}

// Adds the layouts that have reached the end of a run to the next run's roots. Returns false if
// there wasn't room for them all.
pub simd fn Batch.finish(
  self,
  run: Run,
  roots: Batch,
  tile_bytes: Size,
  edit next: Batch,
  edit layer: Layer,
) -> Bool {
  first_block = layer.grow(@size, has_barren: false)
  for at in 0..@size by abreast * width {
    record(edit layer, first_block + at / width, load(@columns[root_column], at), filled(1))
  }

  edit copies = next.columns[..]
  for at in 0..@size by abreast * width {
    number = first_block + at / width
    edit blocks = layer.blocks[number..number + abreast]
    if blocks[0].live_before > capacity - abreast * width {
      (next.size, layer.expanded) = (blocks[0].live_before, number * width)
      return false
    }

    to = positions(r => blocks[r].live_before)
    for r in 0..abreast {
      (blocks[r].first_child, blocks[r].children) =
        (blocks[r].live_before, u32(blocks[r].live.count_ones()))
    }

    parents = Picks {
      blocks: positions(r => min(at + r * width, capacity)),
      lanes: rows.owners(each_row(r => layer.ends[number + r])),
    }

    of_root = Picks {
      blocks: groups_at(@groups.value, at),
      lanes: parents.from(@columns[root_column]),
    }

    for byte in 0..tile_bytes {
      scatter(edit copies[byte], to, of_root.from(roots.columns[byte]))
    }

    for i, column in run.kept {
      scatter(edit copies[tile_bytes + i], to, of_root.from(roots.columns[column]))
    }

    for i, column in run.added {
      scatter(edit copies[tile_bytes + run.kept.size + i], to, parents.from(@columns[column]))
    }
  }

  (next.size, layer.expanded) = (layer.live, layer.size)
  true
}

// Takes the tiles that new roots have in some of their columns out of their bitsets.
pub simd fn Batch.use_tiles(edit self, tile_bytes: Size, first_column: Size, count: Size) {
  // Slicing both at `tile_bytes` shows the compiler that the columns being read aren't the ones
  // being edited.
  use_tiles_in(
    edit @columns[..tile_bytes],
    @columns[tile_bytes..][first_column - tile_bytes..][..count],
    @size,
  )
}

inline fn use_tiles_in(edit bitsets: [Column], used: [Column], size: Position) {
  for at in 0..size by width {
    // Taking a tile out twice does no harm, so the last one fills out the rows.
    for first in 0..used.size by abreast {
      tiles = each_row(r => load_row(used[min(first + r, used.size - 1)], at))
      (places, bits) = (byte_of(tiles), bit_of(tiles))
      for place, edit bitset in bitsets {
        gone = blend(places, u8(place), bits, filled(0))
        var left = load_row(bitset, at)
        for r in 0..abreast { left = row(k => left[k] & ~gone[r][k]) }
        for k in 0..width { bitset[at + k] = left[k] }
      }
    }
  }
}
