// The vector loops of a survey, each of which takes a batch of partial layouts 64 at a time.
import masks
import ./lookups { Faces, Lookups, Words, max_word_bytes }
import ./pieces { Twins }
import ./rows { Row, bit_of, blend, count_ones, pick, row, running_totals, width, zeros }
import ./schedule {
  Comparison, Run, Source, Stage, candidate_columns, carried_columns, color_column, edge_columns,
  longest_run, rank_column, root_column, tile_column,
}
import ./tally { Layer }

// This is room enough for all the children of any one block.
pub const capacity = 4096
pub const max_blocks = capacity / width + 2

type Position = Int where 0 <= it <= capacity + width
type Column = [u8; max_blocks * width]

// This is in the root column of a position that holds no layout.
const dead: u8 = 255

// Layouts in the order that a walk would reach them, with a byte in each column.
//
// A *group* is a block of roots. A block of layouts all come from one group, so that a single
// `pick` reads a column of their roots.
pub data Batch {
  columns: List<Column> = [],
  size: Position = 0,
  groups: [u8; max_blocks] = [0; max_blocks],       // The group of each block.
  group_ends: [u16; max_blocks] = [0; max_blocks],  // Where each group's layouts end.
}

pub fn Batch.need_columns(edit self, count: Size) {
  if count > @columns.size { @columns.grow_to(count, [0; max_blocks * width]) }
}

inline fn load(column: Column, at: Position) -> Row { row(k => column[at + k]) }

inline fn store(edit column: Column, at: Position, values: Row) {
  for k in 0..width { column[at + k] = values[k] }
}

// Starts a layout from each of some roots, unless a turn of the board makes its core sort earlier.
pub simd fn Batch.start(edit self, roots: Batch, from: Size, to: Size, turns: [List<Comparison>]) {
  @size = to - from
  for at in from..to by width {
    count = u8(min(to - at, width))
    var lanes = row(k => if u8(k) < count { u8(k) } else { dead })
    for turn in turns {
      var verdicts = lanes
      for comparison in reverse turn {
        colors = load(roots.columns[comparison.column], at)
        turned = load(roots.columns[comparison.turned], at)
        verdicts = row(k => if turned[k] < colors[k] { dead } else { verdicts[k] })
        verdicts = row(k => if turned[k] > colors[k] { lanes[k] } else { verdicts[k] })
      }

      lanes = verdicts
    }

    store(edit @columns[root_column], at - from, lanes)
    @groups[(at - from) / width] = u8(at / width)
  }
}

// Finds each root's word of the unused pieces that have the color in one of its columns.
pub simd fn Batch.find_unused(
  self,
  from: Size,
  to: Size,
  column: Size,
  lookups: Lookups,
  tile_bytes: Size,
  edit unused: [Words],
) {
  for at in from..to by width {
    colors = load(@columns[column], at)
    for byte, tiles_by_bit in lookups.tiles {
      var tiles = [zeros; 8], places = [zeros; 8], found = [zeros; 8]
      for bit in 0..8 {
        tiles[bit] = pick(tiles_by_bit[bit], colors)
        places[bit] = row(k => tiles[bit][k] >> 3)
      }

      for place, bitset in @columns[..tile_bytes] {
        bits = load(bitset, at)
        for bit in 0..8 { found[bit] = blend(places[bit], u8(place), bits, found[bit]) }
      }

      var word = zeros
      for bit in 0..8 {
        wanted = bit_of(tiles[bit])
        word =
          row(k => if found[bit][k] & wanted[k] != 0 { word[k] +% (u8(1) << bit) } else { word[k] })
      }

      all = pick(lookups.all[byte], colors)
      unused[at / width][byte] = row(k => word[k] & all[k])
    }
  }
}

// Works out each layout's candidates for a stage, and counts them in the layouts' layer.
pub simd fn Batch.find_candidates<bytes>(
  edit self,
  stage: Stage,
  lookups: Lookups,
  roots: Batch,
  unused: [Words],
  first_candidates: u32?,
  edit layer: Layer,
) {
  first_block = layer.grow(@size)
  (first, second) = (stage.first.color, (stage.second else stage.first).color)
  has_second = stage.second is not none
  with_edge = lookups.with_edge(stage.first.side, stage.second_edge)
  edit columns = @columns[..]
  var live = layer.live
  for at in 0..@size by width {
    group = Int(@groups[at / width])
    of_root = load(columns[root_column], at)
    colors = colors_from(first, columns, at, roots, group, of_root)

    var candidates = [zeros; bytes]
    if has_second {
      places =
        lookups.word_starts.after(colors, colors_from(second, columns, at, roots, group, of_root))
      for number, words in with_edge {
        for byte in 0..bytes {
          candidates[byte] =
            blend(places.rows, u8(number), pick(words[byte], places.lanes), candidates[byte])
        }
      }
    } else {
      candidates = [[255; width]; bytes]
    }

    if stage.is_filtered {
      for byte in 0..bytes {
        bits = pick(unused[group][byte], of_root)
        candidates[byte] = row(k => candidates[byte][k] & bits[k])
      }
    }

    if at == 0 and first_candidates is some(word) {
      for byte in 0..bytes {
        bits = u8.wrap(word >> (8 * byte))
        candidates[byte] = blend(row(k => u8(k)), 0, [bits; width], candidates[byte])
      }
    }

    var counts = zeros
    for byte in 0..bytes {
      store(edit columns[candidate_columns + byte], at, candidates[byte])
      ones = count_ones(candidates[byte])
      counts = row(k => counts[k] +% ones[k])
    }

    store(edit columns[color_column], at, colors)
    record(edit layer, first_block + at / width, of_root, counts, edit live)
  }

  layer.live = live
}

inline fn colors_from(
  source: Source,
  own: [Column],
  at: Position,
  roots: Batch,
  group: Size,
  of_root: Row,
) -> Row {
  if source.is_in_root {
    pick(load(roots.columns[source.column], group * width), of_root)
  } else {
    load(own[source.column], at)
  }
}

inline fn record(edit layer: Layer, number: Size, of_root: Row, children: Row, edit live: Int) {
  mask = masks.bitmask_x64(k => of_root[k] != dead)
  layer.ends[number] = running_totals(row(k => if of_root[k] != dead { children[k] } else { 0 }))
  edit block = layer.blocks[number]
  (block.live, block.live_before) = (mask, live)
  live += mask.count_ones()
}

// Gives each candidate a position in another batch, with a copy of its parent's columns. Returns
// false if there wasn't room for them all.
pub simd fn Batch.spread<bytes>(
  self,
  stage: Stage,
  edit children: Batch,
  edit layer: Layer,
  first_child: Size,
) -> Bool {
  first_block = layer.size / width - @size.ceil_div(width)
  columns = @columns[..]
  edit copies = children.columns[..carried_columns + stage.carried.size]
  var size = 0, latest_group = @groups[0]
  for at in 0..@size by width {
    group = @groups[at / width]
    size += Int(group != latest_group) * (-size & (width - 1))
    latest_group = group

    number = first_block + at / width
    count = deal(layer.ends[number], capacity - size, (dealt, parents, ranks) => {
      to: Position = size + dealt
      store(edit copies[rank_column], to, ranks)
      store(edit copies[root_column], to, pick(load(columns[root_column], at), parents))
      for column in color_column..candidate_columns + bytes {
        store(edit copies[column], to, pick(load(columns[column], at), parents))
      }

      for i, column in stage.carried {
        store(edit copies[carried_columns + i], to, pick(load(columns[column], at), parents))
      }

      children.groups[to / width] = group
      children.groups[to / width + 1] = group
    }) else {
      (children.size, layer.expanded) = (size, number * width)
      return false
    }

    edit block = layer.blocks[number]
    (block.first_child, block.children) = (first_child + size, count)
    size += count
    children.group_ends[group] = u16(size)
  }

  (children.size, layer.expanded) = (size, layer.size)
  true
}

// Calls `each_row` for every 64 of a block's children, with the number that came before them, their
// parents' lanes, and their ranks among their siblings. Returns the number of children, or none if
// a row would begin beyond `room`.
inline fn deal(totals: Row, room: Int, each_row: fn(Int, Row, Row)) -> Int? {
  if room < 0 { return none }
  var ends = totals, starts = rows.shifted(totals, 1)
  var beyond = masks.bitmask_x64(k => ends[k] >= width)
  if beyond == 0 {
    parents = rows.owners(ends)
    each_row(0, parents, ranks_of(parents, starts))
    return Int(totals[width - 1])
  }

  // The totals wrap around, so only those from `first` up to `last` can be compared with this
  // row's.
  var dealt = 0, first: u8 = 0
  while dealt <= room {
    last = u8(beyond.trailing_zeros())
    parents = rows.owners(row(k => if u8(k) >= last {
      width
    } else if u8(k) >= first {
      ends[k]
    } else {
      0
    }))

    each_row(dealt, parents, ranks_of(parents, starts))
    if beyond == 0 { return dealt + Int(totals[width - 1] % width) }

    (ends, starts) = (row(k => ends[k] -% width), row(k => starts[k] -% width))
    beyond = masks.bitmask_x64(k => ends[k] >= width) & (u64.max_value() <<% last)
    (dealt, first) = (dealt + width, last)
  }

  none
}

inline fn ranks_of(parents: Row, starts: Row) -> Row {
  firsts = pick(starts, parents)
  row(k => u8(k) -% firsts[k])
}

// Places the candidate that each position was spread for, or leaves it dead if its tile isn't
// available.
pub simd fn Batch.place<bytes>(
  edit self,
  stage: Stage,
  lookups: Lookups,
  twins: [Twins],
  roots: Batch,
  tile_bytes: Size,
) {
  table = lookups.faces_by(stage.first.side)
  bitsets = roots.columns[..tile_bytes]
  edit columns = @columns[..carried_columns + stage.earlier_tiles]
  for at in 0..@size by width {
    var bits = load(columns[candidate_columns], at), ranks = load(columns[rank_column], at)
    var skipped = zeros
    for byte in 1..bytes {
      (ones, next) = (count_ones(bits), load(columns[candidate_columns + byte], at))
      bits = row(k => if ranks[k] >= ones[k] { next[k] } else { bits[k] })
      skipped = row(k => if ranks[k] >= ones[k] { u8(8 * byte) } else { skipped[k] })
      ranks = row(k => if ranks[k] >= ones[k] { ranks[k] -% ones[k] } else { ranks[k] })
    }

    in_byte = rows.nth_set_bit(bits, ranks)
    places =
      lookups.face_starts.after(load(columns[color_column], at), row(k => skipped[k] | in_byte[k]))
    var tiles = zeros, edges = [zeros; 3]
    for number, faces in table {
      tiles = blend(places.rows, u8(number), pick(faces.tiles, places.lanes), tiles)
      for edge in 0..3 {
        edges[edge] =
          blend(places.rows, u8(number), pick(faces.edges[edge], places.lanes), edges[edge])
      }
    }

    store(edit columns[tile_column], at, tiles)
    for edge in 0..3 { store(edit columns[edge_columns + edge], at, edges[edge]) }

    group = Int(@groups[at / width])
    count = u8(min(Int(@group_ends[group]) - at, width))
    of_root = load(columns[root_column], at)
    var lanes = row(k => if u8(k) < count { of_root[k] } else { dead })
    for earlier in columns[carried_columns..] {
      used = load(earlier, at)
      lanes = row(k => if used[k] == tiles[k] { dead } else { lanes[k] })
    }

    if not stage.is_filtered {
      (tile_places, wanted) = (row(k => tiles[k] >> 3), bit_of(tiles))
      var found = zeros
      for place, bitset in bitsets {
        found = blend(tile_places, u8(place), pick(load(bitset, group * width), of_root), found)
      }

      lanes = row(k => if found[k] & wanted[k] == 0 { dead } else { lanes[k] })
    }

    for pair in twins {
      (earlier, later) = (u8(pair.earlier), u8(pair.later))
      in_root = pick(load(bitsets[earlier / 8], group * width), of_root)
      bit = u8(1) << (earlier % 8)
      var too_soon = blend(tiles, later, in_root, zeros)
      for used in columns[carried_columns..] {
        too_soon = blend(load(used, at), earlier, zeros, too_soon)
      }

      lanes = row(k => if too_soon[k] & bit != 0 { dead } else { lanes[k] })
    }

    store(edit columns[root_column], at, lanes)
  }
}

// Adds the layouts that have reached the end of a run to the next run's roots. Returns false if
// there wasn't room for them all.
pub simd fn Batch.finish(
  self,
  run: Run,
  roots: Batch,
  tile_bytes: Size,
  edit next: Batch,
  edit layer: Layer,
) -> Bool {
  first_block = layer.grow(@size)
  var live = layer.live
  for at in 0..@size by width {
    record(
      edit layer,
      first_block + at / width,
      load(@columns[root_column], at),
      [1; width],
      edit live,
    )
  }

  layer.live = live
  edit copies = next.columns[..]
  for at in 0..@size by width {
    number = first_block + at / width
    edit block = layer.blocks[number]
    if block.live_before > capacity - width {
      (next.size, layer.expanded) = (block.live_before, number * width)
      return false
    }

    to: Position = block.live_before
    block.first_child = to
    parents = rows.owners(layer.ends[number])
    of_root = pick(load(@columns[root_column], at), parents)
    from: Position = Int(@groups[at / width]) * width
    for byte in 0..tile_bytes {
      store(edit copies[byte], to, pick(load(roots.columns[byte], from), of_root))
    }

    for i, column in run.kept {
      store(edit copies[tile_bytes + i], to, pick(load(roots.columns[column], from), of_root))
    }

    for i, column in run.added {
      store(
        edit copies[tile_bytes + run.kept.size + i],
        to,
        pick(load(@columns[column], at), parents),
      )
    }
  }

  (next.size, layer.expanded) = (live, layer.size)
  true
}

// Takes the tiles that new roots have in some of their columns out of their bitsets.
pub simd fn Batch.use_tiles(edit self, tile_bytes: Size, first_column: Size, count: Size) {
  use_tiles_in(
    edit @columns[..tile_bytes],
    @columns[tile_bytes..][first_column - tile_bytes..][..count],
    @size,
  )
}

inline fn use_tiles_in(edit bitsets: [Column], used: [Column], size: Position) {
  for at in 0..size by width {
    // Taking a tile out twice does no harm, so the last one fills out each four.
    for first in 0..used.size by 4 {
      var places = [zeros; 4], bits = [zeros; 4]
      for i in 0..4 {
        tiles = load(used[min(first + i, used.size - 1)], at)
        (places[i], bits[i]) = (row(k => tiles[k] >> 3), bit_of(tiles))
      }

      for place, edit bitset in bitsets {
        var left = load(bitset, at)
        for i in 0..4 {
          left = blend(places[i], u8(place), row(k => left[k] & ~bits[i][k]), left)
        }

        store(edit bitset, at, left)
      }
    }
  }
}
