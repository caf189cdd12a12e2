// The shape of the part of a search that a survey has covered, and the way through it.
//
// Each *layer* lists partial layouts in the order that a walk would reach them, and says where each
// one's children are in the next layer. Some positions are *dead*: they hold no layout, and have no
// children. Barren children are only counted, and have no positions.
import masks
import ./rows { Row, abreast, are_totals_of, total_before, width, zeros }

part proofs/tally

// 64 positions of a layer.
pub data Block {
  // A bit for each position that isn't dead, and how many of those the earlier blocks have.
  live: u64 = 0,
  live_before: u32 = 0,
  barren_before: u32 = 0,
  first_child: u32 = 0,
  children: u32 = 0,
}

// A layer's lists only grow, so that the next survey can use them again.
pub data Layer {
  // One that isn't a space's holds a run's roots, which are the layer above without its dead.
  is_space: Bool,
  blocks: List<Block> = [],
  // The running totals of each block's children, and of its barren ones, modulo 256.
  ends: List<Row> = [],
  barren_ends: List<Row> = [],
  size: Size = 0,
  live: Int = 0,
  barren: Int = 0,
  // How many positions have all their children in the next layer.
  expanded: Size = 0,
}

pub fn Layer.clear(edit self) { (@size, @live, @barren, @expanded) = (0, 0, 0, 0) }

// Adds whole blocks for some more positions, and returns the number of the first block.
pub fn Layer.grow(edit self, positions: Size, has_barren: Bool) -> Size {
  first = @size / width
  count = first + positions.ceil_div(width)
  if count + abreast > @blocks.size {
    @blocks.grow_to(count + abreast, Block {})
    @ends.grow_to(count + abreast, zeros)
  }

  if has_barren and count + abreast > @barren_ends.size {
    @barren_ends.grow_to(count + abreast, zeros)
  }

  @size = count * width
  first
}

// Treats the layer as unexpanded from its first layout on, so that no route places one.
pub fn Layer.stop_at_first_layout(edit self) {
  number = @blocks[..@size / width].find_where(block => block.live != 0) else return
  @expanded = min(@expanded, number * width + @blocks[number].live.trailing_zeros())
}

// Where a point of the walk falls in one layer, and what the layer has before that.
data Cut { position: Size = 0, placements: Int = 0, barren: Int = 0, children: Size = 0 }

inline fn Layer.cut(self, position: Size) -> Cut {
  require position > 0

  (number, lane) = ((position - 1) / width, (position - 1) % width)
  block = @blocks[number]
  live = Int(block.live_before) + count_through(block.live, lane)
  children = if block.children < 256 {
    Int(@ends[number][lane])
  } else {
    total_through(@ends[number], lane)
  }

  barren = if @barren > 0 {
    Int(block.barren_before) + total_through(@barren_ends[number], lane)
  } else {
    0
  }

  Cut {
    position,
    placements: Int(@is_space) * live,
    barren,
    children: Int(block.first_child) + children,
  }
}

inline fn count_through(bits: u64, lane: Size) -> Int {
  proved require lane < width
  claim result == bits_before(bits, lane + 1) by { counting_by_shifts(bits, lane) }

  (bits <<% (width - 1 - lane)).count_ones()
}

spec fn bits_before(bits: u64, end: Int) -> Int {
  if end <= 0 { 0 } else { bits_before(bits, end - 1) + Int(has_bit(bits, end - 1)) }
}

// Returns a lane's running total in full, by counting the times that the row has wrapped around.
inline fn total_through(ends: Row, lane: Size) -> Int {
  proved require lane < width
  claim every counts: Row {
    if are_totals_of(ends, counts) { result == total_before(counts, lane + 1) }
  }

  starts = rows.shifted(ends, 1)
  falls = masks.bitmask_x64(k => ends[k] < starts[k])
  prove every counts: Row {
    if are_totals_of(ends, counts) {
      256 * bits_before(falls, lane + 1) + ends[lane] == total_before(counts, lane + 1)
    }
  } by {
    each_wrap_is_a_fall(counts, ends, falls, lane)
  }

  256 * count_through(falls, lane) + Int(ends[lane])
}

// The way to a later point of a search. On each space in turn, a walk passes over some candidates
// and all that follows from them. On all but the last, it then places the next candidate. Barren
// candidates on those spaces aren't counted here, and the walk passes those that it comes to.
pub data Route { skips: List<Size>, placements: Size }

// Goes as far as `most` placements, or else up to the first layout that wasn't expanded.
pub simd fn route(layers: [Layer], most: Size) -> Route {
  var skips = List<Size>(), placements = 0
  skips.reserve(layers.size)
  var cuts = List.filled(layers.size, Cut {}), trial = List.filled(layers.size, Cut {})

  // The children of the layout that the route has come to go from their layer's cut up to `end`.
  var end = layers[0].live
  var limit = most  // This leaves room for the barren candidates along the way.
  for depth, layer in layers {
    first = cuts[depth]
    var too_far = min(end, layer.expanded) + 1
    if depth > 0 { too_far = min(too_far, end) }  // Otherwise the parent would have been passed.
    while too_far - cuts[depth].position > 1 {
      middle = (cuts[depth].position + too_far) / 2
      if move_cuts(layers, cuts, depth, middle, limit - placements, edit trial)
          is some((passed, unmoved)) {
        placements += passed
        cuts[depth..unmoved].copy_from(trial[depth..unmoved])
      } else {
        too_far = middle
      }
    }

    before = cuts[depth]
    if layer.is_space { skips.push(before.placements - first.placements) }
    if before.position < min(end, layer.expanded) {
      after = layer.cut(before.position + 1)
      limit -= after.barren - before.barren
      if placements + Int(layer.is_space) <= limit {
        placements += Int(layer.is_space)
        end = after.children
        continue
      }
    }

    if not layer.is_space { skips.push(0) }
    break
  }

  Route { skips, placements }
}

// Works out the cuts that follow from moving one layer's on to a position. Returns how many
// placements that passes, and the first layer whose cut stays, or none if it goes too far.
inline fn move_cuts(
  layers: [Layer],
  cuts: [Cut],
  from: Size,
  to: Size,
  most: Int,
  edit moved: [Cut],
) -> (Int, Size)? {
  var passed = 0, position = to
  for depth in from..layers.size {
    if position <= cuts[depth].position { return (passed, depth) }
    if position > layers[depth].expanded { return none }
    cut = layers[depth].cut(position)
    passed += cut.placements - cuts[depth].placements + cut.barren - cuts[depth].barren
    if passed > most { return none }
    moved[depth] = cut
    position = cut.children
  }

  (passed, layers.size)
}
