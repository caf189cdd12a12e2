// The shape of the part of a search that a survey has covered, and the way through it.
//
// Each *layer* lists partial layouts in the order that a walk would reach them, and says where each
// one's children are in the next layer. Some positions are *dead*: they hold no layout, and have no
// children. Layers are kept in *blocks* of 64 positions.
import masks
import ./rows { Row, abreast, width, zeros }

pub data Block {
  // A bit for each position that isn't dead, and how many of those the earlier blocks have.
  live: u64 = 0,
  live_before: Int = 0,
  first_child: Int = 0,
  children: Int = 0,
}

pub data Layer {
  // A layer that isn't a space's holds a run's roots, which are the layer above without its dead.
  is_space: Bool,
  // These only grow, so that the next survey can use them again.
  blocks: List<Block> = [],
  ends: List<Row> = [],  // The running totals of each block's children, modulo 256.
  // Barren children have no positions. If there are any, these are their running totals in each
  // block, and how many the earlier blocks have.
  barren_ends: List<Row> = [],
  barren_before: List<Int> = [],
  barren: Int = 0,
  size: Int = 0,
  live: Int = 0,
  // How many positions have all their children in the next layer.
  expanded: Int = 0,
}

pub fn Layer.clear(edit self) { (@size, @live, @barren, @expanded) = (0, 0, 0, 0) }

// Adds whole blocks for some more positions, and returns the number of the first block.
pub fn Layer.grow(edit self, positions: Size) -> Size {
  first = @size / width
  count = first + positions.ceil_div(width)
  if count + abreast > @blocks.size {
    @blocks.grow_to(count + abreast, Block {})
    @ends.grow_to(count + abreast, zeros)
  }

  @size = count * width
  first
}

// Makes room to count barren children in all of the blocks.
pub fn Layer.expect_barren(edit self) {
  if @barren_ends.size < @blocks.size {
    @barren_ends.grow_to(@blocks.size, zeros)
    @barren_before.grow_to(@blocks.size, 0)
  }
}

inline fn Layer.barren_children_before(self, position: Size) -> Int {
  if @barren == 0 or position == 0 { return 0 }
  (number, lane) = ((position - 1) / width, (position - 1) % width)
  @barren_before[number]
    + 256 * laps_through(@barren_ends[number], lane)
    + Int(@barren_ends[number][lane])
}

inline fn Layer.live_before(self, position: Size) -> Int {
  require position > 0

  block = @blocks[(position - 1) / width]
  block.live_before + (block.live <<% (width - 1 - (position - 1) % width)).count_ones()
}

inline fn Layer.children_before(self, position: Size) -> Int {
  require position > 0

  (number, lane) = ((position - 1) / width, (position - 1) % width)
  (block, ends) = (@blocks[number], @ends[number][..])
  laps = if block.children < 256 { 0 } else { laps_through(@ends[number], lane) }
  block.first_child + 256 * laps + Int(ends[lane])
}

// Counts the times that running totals have wrapped around, up to and including a lane.
inline fn laps_through(ends: Row, lane: Size) -> Int {
  starts = rows.shifted(ends, 1)
  (masks.bitmask_x64(k => ends[k] < starts[k]) <<% (width - 1 - lane)).count_ones()
}

// The way to a later point of a search. On each space in turn, a walk passes over some candidates
// and all that follows from them. On all but the last, it then places the next candidate. Barren
// candidates on those spaces aren't counted here, and the walk passes those that it comes to.
pub data Route { skips: List<Size>, placements: Size }

// Where a point of the walk falls in one layer, and how many layouts and barren children are before
// it.
data Cut { position: Size = 0, placements: Int = 0, barren: Int = 0 }

// Goes as far as `most` placements, or else up to the first layout that wasn't expanded.
pub simd fn route(layers: [Layer], most: Size) -> Route {
  var skips = List<Size>(), placements = 0
  skips.reserve(layers.size)
  var cuts = List.filled(layers.size, Cut {}), trial = List.filled(layers.size, Cut {})

  // The children of the layout that the route has come to begin at their layer's cut.
  var end = layers[0].live
  var limit = most  // This leaves room for the barren candidates along the way.
  for depth, layer in layers {
    first = cuts[depth]
    var too_far = min(end, layer.expanded) + 1
    if depth > 0 { too_far = min(too_far, end) }  // Otherwise the parent would have been passed.
    while too_far - cuts[depth].position > 1 {
      middle = (cuts[depth].position + too_far) / 2
      if move_cut(layers[depth..], cuts[depth..], middle, limit - placements, edit trial)
          is some((passed, moved)) {
        placements += passed
        cuts[depth..][..moved].copy_from(trial[..moved])
      } else {
        too_far = middle
      }
    }

    position = cuts[depth].position
    if layer.is_space { skips.push(cuts[depth].placements - first.placements) }
    is_known = position < min(end, layer.expanded)
    if is_known {
      limit -= layer.barren_children_before(position + 1) - cuts[depth].barren
    }

    if not is_known or placements + Int(layer.is_space) > limit {
      if not layer.is_space { skips.push(0) }
      break
    }

    placements += Int(layer.is_space)
    end = layer.children_before(position + 1)
  }

  Route { skips, placements }
}

// Works out the cuts that follow from moving the first layer's on to a position. Returns how many
// placements that passes and how many layers' cuts move, or none if it goes too far.
inline fn move_cut(
  layers: [Layer],
  cuts: [Cut],
  to: Size,
  most: Int,
  edit moved: [Cut],
) -> (Int, Size)? {
  var passed = 0, position = to
  for depth, layer in layers {
    if position <= cuts[depth].position { return (passed, depth) }
    if position > layer.expanded { return none }
    placements = Int(layer.is_space) * layer.live_before(position)
    barren = layer.barren_children_before(position)
    passed += placements - cuts[depth].placements + barren - cuts[depth].barren
    if passed > most { return none }
    moved[depth] = Cut { position, placements, barren }
    position = layer.children_before(position)
  }

  (passed, layers.size)
}
