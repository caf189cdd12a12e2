// The shape of the part of a search that a survey has covered, and the way through it.
//
// Each *layer* lists partial layouts in the order that a walk would reach them, and says where each
// one's children are in the next layer. Some positions are *dead*: they hold no layout, and have no
// children. Layers are kept in *blocks* of 64 positions.
import masks
import ./rows { Row, width, zeros }

pub data Block {
  // A bit for each position that isn't dead, and how many of those the earlier blocks have.
  live: u64 = 0,
  live_before: Int = 0,
  first_child: Int = 0,
  children: Int = 0,
}

pub data Layer {
  // A layer that isn't a space's holds a run's roots, which are the layer above without its dead.
  is_space: Bool,
  // These only grow, so that the next survey can use them again.
  blocks: List<Block> = [],
  ends: List<Row> = [],  // The running totals of each block's children, modulo 256.
  size: Int = 0,
  live: Int = 0,
  // How many positions have all their children in the next layer.
  expanded: Int = 0,
}

pub fn Layer.clear(edit self) { (@size, @live, @expanded) = (0, 0, 0) }

// Adds whole blocks for some more positions, and returns the number of the first block.
pub fn Layer.grow(edit self, positions: Size) -> Size {
  first = @size / width
  count = first + positions.ceil_div(width)
  if count > @blocks.size {
    @blocks.grow_to(count, Block {})
    @ends.grow_to(count, zeros)
  }

  @size = count * width
  first
}

inline fn Layer.live_before(self, position: Size) -> Int {
  if position == 0 { return 0 }
  block = @blocks[(position - 1) / width]
  block.live_before + (block.live <<% (width - 1 - (position - 1) % width)).count_ones()
}

inline fn Layer.children_before(self, position: Size) -> Int {
  if position == 0 { return 0 }
  (number, lane) = ((position - 1) / width, (position - 1) % width)
  (block, ends) = (@blocks[number], @ends[number][..])
  laps = if block.children < 256 { 0 } else { laps_through(@ends[number], lane) }
  block.first_child + 256 * laps + Int(ends[lane])
}

// Counts the times that running totals have wrapped around, up to and including a lane.
simd fn laps_through(ends: Row, lane: Size) -> Int {
  starts = rows.shifted(ends, 1)
  (masks.bitmask_x64(k => ends[k] < starts[k]) <<% (width - 1 - lane)).count_ones()
}

// The way to a later point of a search. On each space in turn, a walk passes over some candidates
// and all that follows from them. On all but the last, it then places the next candidate.
pub data Route { skips: List<Size>, placements: Size }

// Goes as far as `most` placements, or else up to the first layout that wasn't expanded.
pub simd fn route(layers: [Layer], most: Size) -> Route {
  var skips = List<Size>(), placements = 0
  skips.reserve(layers.size)

  // These are the children of the layout that the route has come to, and the placements that it
  // has passed or made in the layers above them.
  var first = 0, end = layers[0].live, above = 0
  for depth, layer in layers {
    var position = first, too_far = min(end, layer.expanded) + 1
    if depth > 0 { too_far = min(too_far, end) }  // Otherwise the parent would have been passed.
    while too_far - position > 1 {
      middle = (position + too_far) / 2
      if placements_before(layers[depth..], middle) is some(below) and above + below <= most {
        (position, placements) = (middle, above + below)
      } else {
        too_far = middle
      }
    }

    if layer.is_space {
      skips.push(layer.live_before(position) - layer.live_before(first))
    }

    if position >= min(end, layer.expanded) or (layer.is_space and placements == most) {
      if not layer.is_space { skips.push(0) }
      break
    }

    if layer.is_space {
      above += layer.live_before(position + 1)
      placements += 1
    }

    (first, end) = (layer.children_before(position), layer.children_before(position + 1))
  }

  Route { skips, placements }
}

// Counts the first layer's layouts before a position, and all that follow from them. Returns none
// if some of those weren't expanded.
inline fn placements_before(layers: [Layer], position: Size) -> Int? {
  var total = 0, end = position
  for layer in layers {
    if end == 0 { break }
    if end > layer.expanded { return none }
    if layer.is_space { total += layer.live_before(end) }
    end = layer.children_before(end)
  }

  total
}
