// Makes a layer from each position's number of children, with -1 for one that's dead.
fn layer_of(children: [Int], is_space: Bool = true) -> Layer {
  var layer = Layer { is_space, expanded: children.size }, first_child: u32 = 0
  for counts in children.chunks(width) {
    number = layer.grow(counts.size, true)
    var block = Block { live_before: u32(layer.live), first_child }
    for lane in 0..width {
      count = counts.get(lane) else -1
      if count >= 0 { block.live |= u64(1) << lane }
      block.children += u32(max(count, 0))
      layer.ends[number][lane] = u8.wrap(block.children)
    }

    layer.blocks[number] = block
    layer.live += block.live.count_ones()
    first_child += block.children
  }

  layer
}

// A walk would place a, a1, a1x, a1y, a2, b and b1.
fn sample() -> List<Layer> {
  [
    layer_of([3, 1]),
    layer_of([1, -1, 1, 1]),
    layer_of([2, 0, 0], false),
    layer_of([0, 0]),
    layer_of([]),
  ]
}

test "a route leads to each point of the walk" {
  expected: List<List<Size>> = [[0], [0, 0], [0, 0, 0], [0, 0, 1], [0, 1], [1], [1, 0], [2]]
  for most, skips in expected {
    expect route(sample(), most) == Route { skips, placements: most }
  }

  expect route(sample(), 100) == Route { skips: [2], placements: 7 }
}

test "a route stops before a layout that wasn't expanded" {
  var layers = sample()
  layers[2].expanded = 1
  expect route(layers, 100) == Route { skips: [0, 1, 0], placements: 5 }
  layers[3].expanded = 1
  expect route(layers, 100) == Route { skips: [0, 0, 1], placements: 3 }
}

test "a block can have more children than a byte counts" {
  layers = [layer_of(List.filled(100, 30)), layer_of(List.filled(3000, 0)), layer_of([])]
  expect route(layers, 90 * 31 + 8) == Route { skips: [90, 7], placements: 90 * 31 + 8 }
}

test "barren children are counted when their parent is passed, and left room for when it's placed" {
  var layers = [layer_of([0, 1]), layer_of([0]), layer_of([])]
  layers[0].barren = 8
  layers[0].barren_ends[0] = rows.row(k => if k == 0 { 5 } else { 8 })
  expect route(layers, 9) == Route { skips: [1], placements: 6 }
  expect route(layers, 10) == Route { skips: [1, 0], placements: 7 }
  expect route(layers, 11) == Route { skips: [2], placements: 11 }
}
