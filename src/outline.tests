test "a board's name reads back" {
  name = each("1x1", "5x4", "64x64", "4096x1", "triangle-64", "hexagon-26")
  expect Outline.parse(name).name() == name
}

test "a name that isn't a board's is refused" {
  name = each("", "5", "x", "5x", "0x3", "-2x3", "+2x3", "2x2x2", "triangle-", "circle-3")
  expect Outline.parse(name) fails :unknown
}

test "a board with too many tiles is refused" {
  name = each("65x64", "4097x1", "triangle-65", "hexagon-27", "99999999999999999999x1")
  expect Outline.parse(name) fails :too_large
}

test "there's a space for each tile" {
  side = each(1..=5)
  outline: Outline = each(:rectangle(side, 3), :triangle(side), :hexagon(side))
  expect Set.of(outline.spaces()).size == outline.tile_count()
  expect outline.spaces().size == outline.tile_count()
}
