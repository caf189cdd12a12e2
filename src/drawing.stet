// Draws a tile in SVG, as a colored wedge for each edge around the tile's number.
import markup
import ./notation
import ./puzzle { Color }

// A triangle's height, if its edge is 1.
pub const triangle_height = 0.866_025_403_784_438_6

// Where a tile is drawn, in millimeters. The angle is in degrees, clockwise from where the tile's
// first edge is on top.
pub data Spot { x: F64, y: F64, edge: F64, angle: Int }

// The angle of a triangle that points up, whose first edge is on the left.
pub const pointing_up = -60

// The colors that are easiest to tell apart come first, since most sets only need a dozen.
const palette: List<Int> = [
  0xe53935, 0xfdd835, 0x1e63d6, 0x2e9e4f, 0xfb8c00, 0x7b2cbf, 0x4fd5ee, 0xf8a5c8, 0x7a4a24,
  0xb5e655, 0x14235c, 0xa8adb3, 0xd626a8, 0x00796b, 0xfff1c9, 0x222222, 0xc5b3f5, 0x7d0f27,
  0xb2f5d6, 0x7f7f12, 0xd9ad7c, 0x52677a, 0x8fb8ff, 0x14451f, 0xff7f6b, 0xa0708f,
]

// What's written on a tile. The sizes are in hundredths of its edge.
data Lettering { letter_size: Int, badge_radius: Int, label: Text, label_size: Int }

fn lettering(number: Int, sides: Int) -> Lettering {
  (letter_size, badge_radius) = if sides == 4 { (16, 12) } else { (12, 9) }

  // The period tells a 6 from a 9.
  label = "{number}."
  label_size = 3 * badge_radius / max(label.size, 3)
  Lettering { letter_size, badge_radius, label, label_size }
}

// Returns the size of the smallest type on the tiles up to a number, in hundredths of an edge.
pub fn smallest_type(highest_number: Int, sides: Int) -> Int {
  last = lettering(highest_number, sides)
  min(last.letter_size, last.label_size)
}

// The tile is drawn around its center with edges of 100 units, and then scaled.
pub fn tile(number: Int, colors: [Color], spot: Spot) -> Html {
  to_edge = center_to_edge(colors.size)
  Lettering { letter_size, badge_radius, label, label_size } = lettering(number, colors.size)
  corners = "0,0 -50,{(-to_edge).to_fixed(2)} 50,{(-to_edge).to_fixed(2)}"
  baseline = (F64(letter_size) + 2.0 - to_edge).to_fixed(2)

  // Each edge has a letter too, for those who can't tell the colors apart.
  var wedges = List<Html>()
  for side, color in colors {
    angle = spot.angle + side * 360 / colors.size
    rgb = rgb_of(color)
    wedges.push("""
      <g transform="rotate({angle})"><polygon points="{corners}" fill="#{rgb.hex(6)}" stroke="#111" stroke-width="0.6"/><text y="{baseline}" font-size="{letter_size}" fill="{ink_on(rgb)}">{notation.color_name(color)}</text></g>
      """)
  }

  place =
    "translate({spot.x.to_fixed(3)} {spot.y.to_fixed(3)}) scale({(spot.edge / 100.0).to_fixed(6)})"
  """
    <g transform="{place}" text-anchor="middle" font-weight="bold" stroke-linejoin="round">{wedges}<circle r="{badge_radius}" fill="#fff" stroke="#111" stroke-width="0.6"/><text y="{label_size / 3}" font-size="{label_size}">{label}</text></g>

    """
}

// Draws the edges of the space where a tile would lie.
pub fn outline(sides: Int, spot: Spot) -> Html {
  (x, y) = (-spot.edge / 2.0, -spot.edge * center_to_edge(sides) / 100.0)
  corners = List.filled_by(sides, side => {
    angle = F64(spot.angle + side * 360 / sides).to_radians()
    (sin, cos) = (angle.sin(), angle.cos())
    "{(spot.x + x * cos - y * sin).to_fixed(3)},{(spot.y + x * sin + y * cos).to_fixed(3)}"
  })

  """
    <polygon points="{corners.join(" ")}" fill="none" stroke="#111" stroke-width="0.2" stroke-linejoin="round"/>

    """
}

// This is in hundredths of an edge.
fn center_to_edge(sides: Int) -> F64 {
  if sides == 4 { 50.0 } else { 100.0 * triangle_height / 3.0 }
}

// Beyond the palette, multiplying by an odd number scatters the colors and never repeats one.
fn rgb_of(color: Color) -> Int { palette.get(color) else (Int(color) * 0x9e3779 % 0x100_0000) }

fn ink_on(rgb: Int) -> Str {
  brightness = 299 * (rgb >> 16) + 587 * ((rgb >> 8) & 0xff) + 114 * (rgb & 0xff)
  if brightness > 140_000 { "#111" } else { "#fff" }
}
