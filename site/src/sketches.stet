// The outlines of each kind of plant, as SVG paths. One unit is an inch, the origin is the bottom
// left of the tray, and up is negative. A sketch reaches its plant's height and goes no higher.
import ../../share/plants { Category }

pub const tray_width = 11.0

pub data Sketch { pots: Text = "", stems: Text = "", leaves: Text = "", blooms: Text = "" }

pub fn sketch(category: Category, height: Int) -> Sketch {
  top = F64(height)
  soil = min(top * 0.3, 2.0 + top * 0.1)
  var drawn = Sketch {}
  if category is :shrub {
    drawn.add_pot(tray_width / 2.0, 3.6, soil)
    drawn.add_bush(soil, top)
    return drawn
  }

  for (x, share) in [(2.2, 0.9), (5.5, 1.0), (8.8, 0.84)] {
    drawn.add_pot(x, 1.55, soil)
    tip = soil + (top - soil) * share
    if category is :grass {
      drawn.add_tuft(x, soil, tip)
    } else {
      drawn.add_stalk(category, x, soil, tip)
    }
  }

  drawn
}

fn Sketch.add_pot(edit self, x: F64, radius: F64, soil: F64) {
  base = radius * 0.76
  @pots += "M{at(x - radius, soil)}L{at(x + radius, soil)}L{at(x + base, 0.0)}L{at(x - base, 0.0)}Z"
}

// A stem with pairs of leaves, and flowers or fruit as suits its kind.
fn Sketch.add_stalk(edit self, category: Category, x: F64, soil: F64, tip: F64) {
  length = tip - soil
  bud = min(1.15, length * 0.26)
  @stems += "M{at(x, soil)}L{at(x, tip - bud)}"
  pairs = (length / 2.4).to_int_clamped(1, 9)
  for pair in 0..pairs {
    y = soil + length * 0.8 * F64(pair) / F64(pairs)
    rise = min(2.3, length * 0.55)
    @leaves += leaf(x, y, -2.0, rise) + leaf(x, y, 2.0, rise)
    if category is :vegetable and pair % 2 == 1 { @blooms += oval(x + 0.9, y, 0.65, 0.65) }
  }

  match category {
    :annual => @blooms += flower(x, tip - bud, bud)
    :perennial => @blooms += oval(x, tip - length * 0.17, bud * 0.7, length * 0.17)
    else => {
      @leaves += leaf(x, tip - bud * 2.0, -1.2, bud * 1.8)
        + leaf(x, tip - bud * 2.0, 1.2, bud * 1.8)
      @blooms += oval(x, tip - bud * 0.5, bud * 0.5, bud * 0.5)
    }
  }
}

fn Sketch.add_tuft(edit self, x: F64, soil: F64, tip: F64) {
  length = tip - soil
  for (lean, share) in [(-2.0, 0.6), (-1.1, 0.85), (0.0, 0.9), (1.1, 0.8), (2.0, 0.65)] {
    @stems += "M{at(x, soil)}Q{at(x, soil + length * share * 0.7)} {at(x + lean, soil + length * share)}"
  }

  @blooms += oval(x, tip - length * 0.13, 0.45, length * 0.13)
}

fn Sketch.add_bush(edit self, soil: F64, top: F64) {
  (middle, radius) = (tray_width / 2.0, (top - soil) * 0.45)
  center = top - radius
  @stems += "M{at(middle, soil)}L{at(middle, center)}"
  @leaves += oval(middle, center, 3.8, radius)
  for side in [-1.0, 1.0] {
    @leaves += oval(middle + side * 2.2, center - radius * 0.25, 2.9, radius * 0.6)
  }

  for (dx, dy) in [
    (-0.8, 0.62), (1.6, 0.28), (-2.4, 0.0), (0.2, -0.25), (3.0, -0.35), (-2.6, -0.55),
  ] {
    @blooms += flower(middle + dx, center + radius * dy, min(1.05, radius * 0.25))
  }
}

fn flower(x: F64, y: F64, radius: F64) -> Text {
  petal = radius * 0.5
  [(0.0, 1.0), (0.95, 0.31), (0.59, -0.81), (-0.59, -0.81), (-0.95, 0.31)]
    .map(((dx, dy)) => oval(x + dx * petal, y + dy * petal, petal, petal))
    .join("")
}

fn leaf(x: F64, y: F64, reach: F64, rise: F64) -> Text {
  "M{at(x, y)}Q{at(x, y + rise)} {at(x + reach, y + rise)}Q{at(x + reach, y)} {at(x, y)}"
}

fn oval(x: F64, y: F64, wide: F64, high: F64) -> Text {
  arc = "A{wide.to_fixed(2)} {high.to_fixed(2)} 0 0 1 "
  "M{at(x - wide, y)}{arc}{at(x + wide, y)}{arc}{at(x - wide, y)}"
}

// A point that's `y` inches above the bottom of the tray.
fn at(x: F64, y: F64) -> Text { "{x.to_fixed(2)} {(-y).to_fixed(2)}" }
