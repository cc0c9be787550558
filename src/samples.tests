// Helpers that several modules' tests share. Their lengths are in meters.
import ./geometry { Point, meter }
import ./outlines { Outline }
import ./survey { Building, Complexity }

pub fn at(x: Int, y: Int) -> Point { Point { x: x * meter, y: y * meter } }

// A building of 10 m by 10 m, with its south-west corner at (x, y).
pub fn house(x: Int, y: Int, complexity: Complexity = 1) -> Building {
  Building {
    outline: Outline([at(x, y), at(x + 10, y), at(x + 10, y + 10), at(x, y + 10)]),
    complexity,
  }
}
