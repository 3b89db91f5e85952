// Works out what part of the sky to show.
import ./geometry { Point }
import ./rock { Rock }

pub data Bounds { left: Int, top: Int, right: Int, bottom: Int }

// The box around all the rocks, with this much to spare on each side.
pub fn bounds_of(rocks: [Rock], margin: Int) -> Bounds {
  points = rocks.flat_map(rock => rock.shore)
  (xs, ys) = (points.map(point => point.x), points.map(point => point.y))
  Bounds {
    left: (xs.min() else 0) - margin,
    top: (ys.min() else 0) - margin,
    right: (xs.max() else 0) + margin,
    bottom: (ys.max() else 0) + margin,
  }
}

pub fn Bounds.middle(self) -> Point { Point { x: (@left + @right) / 2, y: (@top + @bottom) / 2 } }

// The largest scale at which all of it fits in this many pixels.
pub fn Bounds.scale_to_fit(self, width: F64, height: F64) -> F64 {
  min(width / F64(@right - @left), height / F64(@bottom - @top))
}

pub fn Bounds.contains(self, inner: Bounds) -> Bool {
  @left <= inner.left and @top <= inner.top and inner.right <= @right and inner.bottom <= @bottom
}
