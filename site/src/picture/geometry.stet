// Positions and boxes for the picture. The rules use whole numbers, and never see these.

pub data Vector { x: F64 = 0.0, y: F64 = 0.0 }
pub Vector is vector

pub fn Vector.length(self) -> F64 { @x.hypot(@y) }
pub fn Vector.toward(self, other: Vector, share: F64) -> Vector { self + (other - self) * share }

pub fn polar(angle: F64, length: F64) -> Vector {
  Vector { x: angle.cos(), y: angle.sin() } * length
}

pub data Rect { left: F64, top: F64, right: F64, bottom: F64 }

pub fn square(corner: Vector, size: F64) -> Rect {
  Rect { left: corner.x, top: corner.y, right: corner.x + size, bottom: corner.y + size }
}

pub fn square_around(center: Vector, size: F64) -> Rect {
  square(center - Vector { x: size, y: size } / 2.0, size)
}

pub fn Rect.width(self) -> F64 { @right - @left }
pub fn Rect.height(self) -> F64 { @bottom - @top }
pub fn Rect.corner(self) -> Vector { Vector { x: @left, y: @top } }
pub fn Rect.center(self) -> Vector { Vector { x: @left + @right, y: @top + @bottom } / 2.0 }
pub fn Rect.has(self, at: Vector) -> Bool { @left <= at.x < @right and @top <= at.y < @bottom }

pub fn Rect.overlaps(self, other: Rect) -> Bool {
  @left < other.right and other.left < @right and @top < other.bottom and other.top < @bottom
}

pub fn Rect.grown(self, margin: F64) -> Rect {
  Rect {
    left: @left - margin,
    top: @top - margin,
    right: @right + margin,
    bottom: @bottom + margin,
  }
}

pub fn Rect.nearest_to(self, at: Vector) -> Vector {
  Vector { x: min(max(at.x, @left), @right), y: min(max(at.y, @top), @bottom) }
}

// How far `value` is on the way from `from` to `to`, as a share from 0 to 1.
pub fn share(value: F64, from: F64, to: F64) -> F64 {
  ((value - from) / (to - from)).clamp(0.0, 1.0)
}

// Makes a share start and finish gently.
pub fn eased(share: F64) -> F64 { share * share * (3.0 - 2.0 * share) }
