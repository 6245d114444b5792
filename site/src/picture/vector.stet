// A point or a direction in the picture. East is +x, and south is +y.
pub data Vector { x: F64 = 0.0, y: F64 = 0.0 }
pub Vector is vector

pub fn Vector.new(x: F64, y: F64) -> Vector { Vector { x, y } }
pub fn Vector.length(self) -> F64 { (@x * @x + @y * @y).sqrt() }

// A quarter turn clockwise.
pub fn Vector.turned(self) -> Vector { Vector(-@y, @x) }

pub data Area { center: Vector, width: F64, height: F64 }

pub fn Area.left(self) -> F64 { @center.x - @width / 2.0 }
pub fn Area.right(self) -> F64 { @center.x + @width / 2.0 }
pub fn Area.top(self) -> F64 { @center.y - @height / 2.0 }
pub fn Area.bottom(self) -> F64 { @center.y + @height / 2.0 }

pub fn Area.grown(self, margin: F64) -> Area {
  Area { center: @center, width: @width + 2.0 * margin, height: @height + 2.0 * margin }
}

pub fn Area.has(self, point: Vector) -> Bool {
  @left() <= point.x <= @right() and @top() <= point.y <= @bottom()
}
