// The rules and the drawing share one flat picture of the computer, seen through its open side.
// It's measured in millimeters from the board's top rear corner. x runs toward the front of the
// case, and y runs down.

pub data Point { x: Int, y: Int }
pub data Rect { x: Int, y: Int, width: Int, height: Int }

pub fn Rect.new(x: Int, y: Int, width: Int, height: Int) -> Rect { Rect { x, y, width, height } }

pub fn Rect.around(center: Point, width: Int, height: Int) -> Rect {
  Rect(center.x - width / 2, center.y - height / 2, width, height)
}

pub fn Rect.right(self) -> Int { @x + @width }
pub fn Rect.bottom(self) -> Int { @y + @height }
pub fn Rect.center(self) -> Point { Point { x: @x + @width / 2, y: @y + @height / 2 } }

pub fn Rect.grown(self, margin: Int) -> Rect {
  Rect(@x - margin, @y - margin, @width + 2 * margin, @height + 2 * margin)
}

// Two rectangles that only touch don't overlap.
pub fn Rect.overlaps(self, other: Rect) -> Bool {
  @x < other.right() and other.x < @right() and @y < other.bottom() and other.y < @bottom()
}

pub fn Rect.encloses(self, inner: Rect) -> Bool {
  @x <= inner.x and inner.right() <= @right() and @y <= inner.y and inner.bottom() <= @bottom()
}
