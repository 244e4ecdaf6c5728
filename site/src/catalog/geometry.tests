type Small = Int where 1 <= it <= 6
type Sides = (Small, Small, Small, Small)

fn squares(sides: Sides) -> List<(Int, Int)> {
  (x, y, width, height) = sides
  List.filled_by(width * height, i => (x + i % width, y + i / width))
}

test "overlapping and enclosing agree with counting squares" (a: Sides, b: Sides) {
  (first, second) = (Rect(a.0, a.1, a.2, a.3), Rect(b.0, b.1, b.2, b.3))
  expect first.overlaps(second) == squares(b).any(square => squares(a).has(square))
  expect first.encloses(second) == squares(b).all(square => squares(a).has(square))
}
