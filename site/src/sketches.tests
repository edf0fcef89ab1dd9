// The heights of the points that a path goes through. Arcs are left out, apart from their ends.
fn heights_in(path: Str) -> List<F64> {
  spaced =
    path.replace("M", " ").replace("L", " ").replace("Q", " ").replace("A", " ").replace("Z", " ")
  spaced.words().list().filter_map(word => word.to_float()).filter(y => y < 0.0).map(y => -y)
}

test "a sketch nearly reaches its plant's height, and never pokes through the shelf above" {
  (category, height) = (Category.all[each(0..6)], each(1, 4, 17, 120))
  drawn = sketch(category, height)
  highest = heights_in(drawn.stems + drawn.leaves + drawn.blooms).max() else 0.0
  expect F64(height) * 0.8 <= highest <= F64(height)
}
