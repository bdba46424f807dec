fn clip_of(rectangles: [(Int, Int, Int, Int)]) -> Clip {
  areas = rectangles.map(((left, top, width, height)) => Rectangle { left, top, width, height })
  Clip { wants_rest: false, rectangles: areas }
}

fn is_good(rectangles: [(Int, Int, Int, Int)]) -> Bool {
  clip_of(rectangles).is_good_for(Layout(9000, 6500))
}

expect is_good([]) and is_good([(8999, 6499, 1, 1)])
expect not is_good([(8999, 6499, 2, 1)]) and not is_good([(8999, 6499, 1, 2)])
expect not is_good([(0, 0, 0, 5)]) and not is_good([(0, 0, 5, 0)])
expect is_good([(0, 0, 1, 1); 8]) and not is_good([(0, 0, 1, 1); 9])

// Pixels that are in two rectangles count twice.
expect is_good([(0, 0, 4096, 4096)]) and not is_good([(0, 0, 4096, 4096), (0, 0, 1, 1)])
