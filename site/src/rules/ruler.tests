// These measure shapes in the textbook way, and share nothing with the rules that they check.
import ./sea { Point }

pub fn is_inside(x: F64, y: F64, outline: [Point]) -> Bool {
  var crossings = 0
  for i, a in outline {
    b = outline[(i + 1) % outline.size]
    if (F64(a.y) > y) == (F64(b.y) > y) { continue }
    if x < F64(a.x) + (y - F64(a.y)) * F64(b.x - a.x) / F64(b.y - a.y) { crossings += 1 }
  }

  crossings % 2 == 1
}

// Counts the squares of a grid that are inside.
pub fn area(outline: [Point]) -> F64 {
  var squares = 0
  for x in 0..1400 by 8 {
    for y in -400..500 by 8 {
      if is_inside(F64(x), F64(y), outline) { squares += 1 }
    }
  }

  64.0 * F64(squares)
}

pub fn clearance(x: F64, y: F64, outline: [Point]) -> F64 {
  var nearest = F64.infinity()
  for i, a in outline {
    b = outline[(i + 1) % outline.size]
    (run, rise, dx, dy) = (F64(b.x - a.x), F64(b.y - a.y), x - F64(a.x), y - F64(a.y))
    share = ((dx * run + dy * rise) / (run * run + rise * rise)).clamp(0.0, 1.0)
    nearest = min(nearest, (dx - share * run).hypot(dy - share * rise))
  }

  nearest
}

// Walks round a shape, and returns how near it comes to the outline.
pub fn tightest_clearance(shape: [Point], outline: [Point]) -> F64 {
  var tightest = F64.infinity()
  for i, a in shape {
    b = shape[(i + 1) % shape.size]
    for tenth in 0..10 {
      x = F64(a.x) + F64((b.x - a.x) * tenth) / 10.0
      y = F64(a.y) + F64((b.y - a.y) * tenth) / 10.0
      expect is_inside(x, y, outline)
      tightest = min(tightest, clearance(x, y, outline))
    }
  }

  tightest
}
