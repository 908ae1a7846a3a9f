const pen = Pen { size: 1.0 }

fn is_close(a: F64, b: F64) -> Bool { (a - b).abs() < 1e-6 }

test "a stem has the pen's width and level ends, however it leans" {
  lean = each(0.0, 40.0, -100.0)
  ribbon = Ribbon(stroke.stem((0.0, 0.0), (lean, 100.0), 1.0, :joined, :joined), pen)
  middle = ribbon.rung(ribbon.length() / 2.0)
  direction = point(lean, 100.0).normalize_or_zero()
  expect is_close(direction.cross(middle.left - middle.right), pen.width(1.0))
  expect ribbon.rungs.all(rung => rung.left.y == rung.right.y)
}

test "a stem's foot lines up with the underside of a bar" {
  upright = Ribbon(stroke.stem((0.0, 0.0), (0.0, 100.0), 1.0, :serif, :serif), pen)
  level = Ribbon(stroke.bar(0.0, 50.0, 0.0, :joined, :square), pen)
  expect is_close(upright.bounds.low.y, level.bounds.low.y)
}

test "a serif flares only on its own side, and isn't part of the body" {
  ribbon = Ribbon(stroke.stem((0.0, 0.0), (0.0, 100.0), 1.0, :left_serif, :square), pen)
  half = pen.width(1.0) / 2.0
  expect ribbon.bounds.low.x < -half - 1.0 and is_close(ribbon.bounds.high.x, half)
  expect is_close(ribbon.rung(ribbon.body.from).left.x, -half)
}

test "a stroke that's shorter than its ends still has an outline, and no body" {
  end = each(End.all)
  ribbon = Ribbon(stroke.bar(0.0, 5.0, 0.0, end, end), pen)
  expect ribbon.outline.corners.all(corner => corner.is_finite())
  expect ribbon.body.from > ribbon.body.to
}

test "a feature is measured along the stroke" {
  ribbon = Ribbon(stroke.bar(0.0, 80.0, 0.0, :joined, :joined).identifying(0.25, 0.5), pen)
  expect ribbon.feature == Span { from: 20.0, to: 40.0 }
}

test "a stroke's thickness is taken square across it, and leaves out its ends" {
  end = each(End.serif, End.drop, End.square)
  expect is_close(Ribbon(stroke.bar(0.0, 80.0, 0.0, end, end), pen).thickness(), pen.hairline())

  leaning = stroke.stem((0.0, 0.0), (90.0, 100.0), 1.0, :joined, :joined)
  expect is_close(Ribbon(leaning, pen).thickness(), pen.width(1.0))
}
