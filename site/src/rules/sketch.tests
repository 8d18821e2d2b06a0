import ./polygon { distance_outside }
import ./samples { Sample }

fn sketch_of(sample: Sample) -> Sketch { Sketch.of(sample.loose().kept_on_lawn()) }

test "any sketch makes a blanket that a player could have put down" (sample: Sample) {
  blanket = Sketch.of(sample.loose()).blanket()
  expect blanket.is_well_laid() and blanket.full_size is none and 0.0 <= blanket.degrees < 360.0
}

test "a sketch's hem is within a few units of its blanket's" (sample: Sample, number: u8) {
  sketch = sketch_of(sample)
  at = sketch.on_hem(number)
  expect sketch.gap_to(at).size.abs() < 0.01
  expect distance_outside(sketch.blanket().outline(), at).abs() < 6.0
}

test "pulling a hem outward moves it outward" (sample: Sample, number: u8) {
  var sketch =
    Sketch.of(Blanket(sample.shape, (450.0, 320.0), (300.0, 200.0), degrees: F64(sample.turn)))
  at = sketch.on_hem(number)
  sketch.change(sketch.pulled(at, sketch.gap_to(at).outward * 2.0))
  expect sketch.gap_to(at).size < -0.5
}

test "a sketch that's pushed past the edge of the lawn stops there" {
  var sketch = Sketch.of(Blanket(each(Shape.all), (450.0, 320.0), (300.0, 200.0), degrees: 20.0))
  for _ in 0..100 {
    sketch.change(Change { center: Vector { x: 10.0, y: -10.0 } })
  }

  for number in 0..sketch.rim_size() {
    expect sketch.on_hem(number).x < 900.0 and sketch.on_hem(number).y > 0.0
  }
}
