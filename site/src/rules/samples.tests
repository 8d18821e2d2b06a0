// Blankets for the rules' tests.
import ./blanket { Blanket, Shape }
import ./outline { Outline }

// The numbers from which a generated test makes a blanket.
pub data Sample { shape: Shape, x: u8, y: u8, width: u8, height: u8, turn: u8 }

// This may be too small, too large or partly off the lawn.
pub fn Sample.loose(self) -> Blanket {
  at = (F64(@x) * 4.0, F64(@y) * 3.0)
  Blanket(@shape, at, (F64(@width) * 5.0, F64(@height) * 3.0), degrees: F64(@turn) * 1.5)
}

pub fn outlines_of(samples: [Sample]) -> List<Outline> {
  samples[..min(samples.size, 5)].map(sample => sample.loose().kept_on_lawn().outline())
}

pub fn rectangle(left: F64, top: F64, right: F64, bottom: F64) -> Outline {
  at = ((left + right) / 2.0, (top + bottom) / 2.0)
  Blanket(:rectangle, at, (right - left, bottom - top)).outline()
}
