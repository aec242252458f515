// The plain versions of what has been tuned. The tests require the same answers of both.
import ./grid { Point }

pub fn listing(points: [Point], values: [F64]) -> Text {
  var text = ""
  for at, point in points { text.add("{point.u} {point.r_over_b} {values[at]}\n") }
  text
}
