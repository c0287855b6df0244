// How the carbon that side B buried compares with side A's.

// A percentage is of A's total.
pub type Verdict = about_the_same | less(percent: Int) | more(percent: Int) | only_b(units: Int)

spec fn is_nearest_percent(percent: Int, part: Int, whole: Int) -> Bool {
  (2 * percent - 1) * whole <= 200 * part < (2 * percent + 1) * whole
}

pub fn Verdict.of(a: Size, b: Size) -> Verdict {
  claim (result is :about_the_same) == (a == b or (a - b).abs() * 100 < 2 * a)
  claim match result {
    :about_the_same => true
    :less(percent) => b < a and is_nearest_percent(percent, a - b, a)
    :more(percent) => b > a and is_nearest_percent(percent, b - a, a)
    :only_b(units) => a == 0 and units == b
  }

  // A class is never told of a difference too small to count, or of losing more than there was.
  claim if result is :less(percent) { 2 <= percent <= 100 }
  claim if result is :more(percent) { percent >= 2 }

  gap = (a - b).abs()
  if gap == 0 or gap * 50 < a { return :about_the_same }
  if a == 0 { return :only_b(b) }
  percent = (200 * gap + a) / (2 * a)
  if b < a { :less(percent) } else { :more(percent) }
}

pub fn Verdict.sentence(self) -> Text {
  match self {
    :about_the_same => "A and B buried about the same amount of carbon."
    :less(percent) => "B buried {percent}% less carbon than A."
    :more(percent) => "B buried {percent.with_commas()}% more carbon than A."
    :only_b(1) => "B buried 1 unit of carbon, and A none."
    :only_b(units) => "B buried {units.with_commas()} units of carbon, and A none."
  }
}
