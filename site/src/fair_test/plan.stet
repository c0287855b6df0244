// What a class chooses for a fair test, and what that leaves different between its two sides.
import ../rules/sky { CloudCount, Sky }

pub table Moon  | label: Str      | phase: F32 {
  new_moon      | "New moon"      | 0.0
  first_quarter | "First quarter" | 0.25
  full_moon     | "Full moon"     | 0.5
  last_quarter  | "Last quarter"  | 0.75
}

// One side's choice of sky.
pub data Setting { moon: Moon, clouds: CloudCount = 0, is_lamp_lit: Bool = false }

pub fn Setting.lamp_word(self) -> Text {
  if @is_lamp_lit { "on" } else { "off" }
}

// The clouds and the ship stay where they are in `above`.
pub fn Setting.applied_to(self, above: Sky) -> Sky {
  claim identical(result.phase, @moon.phase)
  claim result.cloud_count == @clouds and result.is_lamp_lit == @is_lamp_lit
  claim identical(result.clouds, above.clouds) and identical(result.ship_x, above.ship_x)

  Sky { ..above, phase: @moon.phase, cloud_count: @clouds, is_lamp_lit: @is_lamp_lit }
}

pub const most_nights = 4
pub type NightCount = Int where 1 <= it <= most_nights

pub data Plan { a: Setting, b: Setting, nights: NightCount }

pub table Side | label: Str {
  a            | "A"
  b            | "B"
}

pub fn Plan.setting(self, side: Side) -> Setting {
  if side == :a { @a } else { @b }
}

pub const first_plan = Plan {
  a: Setting { moon: :new_moon },
  b: Setting { moon: :full_moon },
  nights: 2,
}

pub type Factor = moon | clouds | lamp

pub fn Plan.differences(self) -> List<Factor> {
  claim result.has(:moon) == (@a.moon != @b.moon)
  claim result.has(:clouds) == (@a.clouds != @b.clouds)
  claim result.has(:lamp) == (@a.is_lamp_lit != @b.is_lamp_lit)

  // A setting that's added later can't differ without being named.
  claim result.is_empty() == (@a == @b)

  var factors = List<Factor>()
  if @a.moon != @b.moon { factors.push(:moon) }
  if @a.clouds != @b.clouds { factors.push(:clouds) }
  if @a.is_lamp_lit != @b.is_lamp_lit { factors.push(:lamp) }
  factors
}

pub fn Plan.is_unfair(self) -> Bool {
  claim result
    == ([@a.moon != @b.moon, @a.clouds != @b.clouds, @a.is_lamp_lit != @b.is_lamp_lit].count(
      differs => differs
    ) > 1)

  @differences().size > 1
}

// Names what differs, and says whether that makes a fair test.
pub fn Plan.fairness(self) -> Text {
  names = @differences().map(factor => "the {factor.name}")
  if @is_unfair() {
    (others, last) = (names[..names.size - 1].join(", "), names[names.size - 1])
    return "This test isn't fair, since {others} and {last} differ."
  }

  match @differences().first() {
    none => "Nothing differs between the sides."
    some(:clouds) => "Only the clouds differ."
    some(factor) => "Only the {factor.name} differs."
  }
}
