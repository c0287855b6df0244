import ../panel/words

expect first_plan.fairness() == "Only the moon differs."

fn against_new_moon(moon: Moon, clouds: CloudCount, is_lamp_lit: Bool) -> Text {
  Plan { ..first_plan, b: Setting { moon, clouds, is_lamp_lit } }.fairness()
}

test against_new_moon {
  :new_moon, 0, false     => "Nothing differs between the sides."
  :last_quarter, 0, false => "Only the moon differs."
  :new_moon, 6, false     => "Only the clouds differ."
  :new_moon, 0, true      => "Only the lamp differs."
  :full_moon, 1, false    => "This test isn't fair, since the moon and the clouds differ."
  :full_moon, 0, true     => "This test isn't fair, since the moon and the lamp differ."
  :new_moon, 1, true      => "This test isn't fair, since the clouds and the lamp differ."
  :full_moon, 1, true     => "This test isn't fair, since the moon, the clouds and the lamp differ."
}

test "each moon has the phase that the sky's own control calls by its name" {
  for moon in Moon.all { expect words.phase_name(moon.phase) == moon.label }
}
