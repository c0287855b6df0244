// How an animal weighs its hunger against the chance of being seen.
//
// It settles on a *limit*, which is the brightest light that it will put up with, and then swims to
// the shallowest water that's no brighter than that.
import ./units { Depth, Light, light_at }

pub const starving = 16
pub type Hunger = Int where 0 <= it <= starving

// How easy the animal is for a hunter to see.
pub type Visibility = Int where 80 <= it <= 160

// Even a full animal has some appetite, since it will be hungry again.
fn appetite(hunger: Hunger) -> Int { 115_000 + 7000 * hunger }

// What a limit is worth to an animal. Each step toward the light brings it as much nearer to its
// food as the last did, but adds more danger than the last did.
pub spec fn worth(limit: Light, hunger: Hunger, visibility: Visibility) -> Int {
  2 * appetite(hunger) * limit - visibility * limit * (limit + 1)
}

pub fn choose_limit(hunger: Hunger, visibility: Visibility) -> Light {
  appetite(hunger) / visibility
}

// `feeding_depth` is where the animal would be if it had nothing to fear.
pub fn choose_depth(limit: Light, feeding_depth: Depth, surface: Light) -> Depth {
  claim result >= feeding_depth and light_at(surface, result) <= limit
  claim every depth in feeding_depth..result { light_at(surface, depth) > limit }

  max(surface - limit, feeding_depth)
}

pub proof fn no_limit_is_worth_more(hunger: Hunger, visibility: Visibility, other: Light) {
  claim worth(choose_limit(hunger, visibility), hunger, visibility)
    >= worth(other, hunger, visibility)

  peak_of_parabola(appetite(hunger), visibility, choose_limit(hunger, visibility), other)
}

// `worth` is a parabola in the limit, and among whole numbers it peaks at gain / cost.
proof fn peak_of_parabola(gain: Int, cost: Int, peak: Int, other: Int) {
  require cost > 0 and 0 <= gain - cost * peak < cost
  claim 2 * gain * peak - cost * peak * (peak + 1) >= 2 * gain * other - cost * other * (other + 1)
}

pub proof fn hunger_makes_bolder(less: Hunger, more: Hunger, visibility: Visibility) {
  claim if less < more {
    choose_limit(less, visibility) < choose_limit(more, visibility)
  }
}

pub proof fn being_visible_never_makes_bolder(hunger: Hunger, less: Visibility, more: Visibility) {
  claim if less <= more { choose_limit(hunger, less) >= choose_limit(hunger, more) }
}
