// The words that lie over the picture.
import ../hand { Spot }
import ../picture/layout { y_of_depth }
import ../record { Night, describe }
import ../rules/units { meter }

pub view DepthScale() {
  for meters in 100..=500 by 100 {
    <span class="depth" style.top="{y_of_depth(F32(meters * meter)) * 100}%">"{meters} m"</span>
  }
}

// It leans away from the nearer edge, so that it always fits.
pub view BandLabel(spot: Spot, night: Night) {
  percent = spot.at.x / spot.width * 100

  <p
    class="band-label"
    style.left="{percent}%"
    style.top="{spot.at.y * 100}%"
    style.translate="{-percent}% -125%"
  >
    <b>"Night {night.number}: {describe(night.light).lower_ascii()} here"</b>
    <br/>
    "{night.carbon.with_commas()} units in the band"
    if night.is_estimated() { " (estimated)" }
  </p>
}
