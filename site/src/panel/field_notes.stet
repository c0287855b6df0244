// The animal that's being followed. Its buttons are also the key to the picture's colors.
import ../rules/grazer { Kind, full }
import ../rules/units { Depth, floor_depth, meter }
import ../stage { ask }
import ../tag { Fix, Profile, longest_track }

pub view FieldNotes(followed: Profile?) {
  <section aria-label="One animal">
    <h2>"Follow one animal"</h2>
    <div class="kinds">
      for kind in Kind.all {
        is_followed = followed?.animal.traits.kind == kind
        <button
          class="small kind-{kind.name}"
          aria-pressed={is_followed}
          on.click={ask(if is_followed { :untag } else { :tag(kind) })}
        >
          {kind.label}
        </button>
      }
    </div>
    if followed is some(profile) {
      <p class="animal-choice">
        "It holds "
        <b>"{profile.animal.gut} of {full}"</b>
        " units, and picks "
        <Meters depth={profile.goal}/>
        ". A starving twin would pick " <Meters depth={profile.starving_goal}/>
        ", and a full one " <Meters depth={profile.full_goal}/> "."
      </p>
      <Track fixes={profile.track} kind={profile.animal.traits.kind}/>
    } else {
      <p>"Choose a kind, or tap the water."</p>
    }
  </section>
}

view Meters(depth: Depth) { <b>"{depth / meter} m"</b> }

const chart_height = 32.0

// The track runs from left to right, over stripes for the days. Its gold is the carbon that's
// carried.
view Track(fixes: List<Fix>, kind: Kind) {
  <svg
    class="track kind-{kind.name}"
    viewBox="0 0 {longest_track} {chart_height}"
    role="img"
    aria-label="Its depth over two days"
  >
    for x, fix in fixes key x {
      if fix.is_day { <rect x={x} width="1" height={chart_height}/> }
    }
    for x, fix in fixes key x {
      y = F64(fix.depth) / floor_depth * chart_height
      <circle cx={F64(x) + 0.5} cy={y} r="0.55"/>
      <circle class="meal" cx={F64(x) + 0.5} cy={y} r={F64(fix.gut) / 9.0}/>
    }
    <text x="142" y="30">"Its depth over two days"</text>
  </svg>
}
