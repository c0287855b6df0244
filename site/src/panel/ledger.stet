// Where the carbon is.
import ../rules/census { Census }

// The units that fill a bar. Only the algae, the animals and the pellets have one, since the air
// and the sediment hold far more.
const full_bar = 1_900_000

pub view Ledger(carbon: Census) {
  <section aria-label="Carbon">
    <h2>"Carbon, in whole units"</h2>
    <dl class="ledger">
      <Pool name="Air" units={carbon.air}/>
      <Pool name="Algae" units={carbon.algae} color="#3ecf8e"/>
      <Pool name="Animals" units={carbon.animals} color="#ffc95c"/>
      <Pool name="Pellets" units={carbon.pellets} color="#c9854a"/>
      <Pool name="Sediment" units={carbon.sediment}/>
      <Pool name="Total" units={carbon.total()}/>
    </dl>
  </section>
}

view Pool(name: Str, units: Int, color: Literal? = none) {
  <div>
    <dt>{name}</dt>
    if color is some(fill) {
      <dd class="bar" aria-hidden="true">
        <span
          style.width="{min(F64(units) * 100.0 / full_bar, 100.0)}%"
          style.background-color={fill}
        ></span>
      </dd>
    }
    <dd class="units">{units.with_commas()}</dd>
  </div>
}
