// The seabed's record, as a table of every buried band, even those that are out of the picture.
import extra/data_table
import widgets/dialog
import ../picture/strata { color_of_night }
import ../record { Night, describe }

pub view SeabedRecord(nights: List<Night>) {
  var is_open = false

  <section>
    <button class="small" on.click={@is_open = true}>"Read the seabed"</button>
    if @is_open {
      <dialog.Sheet
        side={:right}
        class="seabed-record"
        aria-label="The seabed's record"
        on.close={@is_open = false}
      >
        <header>
          <h2>"The seabed's record"</h2>
          <button class="small" on.click={@is_open = false}>"Close"</button>
        </header>
        <p>
          "A dark night lets more animals feed, and leaves a thick, dark band. A bright one leaves a thin, pale one. But cloudy days grow fewer algae, and after those even a dark night leaves little. Each band is buried at the next nightfall."
        </p>
        <Nights nights={nights}/>
        <p>"* This was before you came, so its carbon is estimated from its light."</p>
      </dialog.Sheet>
    }
  </section>
}

view Nights(nights: List<Night>) {
  live columns = [
    data_table.column("number", "Night"),
    data_table.column("light", "Light"),
    data_table.column("carbon", "Carbon"),
  ]
  live table = data_table.table(
    nights,
    night => "{night.number}",
    @columns,
    default_sort: "-number",
    is_paged: false,
  )

  <data_table.Table table={@table} label="Nights" cards={false}>
    view cell(night, field) {
      match field {
        "number" => if night.is_estimated() { "{night.number}*" } else { "{night.number}" }
        "light" => <Sample night={night}/>
        else => "{night.carbon.with_commas()}"
      }
    }
  </data_table.Table>
}

// A chip of the band, with its own color and thickness.
view Sample(night: Night) {
  color = color_of_night(F32(night.light)).to_srgb() * 255

  "{describe(night.light)}"
  <span
    class="sample"
    style.height="{night.carbon / 25_000 + 1}px"
    style.background-color="rgb({color.r} {color.g} {color.b})"
  ></span>
}
