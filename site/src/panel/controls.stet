// The clock, and the controls for time and the sky.
import icons { Icon }
import ../rules/sky { CloudCount, CloudId, Sky, most_clouds }
import ../session { Pace }
import ../stage { ask, ask_to_rewind }
import ./words

pub view Timepiece(minute: Size, pace: Pace, can_rewind: Bool, above: Sky) {
  live is_at_limit = pace == :paused and words.clock_shows_nightfall(minute)

  <section aria-label="Time">
    <header>
      <h2 class="clock">{words.clock(minute)}</h2>

      // It's never `disabled`, which would take the keyboard's focus away from it.
      <button
        class="icon small rewind"
        aria-label="Rewind"
        data-tip={if @is_at_limit { words.rewind_limit } else { "Rewind" }}
        aria-disabled={not can_rewind}
        on.click={if can_rewind { ask_to_rewind(minute) }}
      >
        <Icon name={icons.rewind}/>
      </button>
      <div class="segmented" role="group" aria-label="Speed">
        for choice in Pace.all {
          <button
            class="icon small"
            aria-label={choice.label}
            data-tip={choice.label}
            aria-pressed={choice == pace}
            on.click={ask(:set_pace(choice))}
          >
            match choice {
              :paused => <Icon name={icons.pause}/>
              :normal => <Icon name={icons.play}/>
              :fast => <Icon name={icons.fast_forward}/>
            }
          </button>
        }
      </div>
    </header>
    <p class="caption">
      <span class.unseen={@is_at_limit}>{words.caption(above)}</span>
      <span aria-live="polite">
        if @is_at_limit { "{words.rewind_limit}." }
      </span>
    </p>
  </section>
}

// The slice and the month both wrap around, so 100 is the same as 0.
fn percent(share: F32) -> Int { (share * 100).round().to_int_clamped(0, 100) % 100 }

pub view SkyControls(above: Sky) {
  <section class="controls" aria-label="Sky">
    <label for="moon">"Moon"</label>
    <input
      id="moon"
      type="range"
      min="0"
      max="99"
      value={percent(above.phase)}
      on.input={ask(:set_phase(F32(value) / 100))}
    />
    <span>{words.phase_name(above.phase)}</span>

    <label for="clouds">"Clouds"</label>
    <input
      id="clouds"
      type="range"
      min="0"
      max={most_clouds}
      value={above.cloud_count}
      on.input={ask(:set_cloud_count(value))}
    />
    <span>{above.cloud_count.with_noun("cloud", "clouds")}</span>

    <CloudMover above={above}/>

    <label for="ship">"Ship"</label>
    <input
      id="ship"
      type="range"
      min="0"
      max="99"
      value={percent(above.ship_x)}
      on.input={ask(:move_ship(F32(value) / 100))}
    />
    <label>
      <input
        type="checkbox"
        role="switch"
        checked={above.is_lamp_lit}
        on.change={ask(:set_lamp(checked))}
      />
      "Lamp"
    </label>
  </section>
}

// One slider serves all the clouds, so that the panel stays the same height.
view CloudMover(above: Sky) {
  var wanted: CloudId = 0
  live chosen: CloudId = if @wanted < above.cloud_count { @wanted } else { 0 }

  <label for="cloud-place">"Place"</label>
  <input
    id="cloud-place"
    aria-label="Cloud's place"
    type="range"
    min="0"
    max="99"
    disabled={above.cloud_count == 0}
    value={percent(above.clouds[@chosen].x)}
    on.input={ask(:move_cloud(@chosen, F32(value) / 100))}
  />
  <select
    aria-label="Cloud to move"
    disabled={above.cloud_count == 0}
    value={@chosen}
    on.change={@wanted = value}
  >
    for id in 0..max(above.cloud_count, 1) {
      <option value={id}>"Cloud {id + 1}"</option>
    }
  </select>
}
