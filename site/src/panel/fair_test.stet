// Sets a fair test up, and runs it.
import ../fair_test/plan { Moon, Setting, Side, first_plan, most_nights }
import ../lab
import ../rules/sky { most_clouds }
import ../stage
import ./results { Results }

pub view FairTest() {
  var chosen = first_plan

  <section id="fair-test" class="fair-test" aria-label="Fair test">
    <h2>"Fair test"</h2>
    <p>"Play two copies of this ocean under skies that you choose, and compare what they bury."</p>
    <div class="sides">
      <div class="side-names" aria-hidden="true">
        <span></span>
        <span>"Moon"</span>
        <span>"Clouds"</span>
        <span>"Lamp"</span>
      </div>
      <SideChooser side={:a} setting={edit @chosen.a}/>
      <SideChooser side={:b} setting={edit @chosen.b}/>
    </div>
    <p class="fairness" class.unfair={@chosen.is_unfair()} role="status">{@chosen.fairness()}</p>

    // These are never `disabled`, which would take the keyboard's focus away from them.
    <div class="launch">
      <select aria-label="Nights to run" value={edit @chosen.nights}>
        for count in 1..=most_nights {
          <option value={count}>{count.with_noun("night", "nights")}</option>
        }
      </select>
      <button
        class="small primary"
        aria-disabled={lab.run.running}
        on.click={if not lab.run.running { stage.ask_for_test(@chosen) }}
      >
        "Run"
      </button>
      <button class="small" aria-disabled={not lab.run.running} on.click={lab.cancel()}>
        "Cancel"
      </button>
    </div>
    <Progress/>
    <Results/>
  </section>
}

view SideChooser(side: Side, edit setting: Setting) {
  <div role="group" aria-label="Side {side.label}">
    <b>{side.label}</b>
    <select aria-label="{side.label}'s moon" value={edit @setting.moon}>
      for moon in Moon.all { <option value={moon.name}>{moon.label}</option> }
    </select>
    <select aria-label="{side.label}'s clouds" value={edit @setting.clouds}>
      for count in 0..=most_clouds { <option value={count}>"{count}"</option> }
    </select>
    <input
      type="checkbox"
      role="switch"
      aria-label="{side.label}'s lamp"
      checked={edit @setting.is_lamp_lit}
    />
  </div>
}

view Progress() {
  <div class="test-progress">
    <p role="status">
      match lab.ending {
        none => if lab.run.running { "Running…" }
        some(:finished(number)) => "Test {number} is finished."
        some(:canceled) => "The test was canceled."
        some(:failed) => "The test couldn't start. Check the connection, and run it again."
      }
    </p>
    if lab.run.running {
      <progress aria-label="The test's progress" max="100" value={lab.percent_done}></progress>
      <span>"{lab.percent_done}%"</span>
    }
  </div>
}
