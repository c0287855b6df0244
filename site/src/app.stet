// The page: the ocean, and a panel beside it.
import widgets/tooltips { Tooltips }
import ./panel/controls { SkyControls, Timepiece }
import ./panel/fair_test { FairTest }
import ./panel/field_notes { FieldNotes }
import ./panel/labels { BandLabel, DepthScale }
import ./panel/ledger { Ledger }
import ./panel/seabed_record { SeabedRecord }
import ./stage { Picture }
import ./world { full_population }

view Page() {
  <main class="dark">
    <div class="stage">
      <Picture/>
      <DepthScale/>
      if stage.status?.pointed_at is some((spot, night)) { <BandLabel spot={spot} night={night}/> }
      if stage.has_gpu == false {
        <p class="no-gpu" role="alert">
          "The ocean is drawn by WebGPU, which this browser isn't offering."
        </p>
      }
    </div>
    <aside>
      <hgroup>
        <h1>"The Nightly Ascent"</h1>
        <p>
          "{full_population.with_commas()} grazers weigh their hunger against being seen. "
          <b>"Drag the moon, a cloud or the ship,"</b>
          " and watch them answer."
          if stage.status is not none { " Or " <a href="#fair-test">"run a fair test"</a> "." }
        </p>
      </hgroup>
      if stage.status is some(status) {
        <Timepiece
          minute={status.minute}
          pace={status.pace}
          can_rewind={status.can_rewind}
          above={status.sky}
        />
        <SkyControls above={status.sky}/>
        <FieldNotes followed={status.followed}/>
        <Ledger carbon={status.carbon}/>
        <SeabedRecord nights={stage.nights}/>
        <FairTest/>
      }
    </aside>
    <Tooltips/>
  </main>
}
