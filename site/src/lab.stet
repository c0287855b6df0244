// The fair test that's running, and those that have finished.
import worker
import ./fair_test/plan { Plan, Side }
import ./fair_test/report { Report }
import ./fair_test/trial { Outcome, Trial }
import ./rules/ocean { Ocean }
import ./rules/sky { Sky }

pub var reports: List<Report> = []

// The number of the test whose result is shown.
pub var opened = 1

pub fn reopen(number: Int) { @opened = number }

pub type Ending = finished(number: Int) | canceled | failed

// How the latest test ended. It's none while one is running.
pub var ending: Ending? = none

var percents = [0, 0]
pub live percent_done = min(@percents[0], @percents[1])

pub action run(chosen: Plan, sea: Ocean, above: Sky) {
  skip if running

  (@ending, @percents) = (none, [0, 0])
  outcomes =
    await all(() => await play(:a, chosen, sea, above), () => await play(:b, chosen, sea, above))
  (some(a), some(b)) = outcomes else {
    @ending = :failed
    return
  }

  number = @reports.size + 1
  @reports.push(Report { number, plan: chosen, a, b })
  (@ending, @opened) = (:finished(number), number)
}

// Stopping the action ends its workers too.
pub fn cancel() {
  if not run.running { return }
  run.stop()
  @ending = :canceled
}

// Each side has a worker of its own, so it runs flat out and doesn't hold up the picture. This
// returns none if the browser couldn't start one.
fn play(side: Side, chosen: Plan, sea: Ocean, above: Sky) -> Outcome? {
  (setting, nights) = (chosen.setting(side), chosen.nights)
  var kept = try await worker.keep(() => Trial(sea, above, setting, nights))
  loop {
    (percent, is_finished) = await kept.run((edit it) => {
      it.play_an_hour()
      (it.percent_done(), it.is_finished())
    })

    @percents[Int(side)] = percent
    if is_finished { return await kept.run((edit it) => it.outcome()) }
  }
}
