// A finished test, as it's shown and saved.
import csv
import fields
import ../record { describe }
import ./plan { Plan, Side }
import ./trial { Outcome, TestNight }
import ./verdict { Verdict }

pub data Report { key number: Int, plan: Plan, a: Outcome, b: Outcome }

pub fn Report.outcome(self, side: Side) -> read Outcome {
  if side == :a { @a } else { @b }
}

pub fn Report.verdict(self) -> Verdict { Verdict.of(@a.carbon(), @b.carbon()) }

// One night on one side. The table and the download are both made from these.
pub data Row { side: Side, night: Int, light: Int, algae: Int, meters: Int, carbon: Int }
pub Row is fields.Fields

spec fn Row.describes(self, side: Side, night: TestNight) -> Bool {
  @side == side
    and (@night, @light, @carbon) == (night.band.number, night.band.light, night.band.carbon)
    and @algae == night.at_nightfall.algae
    and @meters == night.at_midnight.meters
}

fn Row.of(side: Side, night: TestNight) -> Row {
  Row {
    side,
    night: night.band.number,
    light: night.band.light,
    algae: night.at_nightfall.algae,
    meters: night.at_midnight.meters,
    carbon: night.band.carbon,
  }
}

pub fn Report.rows(self) -> List<Row> {
  claim result.size == @a.nights.size + @b.nights.size
  claim every index, night in @a.nights { result[index].describes(:a, night) }
  claim every index, night in @b.nights { result[@a.nights.size + index].describes(:b, night) }

  @a.nights.map(night => Row.of(:a, night)) + @b.nights.map(night => Row.of(:b, night))
}

pub fn as_csv(reports: [Report]) -> Text {
  var file = csv.Writer.for_people(',')
  file.write_row([
    "test", "side", "moon", "clouds", "lamp", "night", "light", "algae", "depth_m", "carbon",
  ])
  for report in reports {
    for row in report.rows() {
      setting = report.plan.setting(row.side)
      file.write_row([
        "{report.number}",
        row.side.label,
        setting.moon.label,
        "{setting.clouds}",
        setting.lamp_word(),
        "{row.night}",
        describe(row.light),
        "{row.algae}",
        "{row.meters}",
        "{row.carbon}",
      ])
    }
  }

  file.take_text()
}
