// The fair tests that have finished, one at a time.
import browser
import icons { Icon }
import extra/data_table
import widgets/tabs
import ../fair_test/plan { Side }
import ../fair_test/report { Report, Row, as_csv }
import ../lab
import ../record { describe }
import ./charts { DepthChart, Piles }

pub view Results() {
  <div class="results">
    if lab.reports.get(lab.opened - 1) is some(report) {
      <header>
        <tabs.Tabs
          id="tests"
          aria-label="Finished tests"
          items={lab.reports.map(finished => finished.number)}
          selected={report.number}
          on.select={lab.reopen(value)}
        >
          view label(number) { "Test {number}" }
        </tabs.Tabs>
        <button
          class="small"
          on.click={Files.download(File([as_csv(lab.reports)], "fair-tests.csv"))}
        >
          <Icon name={icons.download}/>
          "Download"
        </button>
      </header>
      <tabs.Panel id="tests"><Findings report={report}/></tabs.Panel>
    } else {
      <p>"Results will show here, and are kept until the page is reloaded."</p>
    }
  </div>
}

view Findings(report: Report) {
  <h3>{report.verdict().sentence()}</h3>
  <div class="settings">
    for side in Side.all {
      setting = report.plan.setting(side)
      <p>
        <b>"{side.label}: "</b>
        "{setting.moon.label}, {setting.clouds.with_noun("cloud", "clouds")}, lamp {setting.lamp_word()}"
      </p>
    }
    <p class.unfair={report.plan.is_unfair()}>
      "Both ran for {report.plan.nights.with_noun("night", "nights")}. {report.plan.fairness()}"
    </p>
  </div>
  <Figures rows={report.rows()}/>
  <p>
    "Algae is their carbon at nightfall, and depth is the animals' average at midnight. Carbon is what the night's band holds."
  </p>
  <Piles report={report}/>
  <DepthChart report={report}/>
}

view Figures(rows: List<Row>) {
  live columns = [
    data_table.column("side", "Side", sortable: false),
    data_table.column("night", "Night", sortable: false),
    data_table.column("light", "Light", sortable: false),
    data_table.column("algae", "Algae", sortable: false, numeric: true),
    data_table.column("meters", "Depth", sortable: false, numeric: true),
    data_table.column("carbon", "Carbon", sortable: false, numeric: true),
  ]
  live table = data_table.table(rows, row => "{row.side.label}{row.night}", @columns)

  <data_table.Table table={@table} label="The test's nights" cards={false}>
    view cell(row, field) {
      match field {
        "side" => "{row.side.label}"
        "night" => "{row.night}"
        "light" => "{describe(row.light)}"
        "algae" => "{row.algae.with_commas()}"
        "meters" => "{row.meters} m"
        else => "{row.carbon.with_commas()}"
      }
    }
  </data_table.Table>
}
