import ../record { Night }
import ./plan { Setting }
import ./trial { Reading }

// The readings' other figures are 7, so that one which is taken at the wrong hour shows.
fn night(number: Int, light: Int, algae: Int, meters: Int, carbon: Int) -> TestNight {
  TestNight {
    band: Night { number, light, carbon },
    at_nightfall: Reading { minute: 0, algae, meters: 7 },
    at_midnight: Reading { minute: 0, algae: 7, meters },
  }
}

fn outcome(nights: List<TestNight>) -> Outcome { Outcome { nights, hourly: [] } }

const first = Report {
  number: 1,
  plan: plan.first_plan,
  a: outcome([night(25, 1500, 1_131_000, 54, 600_000), night(26, 1500, 1_332_000, 55, 400_000)]),
  b: outcome([night(25, 2600, 1_221_000, 94, 100_000), night(26, 2600, 1_436_000, 95, 500_000)]),
}

const second = Report {
  number: 2,
  plan: Plan {
    a: Setting { moon: :first_quarter, clouds: 6 },
    b: Setting { moon: :last_quarter, clouds: 3, is_lamp_lit: true },
    nights: 1,
  },
  a: outcome([night(30, 900, 675_000, 50, 0)]),
  b: outcome([night(30, 1800, 900_000, 75, 40)]),
}

test "the verdict is on the totals of all the nights" {
  expect first.verdict() == :less(40) and second.verdict() == :only_b(40)
}

test "the download has plain numbers, in order of test, side and night" {
  expect as_csv([first, second]).split_text("\r\n").list() == [
    "test,side,moon,clouds,lamp,night,light,algae,depth_m,carbon",
    "1,A,New moon,0,off,25,Dark,1131000,54,600000",
    "1,A,New moon,0,off,26,Dark,1332000,55,400000",
    "1,B,Full moon,0,off,25,Bright,1221000,94,100000",
    "1,B,Full moon,0,off,26,Bright,1436000,95,500000",
    "2,A,First quarter,6,off,30,Very dark,675000,50,0",
    "2,B,Last quarter,3,on,30,Dim,900000,75,40",
    "",
  ]
}
