import ./ore { Cell, Grade }
import ./units { LotId }

const order = Target {
  tonnes: TonnageLimits { low: 90, aim: 100, high: 110 },
  grades: [
    GradeLimits { analyte: :fe, low: 61, aim: 62, high: 64 },
    GradeLimits { analyte: :p, low: 0, aim: 0, high: 0.1 },
  ],
}

fn cell(tonnes: Amount, fe: Percent, p: Percent = 0.05) -> Cell {
  Cell { lot: LotId(1), tonnes, grade: Grade { fe, sio2: 20, al2o3: 2, p } }
}

fn verdict(cells: [Cell]) -> Text { describe_breaches(order.breaches(ore.mix(cells))) }

test "a blend that's exactly on its limits is inside them" {
  expect verdict([cell(each(90, 110), each(61, 64), each(0, 0.1))]) == "none"
  expect verdict([cell(75, 60), cell(25, 64)]) == "none"
}

test "every limit that's broken is named" {
  expect verdict([cell(89.999, 64.001)]) == "tonnes-low,fe-high"
  expect verdict([cell(110.001, 60.999, 0.101)]) == "tonnes-high,fe-low,p-high"
  expect verdict([]) == "tonnes-low"
}

test "a breach counts even if it's too small to show" {
  cells = [cell(100, 61), cell(0.001, 60.999)]
  expect ore.mix(cells).describe().contains("fe=61.0000")
  expect verdict(cells) == "fe-low"
}
