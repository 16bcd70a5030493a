import ./sketch { Sketch }

test "a row has its segment's ends and its own metal's voltage, and `segment` sets its length" {
  site = Sketch {
    fault: "200 at 1,2,0.5",
    lines: """
      wire 1,2,0.5 2,2,0.5 diameter 10
      metal 5,6,1 5,6,1.5 diameter 10
      segment 0.5
      """,
  }.assessed()

  volts = site.field.voltages.map(value => value.to_fixed(3))
  expect csv(site).lines()[1..].map(row => row.cut_last(',').0) == [
    "6,true,1.000,2.000,0.500,1.500,2.000,0.500,{volts[0]}",
    "6,true,1.500,2.000,0.500,2.000,2.000,0.500,{volts[0]}",
    "7,false,5.000,6.000,1.000,5.000,6.000,1.500,{volts[1]}",
  ]
}

// The two depths and the amperes of each row.
fn rows_in(soil: Str) -> List<List<F64>> {
  site =
    Sketch { ground: "soil {soil}", lines: "wire 0,0,0.5 0,0,3.5 3,0,0.2 diameter 10" }.assessed()
  csv(site).lines()[1..].map(row => {
    cells = row.split(',').list()
    [4, 7, 9].map(column => cells[column].to_float() else panic("no number"))
  })
}

test "no row crosses the boundary, even between equal layers, and no current is lost" {
  rows = rows_in("100 to 1.3 then {each(1, 100, 10_000)}")
  expect rows.all(row => max(row[0], row[1]) <= 1.3 or min(row[0], row[1]) >= 1.3)
  expect rows.sum(row => row[2]).is_near(200.0, 1e-4)
}

test "between equal layers, the current below the boundary is that of layers that hardly differ" {
  [equal, close] = ["100", "100.001"].map(lower => {
    rows_in("100 to 1.3 then {lower}").filter(row => row[0] + row[1] > 2.6).sum(row => row[2])
  }) else panic("there are 2")

  expect (equal / close).is_near(1.0, 0.001)
}

test "metal that acts from nearer the boundary is listed where it's drawn" {
  site = Sketch {
    ground: "soil 1000 to 0.6 then 10",
    fault: "200 at 1,2,0.5",
    lines: "metal 1,2,0.5 2,2,0.5 diameter 300",
  }.assessed()

  expect csv(site).lines()[1].starts_with("6,true,1.000,2.000,0.500,2.000,2.000,0.500,")
}

test "between equal layers, a pile's current is split as it is between layers that hardly differ" {
  [equal, close] = ["100", "100.001"].map(lower => {
    rows = rows_in(
      "100 to 2.9 then {lower}\nmetal 0,0,0.2 0,0,3.6 diameter 600\nrod 9,9,0 length 4 diameter 16"
    )
    expect rows.sum(row => row[2]).is_near(200.0, 1e-3)
    rows.filter(row => row[0] + row[1] > 5.8).sum(row => row[2])
  }) else panic("there are 2")

  expect (equal / close).is_near(1.0, 0.01)
}
