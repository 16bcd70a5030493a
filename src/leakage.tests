import ./design_file

test "a row has its segment's ends and its own metal's voltage, and `segment` sets its length" {
  site = assessment.assess(design_file.parse("""
    soil 100
    fault 200 at 1,2,0.5
    step-limit 900
    touch-limit 900
    property 0,0 10,0 0,10
    wire 1,2,0.5 2,2,0.5 diameter 10
    metal 5,6,1 5,6,1.5 diameter 10
    segment 0.5
    """))
  volts = site.field.voltages.map(value => value.to_fixed(3))
  expect csv(site).lines()[1..].map(row => row.cut_last(',').0) == [
    "6,true,1.000,2.000,0.500,1.500,2.000,0.500,{volts[0]}",
    "6,true,1.500,2.000,0.500,2.000,2.000,0.500,{volts[0]}",
    "7,false,5.000,6.000,1.000,5.000,6.000,1.500,{volts[1]}",
  ]
}
