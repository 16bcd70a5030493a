// Holds the command to the owner's whole reports, character for character. Their voltage rises,
// worst steps and worst touches agree with a separate solution within 0.2%.
import server/scenarios { CommandResult, run_command }
import ./main { with_file }

pub const thin_design = """
  soil 120
  fault 400 at 0,0,0.5
  step-limit 500
  touch-limit 700
  property -3,-3 14,-3 14,10 -3,10
  yard 0,0 11,0 9,7 0,6
  mesh 0,0 11,7 depth 0.5 wires 3 by 2 diameter 10
  rod 11,0,0.5 length 3 diameter 16
  metal 11,7,0.5 16,9,0.9 diameter 40
  metal 12.4,3.1,0 12.4,3.1,1 diameter 48
  metal -2,-1.3,0.1 6,-0.9,0.1 diameter 20

  """

const thin_report = """
  400 A into soil of 120 Ω·m
                  as drawn
    Resistance     5.793 Ω
    Voltage rise  2317.4 V
    Worst touch   1078.3 V  limit 700 V
    Worst step     510.4 V  limit 500 V
    Segments            35
    Touch is sampled in and within 1 m of the yard 0,0 11,0 9,7 0,6

  Surface voltage
    122222222222222222222222223333333333333333333333333333222222222222222222
    222222222222222222222233333333333333333333333333333333333322222222222222
    222222222222222223333333333333333333333333333333333333333333322222222222
    222222222222223333333333333333333333333333333333333333333333333322222222
    222222222222333333333333334444444444444444444444444444444433333332222222
    222222222233333333334444444444444444444444444444444444444444433333222222
    222222223333333344444444444455555555555555555555555555555554443333322222
    222222233333334444455555555555555555555555556666666666666655443333332222
    222222333333344455556666666666666!66!!!!!!!66777777777666554443333332222
    2222233333344445!!!77777777777778777777777777888777666655544443333332222
    222223333334445!!!777777777777788777777777777887766665555444433333332222
    222233333344445!!!77!!!6!!6!77778777766!6!777777666555544444433333322222
    222233333344455!!777!!66!66!677777776!6!66!77777666555544444333333322222
    222233333344455!!777!!66!66!677777776!6!!!!77777665555444443333333322222
    222233333344455!!777!666!6666777777766666!!77777665554444433333333222222
    222233333344455!!777!!66!66!677777776!6!6!!77777665554444433333333222222
    222233333344445567776!66!66!77778777766!67777777665554444333333332222222
    222233333344445!!!77777!7!7777788777777777777777!65544444333333322222222
    222223333334445!!!!7!77777777777!77777777777777!!55544443333333322222222
    222222333334444!!!!!!!!!!!!!!!!!!!66!6!66!6!!!!!!54444433333333222222222
    222222333333444445555555555555555555555555555555444443333333322222222222
    222222223333333444444444444444444445555554444444444433333333222222222222
    222222222333333333334444444444444444444444444444433333333332222222222222
    222222222223333333333333333333444444444444333333333333333222222222222222
    222222222222223333333333333333333333333333333333333333222222222222222222
    222222222222222223333333333333333333333333333333333222222222222222222221
    222222222222222222222223333333333333333333333332222222222222222222222211
    x runs from -7 to 21 m, and y up from -6.3 to 14 m.
    A digit is tenths of the voltage rise, and ! marks a reading over its limit.

  Metal that isn't connected to the grid
    line 10  metal 12.4,3.1,0 12.4,3.1,1 diameter 48   floats at 1387.8 V, above the touch limit
    line 11  metal -2,-1.3,0.1 6,-0.9,0.1 diameter 20  floats at 1304.7 V, above the touch limit

  Other metal that's bonded to the grid
    line 9  metal 11,7,0.5 16,9,0.9 diameter 40  leaks 65.2 A

  Added copper
    none

  Materials
                       drawn  added   total
    Wire, 10 mm       43.0 m  0.0 m  43.0 m
    Rod, 16 mm × 3 m       1      0       1
    As solid copper    36 kg   0 kg   36 kg
    Rods used from stock: 0 of 0

  Worst remaining spots
    touch  1078.3 V  OVER  at -0.91,-0.42
    touch  1002.4 V  OVER  at -0.98,6.22
    touch   982.0 V  OVER  at 4.57,-1
    touch   966.5 V  OVER  at 11.69,-0.72
    touch   941.6 V  OVER  at -1,3
    step    510.4 V  OVER  from 5.52,0.06 to 5.49,-0.94
    step    444.2 V  ok    from 0.1,6.88 to -0.64,7.55
    step    412.1 V  ok    from 10.94,0.03 to 11.6,-0.72

  FAIL: 262 of 1,658 sampled steps and touches are over their limits.

  """

test "thin metal in uniform soil: a bonded pipe, a loose post and a shallow loose pipe"
    with scenarios {
  set_time_limit(120s)
  with_file(thin_design, () => {
    expect run_command("site --check") == CommandResult { exit_code: 1, stdout: thin_report }
  })
}

const thick_design = """
  soil 400 to 2 then 80
  fault 600 at 0,0,0.5
  step-limit 1100
  touch-limit 2500
  property -3,-3 12,-3 12,9 -3,9
  yard 0,0 9,0 8,6 0,5
  mesh 0,0 9,6 depth 0.5 wires 2 by 2 diameter 10
  rod 0,6,0.5 length 3 diameter 16
  metal 9.9,0.4,0.2 9.9,0.4,3.5 diameter 600
  metal -4,1.7,1.1 5,2.4,1.4 diameter 150

  """

const thick_report = """
  600 A into soil of 400 Ω·m to 2 m, then 80 Ω·m
                  as drawn
    Resistance    13.847 Ω
    Voltage rise  8308.3 V
    Worst touch   6817.5 V  limit 2500 V
    Worst step    2907.9 V  limit 1100 V
    Segments            25
    Touch is sampled in and within 1 m of the yard 0,0 9,0 8,6 0,5

  Surface voltage
    0000000000000001111111111111111111111111111111111111111111100000000000000
    0000000000000111111111111111111111111111111111111111111111111100000000000
    0000000000011111111111111111111111111111111111111111111111111111000000000
    0000000000111111111111111122222222222222222111111111111111111111110000000
    0000000001111111111111122222222222222222222222222222221111111111111000000
    0000000011111111111112222223333333333333333322222222222221111111111100000
    0000000111111111111122223334444444444444443!33!33!!!!!!322221111111110000
    00000001111111111112222334!!!!!!!5!!5!!5!!5!!5!!5!!!!!!!33222111111111000
    0000001111111111112222333!!!!!!65!!!5!!5!!5!!5!!5!!!!!!!!3322211111111100
    000000111111111111222233!4!!6!5!5!44!4!44!44!4!!4!!!!!!!43322211111111100
    000000111111111111222233!!!!!!!!!!4!!3!!3!33!33!3!!!45!!!4322211111111100
    00000011111111111122223334!55!44!33!33!33!33!33!33!!44!5!4322211111111100
    000000111111111111222223!4!!!!4!33333333333!333333!344!!!3322211111111100
    000000111111111112222223!4!!!!4!!33!33!33!33!33!33!4!!!!!3322211111111100
    00000001111111111222222334!55!44!33!3!!3!!3!!33!33!!!!5!!!222111111111100
    000000011111111111122222!!!!!!!!44!!4!44!44!44!44!4!!!5!!!221111111111100
    000000001111111111112222!!!!!!!!!5!!5!!5!!!!!5!!5!!5!!!!!!!11111111111000
    0000000001111111111112222!!!!!!!!5!!5!!5!!5!!5!!5!!5!!!!!!111111111110000
    0000000000111111111111122!!3!!!!33!33!33!33!33!33!33!!3!!!111111111100000
    0000000000001111111111111222222222222222222222222222222211111111111000000
    0000000000000111111111111111112222222222222222222221111111111111110000000
    0000000000000001111111111111111111111111111111111111111111111111000000000
    0000000000000000011111111111111111111111111111111111111111111100000000000
    0000000000000000000011111111111111111111111111111111111111110000000000000
    0000000000000000000000011111111111111111111111111111111100000000000000000
    x runs from -9 to 14.9 m, and y up from -5 to 11 m.
    A digit is tenths of the voltage rise, and ! marks a reading over its limit.

  Metal that isn't connected to the grid
    line 9   metal 9.9,0.4,0.2 9.9,0.4,3.5 diameter 600  floats at 1408.3 V
    line 10  metal -4,1.7,1.1 5,2.4,1.4 diameter 150     floats at 2271.8 V

  Other metal that's bonded to the grid
    none

  Added copper
    none

  Materials
                       drawn  added   total
    Wire, 10 mm       30.0 m  0.0 m  30.0 m
    Rod, 16 mm × 3 m       1      0       1
    As solid copper    27 kg   0 kg   27 kg
    Rods used from stock: 0 of 0

  Worst remaining spots
    touch  6817.5 V  OVER  at 9.96,0.31
    touch  5905.3 V  OVER  at -0.67,-0.74
    touch  5781.5 V  OVER  at 5,2.95
    touch  5346.6 V  OVER  at 8.18,6.98
    touch  5279.9 V  OVER  at 7,-1
    step   2907.9 V  OVER  from 8.83,0.41 to 9.83,0.36
    step   2130.1 V  OVER  from 8.9,5.87 to 9.65,6.53
    step   2092.2 V  OVER  from 0.13,0.1 to -0.53,-0.65

  FAIL: 724 of 1,172 sampled steps and touches are over their limits.

  """

test "a loose pile and a loose main in two layers" with scenarios {
  set_time_limit(120s)
  with_file(thick_design, () => {
    expect run_command("site --check") == CommandResult { exit_code: 1, stdout: thick_report }
  })
}

const search_design = """
  soil 600 to 4 then 60
  fault 500 at 0,0,0.5
  step-limit 850
  touch-limit 1100
  property -1,-2 10,-1 11,7 -2,6
  yard 0,0 8,0 7,5 0,4
  stock 7 rods length 3 diameter 16 coupled 2
  wire 0,0,0.5 8,0,0.5 7,5,0.5 0,4,0.5 0,0,0.5 diameter 10
  metal 3,-5,1.3 4,9,1.3 diameter 40

  """

const search_report = """
  500 A into soil of 600 Ω·m to 4 m, then 60 Ω·m
                   as drawn  with additions
    Resistance     37.713 Ω         6.505 Ω
    Voltage rise  18856.5 V        3252.3 V
    Worst touch   13557.0 V        1098.6 V  limit 1100 V
    Worst step     5075.4 V         847.8 V  limit 850 V
    Segments             21              58
    Touch is sampled in and within 1 m of the yard 0,0 8,0 7,5 0,4

  Surface voltage
    1111111111111111111111111111111111111111111111111111111111111110
    1111111111111111111111111111111111111111111111111111111111111111
    1111111111111111111111111111111111111111111111111111111111111111
    1111111111111111111111111111222222222111111111111111111111111111
    1111111111111111111122222222222222222222222221111111111111111111
    1111111111111112222222222222222222222222222222222111111111111111
    1111111111112222222222222222233333333322222222222222111111111111
    1111111112222222222222333333333333333333333332222222221111111111
    1111111222222222233333333333344444444444433333332222222211111111
    1111112222222233333334444444444455555544444444433332222221111111
    1111222222223333344444455555555555666666666655544333222222111111
    1112222222233334445555666666666777777777777776554433322222221111
    1112222223333445566667777777777777777777788877654443332222221111
    1122222223334445666777777777777788888888888877655443333222222111
    1222222233334445566778888888888888888888888887665544333222222211
    1222222233334455566788888887777777777777788887765544333322222211
    1222222233344455667788888877777777777777888888766554433322222221
    1222222333344455677888888888888778888888888888876554433332222221
    1222222233344455667788888887777777777788888888876654443332222221
    1222222233334455567788888777777777777777888888876654443332222221
    1222222233334445567788888888887777888888888888877654443332222221
    1122222223333445567788888888888888888888888888776654433332222221
    1122222223333444566777777777777777777777777777766544433322222211
    1112222222333344455566666666666666666666666666555443333222222211
    1111222222233333444445555555555555555555555554444433332222222111
    1111122222222333333444444444444444444444444444333333222222221111
    1111112222222223333333333444444444444333333333333322222222111111
    1111111122222222222333333333333333333333333332222222222221111111
    1111111111222222222222223333333333333332222222222222222111111111
    1111111111111222222222222222222222222222222222222222111111111111
    1111111111111111222222222222222222222222222222221111111111111111
    1111111111111111111122222222222222222222222111111111111111111111
    1111111111111111111111111111111111111111111111111111111111111111
    1111111111111111111111111111111111111111111111111111111111111111
    1111111111111111111111111111111111111111111111111111111111111111
    1111111111111111111111111111111111111111111111111111111111111111
    x runs from -6.8 to 14.1 m, and y up from -10 to 14 m.
    A digit is tenths of the voltage rise, and ! marks a reading over its limit.

  Metal that isn't connected to the grid
    line 9  metal 3,-5,1.3 4,9,1.3 diameter 40  floats at 1844.8 V, above the touch limit

  Other metal that's bonded to the grid
    none

  Added copper
    rod 8,0,0.5 length 6 diameter 16
    rod 0,4,0.5 length 6 diameter 16
    rod 0,0,0.5 length 6 diameter 16
    wire 7,5,0.5 8.225,6.75,0.5 diameter 10
    wire 9.096,-0.73,0.5 7.739,6.056,0.5 diameter 10
    wire 8.147,6.639,0.5 -1.75,5.225,0.5 diameter 10
    wire 0,0,0.5 -1,-1,0.5 diameter 10
    wire -1,-1,0.5 9,-1,0.5 diameter 10
    wire -1.5,2.213,0.5 8.507,2.213,0.5 diameter 10
    rod 4.455,4.636,0.5 length 3 diameter 16

  Materials
                       drawn   added   total
    Wire, 10 mm       24.2 m  40.5 m  64.6 m
    Rod, 16 mm × 6 m       0       3       3
    Rod, 16 mm × 3 m       0       1       1
    As solid copper    17 kg   66 kg   83 kg
    Rods used from stock: 7 of 7

  Worst remaining spots
    touch  1098.6 V  ok  at -1,4.06
    touch  1065.9 V  ok  at -1,0.52
    touch   832.4 V  ok  at 8.82,-0.57
    touch   797.7 V  ok  at 3.63,1.13
    touch   756.7 V  ok  at 5.5,3.5
    step    847.8 V  ok  from 7.86,6.49 to 8.48,7.28
    step    779.5 V  ok  from -0.62,-0.91 to -1.33,-1.62
    step    758.4 V  ok  from 8.99,-0.48 to 9.9,-0.89

  PASS: all 1,459 sampled steps and touches are within their limits.

  """

test "a search adds coupled rods, a single rod and wire to a slanting property" with scenarios {
  set_time_limit(120s)
  with_file(search_design, () => {
    expect run_command("site") == CommandResult { exit_code: 0, stdout: search_report }
  })
}
