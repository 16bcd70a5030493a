# An L-shaped substation, with a water main under its east wing.
soil 150                        # ohm-metres
fault 2500 at 0,0,0.5           # amperes into the soil, and where they enter the grid
step-limit 900                  # volts
touch-limit 650

property -4,-4 54,-4 54,24 28,24 28,44 -4,44
yard 0,0 50,0 50,20 25,20 25,40 0,40
stock 8 rods length 6 diameter 16

mesh 0,0 50,20 depth 0.5 wires 5 by 3 diameter 10.5
wire 0,20,0.5 0,40,0.5 25,40,0.5 25,20,0.5 diameter 10.5
rod 0,0,0.5 length 3 diameter 16

metal 44,-12,1.4 44,34,1.4 diameter 150    # the water main
metal 36,30,0 36,30,1 diameter 60          # a neighbour's gatepost
