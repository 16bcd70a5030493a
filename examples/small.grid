soil 100                            # ohm-metres
fault 400 at 0,0,0.5                # amperes, and where they enter the grid
step-limit 600                      # volts
touch-limit 600
property -2,-2 14,-2 14,10 -2,10    # where copper may be added
yard 0,0 12,0 12,8 0,8              # where bonded equipment stands
stock 4 rods length 3 diameter 16
mesh 0,0 12,8 depth 0.5 wires 3 by 2 diameter 10
