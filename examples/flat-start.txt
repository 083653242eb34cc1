# The first 10 m and the last 30 m are level, so nobody finishes without --skate.
name Flat start and run-out

slope 20 80
carve 8
skid 0.4

gate 11.5 19 right
gate 8 30 left
gate 12 41 right
gate 9 55 left

heights 6 6
heights 6 6
heights 4 4
heights 2 2
heights 0.8 0.8
heights 0 0
heights 0 0
heights 0 0
heights 0 0
