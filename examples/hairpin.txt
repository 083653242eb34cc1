# Gates 4 and 5 come close together, and catch out a skier who doesn't look past gate 4.
name The hairpin

slope 36 90
carve 8
skid 0.5

gate 20 12 right
gate 15 25 left
gate 17 37 right
gate 25 50 right
gate 24 53 left
gate 15 66 left
gate 19 79 right

heights 25.0 24.5 24.4 24.8 25.5
heights 21.5 21.4 20.6 21.0 21.8
heights 17.6 16.6 16.9 17.9 17.7
heights 13.9 13.2 12.4 12.6 13.6
heights  8.4  8.9  8.0  7.2  7.9
heights  4.3  3.7  3.9  4.4  4.2
heights  0.6  0.1  0.0  0.2  0.7
