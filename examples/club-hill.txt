# Distances are in metres. Left and right are as seen from the finish, looking up the hill.
name Club hill, Tuesday training

slope 32 160   # width and length, on the map
start 16       # from the left edge
carve 10       # the radius of the tightest turn that the skis can carve
skid 0.4       # percent of the speed that's lost for each degree of skid

# From the left edge, down from the start, and the side of the pole to pass on.
gate 18 14 right
gate 14.5 28 left
gate 18.5 42 right
gate 14.5 56 left
gate 18.5 71 right
gate 13.5 86 left
gate 17 99 right
gate 15 110 left
gate 19.5 124 right
gate 16 138 left
gate 18 150 right

# Evenly spaced rows, from the start down to the finish, each from the left edge to the right.
heights 38.1 37.9 37.8 37.7 37.7 37.7 37.8 37.9 38.1
heights 36.5 36.3 36.2 36.1 36.1 36.1 36.1 36.2 36.4
heights 34.8 34.7 34.5 34.4 34.4 34.3 34.1 34.2 34.6
heights 33.2 33.1 33.0 32.9 32.8 32.8 32.8 32.9 33.2
heights 31.7 31.9 32.0 31.7 31.3 31.2 31.2 31.4 31.5
heights 29.9 29.8 29.7 29.6 29.5 29.5 29.6 29.7 29.9
heights 28.2 28.1 27.9 27.9 27.9 28.0 28.1 28.2 28.3
heights 26.5 26.4 26.2 26.2 26.3 26.7 27.1 26.9 26.7
heights 24.6 24.5 24.3 24.3 24.3 24.4 24.5 24.6 24.7
heights 22.2 22.1 21.9 21.9 21.8 21.9 21.9 22.1 22.2
heights 19.4 19.2 19.1 19.0 19.0 19.0 19.1 19.2 19.4
heights 17.0 16.8 16.7 16.6 16.6 16.6 16.7 16.8 17.0
heights 15.1 14.9 14.7 14.5 14.6 14.7 14.8 14.9 15.1
heights 13.4 13.1 12.6 12.3 12.5 12.9 13.1 13.2 13.4
heights 11.9 11.7 11.5 11.3 11.4 11.5 11.7 11.8 12.0
heights 10.7 10.5 10.4 10.3 10.3 10.6 11.1 11.2 11.0
heights  9.4  9.2  9.1  9.0  9.0  9.0  9.2  9.3  9.4
heights  7.6  7.6  7.5  7.2  7.0  7.0  7.1  7.2  7.4
heights  5.5  5.6  5.4  5.1  5.0  5.0  5.0  5.2  5.3
heights  3.6  3.4  3.3  3.2  3.2  3.2  3.3  3.4  3.6
heights  1.9  1.7  1.6  1.5  1.5  1.5  1.6  1.7  1.9
