name First turns    # optional
slope 16 30         # width and length on the map, each from 1 to 10000
start 8             # from the left edge; optional, and the middle by default
carve 8             # radius of the tightest turn that the skis can carve, from 1 to 1000
skid 0.6            # percent of the speed lost for each degree of skid, from 0.001 to 100
gate 10 10 right    # from the left edge, down from the start, and the side to pass on
gate 6.5 21 left
heights 8 8.5 8     # the row at the start, from the left edge to the right
heights 4 3.5 4.5   # rows and columns are evenly spaced, with at least two of each
heights 0 0 0       # the row at the finish
