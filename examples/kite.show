# Lengths are in meters. x is to the right, y is away from the audience, and z is up.
drones 40
separation 1.5
speed 8

picture sun
  ring 0 0 20 6 20 #ffd84a
  point 0 0 20 #ffffff

picture kite
  fly 10
  hold 3
  travel #ffc000
  ink r #ff3018
  grid -4 0 28 2
  row ..r..
  row .rrr.
  row rrrrr
  row .rrr.
  row ..r..
  line 0 0 18  6 0 10  6 #ff8a1e #2040ff
