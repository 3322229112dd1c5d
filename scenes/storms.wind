title Storms in a trade wind

# A broad breeze, which on its own would blow from one source to one sink.
breeze at 5N 20W toward E radius 110 strength 0.6
  50% at 15S 10E toward NE

# This storm grows, travels and dies away.
whirl at 20N 60W radius 26 strength 0 inflow 10
  20% at 30N 55W strength 1.5
  45% at 48N 20W
  70% at 40N 15E strength 0

# This one turns clockwise, and takes over as the first fades.
whirl at 30S 20E radius 30 strength -1.3 inflow 15
  25% at 35S 0E strength 0
  45% at 25S 120E
  70% at 30S 70E strength -1.6

# This one wanders over the north pole.
whirl at 55N 160E radius 30 strength 0.7
  50% at 75N 120W inflow -30
