title Storms in a trade wind

# A broad breeze, which on its own would blow from one source to one sink.
breeze at 0N 20W toward E radius 180 strength 0.6
  50% at 10S 0E toward 65

# This storm grows, travels and dies away.
whirl at 15N 45W radius 24 strength 0 inflow 10
  18% at 22N 50W strength 1.7
  36% at 38N 85W
  54% at 45N 150W strength 0

# This one turns clockwise, and takes over as the first fades.
whirl at 15S 150E radius 26 strength 0 inflow 15
  32% strength 0
  52% at 10S 170E strength -1.7
  72% at 25S 130E
  94% at 30S 60E strength 0

# This one wanders over the north pole.
whirl at 60N 0E radius 22 strength 0.2
  45% at 62N 170W strength 0.2
  75% at 65N 110E strength 1.4
