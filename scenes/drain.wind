title A whirl becomes a sink, and then a source

whirl at 30N 0E radius 70
  25% inflow 75
  50% inflow 0
  75% inflow -75
