title Combed one way, it still has two crowns

# The breeze blows right over the north pole, and swings round as it does.
breeze at 90N 0E toward N radius 180
  50% at 60N 0E toward E
