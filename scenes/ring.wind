title A ring that grows to hold everything

# Two whirls that turn the same way have a saddle between them, and a third whirl behind.
whirl at 10N 130W radius 30
whirl at 10N 50W radius 30

# It starts empty, takes in a whirl and then its saddle, and grows until it holds all four.
ring at 40N 0E radius 20
  14% at 10N 50W
  20%
  32% at 10N 70W radius 34
  40%
  70% at 45N 60W radius 165
  84%
