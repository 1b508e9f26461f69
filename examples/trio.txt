# Distances are in meters.
spacing 1

dancer Ana
  at     4     0    0     # count, x, y
  at     5     6    0
  at     12    6    4

dancer Ben
  at     4     6    0.5
  at     5     0    0.5
  exit   8     -3   0.5

dancer Chloe
  enter  19/3  9    2
  at     9     6.5  2
