spacing 1

dancer Ana
  at     0    0    0
  with   3    12   0    Ben    # a lift, from count 3 to count 12

dancer Ben
  at     0    4    0
  at     4    0    0
  at     12   0    0
  at     16   4    0

dancer Chloe
  reach  0    8    1.5         # she has a flag until count 8
  at     0    -4   2
  at     8    4    2
