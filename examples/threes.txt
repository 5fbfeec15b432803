# Twelve choices with three options each, and some 350,000 allowed variants.
choice c1: a, b, c
choice c2: a, b, c
choice c3: a, b, c
choice c4: a, b, c
choice c5: a, b, c
choice c6: a, b, c
choice c7: a, b, c
choice c8: a, b, c
choice c9: a, b, c
choice c10: a, b, c
choice c11: a, b, c
choice c12: a, b, c

forbid c1 = b, c6 = c
forbid c3 = c, c9 = b
forbid c5 = b, c12 = b
forbid c2 = c, c7 = b, c11 = c
forbid c4 = b, c8 = c, c10 = a

interact c1, c5
interact c2, c3
interact c7, c11
