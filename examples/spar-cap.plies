# Spar cap, suction side. Positions are millimetres from the root.
length  30000 mm
width     600 mm
spacing   150 mm   # least distance between any two ply ends

fabric UD    0.88 mm  1750 g/m2
fabric BX    0.56 mm  1100 g/m2
fabric Skin  0.30 mm   520 g/m2

pattern UD/0 UD/0 BX/45 BX/-45

needs 4 at   0 deg over 0..12000   # flapwise bending
needs 2 at   0 deg over 12000..24000
needs 1 at  45 deg over 0..24000
needs 1 at -45 deg over 0..24000

# From the mold upward.
ply P01  Skin/90  0..30000      locked
ply P02  UD/0     0..29000
ply P03  UD/0     0..27000
ply P04  BX/45    0..25000
ply P05  BX/-45   0..24500
ply P06  UD/0     0..18000
ply P07  UD/0     0..14100      # covers the web joint
ply P08  BX/45    0..11000
ply P09  BX/-45   0..6000
ply P10  Skin/90  0..30000      locked

note thickness at  3000 = 6.360 mm
note thickness at 12000 = 5.240 mm
note thickness at 20000 = 3.480 mm
note weight over 0..12000 = 84.948 kg
note weight = 155.115 kg   # cured, without adhesive
