Fit 2 × GS18-220-600.
The worst hand force is 58.5 N, at -12.5°. Without struts it's 164.6 N.
Within the tolerances it can reach 77.6 N, at -12.5°.

Drilling positions
  Van   sill bracket      x   58 mm      y  279 mm
  Ramp  side rail     along  368 mm  above    3 mm

Margins
  Each strut stops 17.9 mm from bottoming out, and 32.0 mm from full extension.
  Without friction, the lowered ramp is held down by 50.5 N at -5 °C and 22.0 N at 65 °C.

Within the tolerances
  Each hole may be 2 mm off, and the push from 85% to 105% of the catalog's.
  Each strut stops at least 13.2 mm from bottoming out, and 27.5 mm from full extension.
  Without friction, the lowered ramp is held down by at least 10.6 N.
  It can rise by itself from 41°.
  It can fall by itself up to 66°.

If the ramp is let go
  At -5 °C  it falls by itself  from -12.5° to 57°
            it stays put        from 58° to 67°
            it rises by itself  from 68° to 90°
  At 65 °C  it falls by itself  from -12.5° to 28°
            it stays put        from 29° to 51°
            it rises by itself  from 52° to 90°

Hand force at -5 °C (^ raising, v lowering, x both)
   60 N |^^^^^^^^^
   50 N |         ^^^^^^^^^^^^
   40 N |vvvvvvvvvvvvvv      ^^^^^^^
   30 N |             vvvvvvvvvv   ^^^^^
   20 N |                       vvvvvv  ^^^^
   10 N |                             vvvvv ^^^^
    0 N |---------------------------------vvvvv^^^^----------
  -10 N |                                     vvvvv^^^
  -20 N |                                         vvvv^^^
  -30 N |                                             vvv^^^
  -40 N |                                                vvvx
  -50 N |                                                   v
  -60 N |
         ......+.........+.........+.........+.........+.....
               0°        20°       40°       60°       80°

Hand force at 65 °C (^ raising, v lowering, x both)
   60 N |
   50 N |
   40 N |
   30 N |^^^^^^^^^
   20 N |        ^^^^^^^^^^^^^^^
   10 N |vvvvvvvvvvvvvv        ^^^^^^^^
    0 N |--------------vvvvvvvvvvvv---^^^^^^-----------------
  -10 N |                          vvvvvvv  ^^^^^
  -20 N |                                 vvvvv ^^^^^
  -30 N |                                      vvvvv^^^^^
  -40 N |                                           vvvv^^^^
  -50 N |                                               vvvvx
  -60 N |                                                   v
         ......+.........+.........+.........+.........+.....
               0°        20°       40°       60°       80°

Hand force in newtons (above zero is toward stowed, and below zero is toward lowered)
               Strut   Raising  Lowering   Raising  Lowering  Raising with
   Angle  length, mm  at -5 °C  at -5 °C  at 65 °C  at 65 °C     no struts
  -12.5°       302.9      58.5      42.7      30.0      14.1         161.5
      0°       326.9      56.0      39.1      25.9       9.0         164.6
     45°       414.7      29.4      14.2       5.7      -9.6         114.4
     90°       472.9     -37.0     -45.7     -46.8     -55.5          -1.9
