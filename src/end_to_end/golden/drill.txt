Fit 2 × GS28-300-1400.
The worst hand force is 53.1 N, at -12.5°. Without struts it's 164.4 N.
Within the tolerances it can reach 56.1 N, at -12.5°.

Drilling positions
  Van   sill bracket      x   14 mm      y  336 mm
  Ramp  side rail     along  451 mm  above   19 mm

Margins
  Each strut stops 21.8 mm from bottoming out, and 213.9 mm from full extension.
  Without friction, the lowered ramp is held down by 46.5 N at -5 °C and 16.9 N at 65 °C.

Within the tolerances
  Each hole may be 1 mm off, and the push from 100% to 100% of the catalog's.
  Each strut stops at least 19.6 mm from bottoming out, and 211.7 mm from full extension.
  Without friction, the lowered ramp is held down by at least 13.1 N.
  It can rise by itself from 33°.
  It can fall by itself up to 60°.

If the ramp is let go
  At -5 °C  it falls by itself  from -12.5° to 56°
            it stays put        from 57° to 66°
            it rises by itself  from 67° to 90°
  At 65 °C  it falls by itself  from -12.5° to 13°
            it stays put        from 14° to 40°
            it rises by itself  from 41° to 90°

Hand force at -5 °C (^ raising, v lowering, x both)
   50 N |^^^^^^^^^^^^^^
   40 N |vvvvvvvvv    ^^^^^^^^^
   30 N |         vvvvvvvvvv   ^^^^^^
   20 N |                   vvvvvvvv ^^^^^
   10 N |                          vvvvvvv^^^^^
    0 N |--------------------------------vvvvvx^^^^----------
  -10 N |                                     vvvvvx^^^
  -20 N |                                          vvvvxx^^^
  -30 N |                                               vvvxx
  -40 N |
         ......+.........+.........+.........+.........+.....
               0°        20°       40°       60°       80°

Hand force at 65 °C (^ raising, v lowering, x both)
   50 N |
   40 N |
   30 N |
   20 N |^^^^^^^^^^^^
   10 N |vvvvvvv     ^^^^^^^^^^^
    0 N |-------vvvvvvvvvvvvv---^^^^^^^^---------------------
  -10 N |                   vvvvvvvvvvv ^^^^^^^
  -20 N |                             vvvvvvvvvx^^^^^^
  -30 N |                                      vvvvvvvxx^^^^^
  -40 N |                                              vvvvvx
         ......+.........+.........+.........+.........+.....
               0°        20°       40°       60°       80°

Hand force in newtons (above zero is toward stowed, and below zero is toward lowered)
               Strut   Raising  Lowering   Raising  Lowering  Raising with
   Angle  length, mm  at -5 °C  at -5 °C  at 65 °C  at 65 °C     no struts
  -12.5°       431.8      53.1      40.0      23.6      10.5         161.3
      0°       441.5      50.3      36.5      19.1       5.3         164.4
     45°       476.0      22.5      10.5      -2.7     -14.7         114.2
     90°       496.0     -28.1     -33.7     -35.3     -40.9          -2.1
