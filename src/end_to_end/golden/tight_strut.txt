Fit 2 × Tight.
The worst hand force is 54.7 N, at -12.5°. Without struts it's 164.4 N.
Within the tolerances it can reach 58.1 N, at -12.5°.

Drilling positions
  Van   sill bracket      x   14 mm      y  336 mm
  Ramp  side rail     along  452 mm  above   17 mm

Margins
  Each strut stops 22.5 mm from bottoming out, and 213.0 mm from full extension.
  Without friction, the lowered ramp is held down by 46.8 N at -5 °C and 17.3 N at 65 °C.

Within the tolerances
  Each hole may be 0 mm off, and the push from 97% to 103% of the catalog's.
  Each strut stops at least 22.5 mm from bottoming out, and 213.0 mm from full extension.
  Without friction, the lowered ramp is held down by at least 13.1 N.
  It can rise by itself from 36°.
  It can fall by itself up to 57°.

If the ramp is let go
  At -5 °C  it falls by itself  from -12.5° to 55°
            it stays put        from 56° to 66°
            it rises by itself  from 67° to 90°
  At 65 °C  it falls by itself  from -12.5° to 10°
            it stays put        from 11° to 42°
            it rises by itself  from 43° to 90°

Hand force at -5 °C (^ raising, v lowering, x both)
   50 N |^^^^^^^^^^^^^^^
   40 N |vvvvvvv        ^^^^^^^^
   30 N |       vvvvvvvvvvv    ^^^^^^^
   20 N |                  vvvvvvvv  ^^^^^^
   10 N |                         vvvvvvv ^^^^^
    0 N |-------------------------------vvvvvv-^^^^----------
  -10 N |                                     vvvvv^^^^^
  -20 N |                                          vvvvx^^^^
  -30 N |                                               vvvxx
  -40 N |
         ......+.........+.........+.........+.........+.....
               0°        20°       40°       60°       80°

Hand force at 65 °C (^ raising, v lowering, x both)
   50 N |
   40 N |
   30 N |^
   20 N |^^^^^^^^^^^^^^
   10 N |vvvvvv       ^^^^^^^^^^^
    0 N |-----vvvvvvvvvvvvv-----^^^^^^^^^--------------------
  -10 N |                  vvvvvvvvvvv  ^^^^^^^^
  -20 N |                            vvvvvvvvv ^^^^^^^
  -30 N |                                     vvvvvvvvx^^^^^^
  -40 N |                                             vvvvvvx
         ......+.........+.........+.........+.........+.....
               0°        20°       40°       60°       80°

Hand force in newtons (above zero is toward stowed, and below zero is toward lowered)
               Strut   Raising  Lowering   Raising  Lowering  Raising with
   Angle  length, mm  at -5 °C  at -5 °C  at 65 °C  at 65 °C     no struts
  -12.5°       432.5      54.7      39.1      25.2       9.6         161.3
      0°       442.2      51.8      35.3      20.6       4.2         164.4
     45°       476.7      23.4       9.2      -1.8     -16.1         114.2
     90°       496.9     -28.2     -34.5     -35.5     -41.8          -2.1
