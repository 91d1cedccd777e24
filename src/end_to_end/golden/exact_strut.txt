Fit 2 × GS28-300-1400.
The worst hand force is 47.9 N, at -12.5°. Without struts it's 164.4 N.

Drilling positions
  Van   sill bracket      x   14 mm      y  334 mm
  Ramp  side rail     along  451 mm  above   19 mm

Margins
  Each strut stops 21.6 mm from bottoming out, and 211.9 mm from full extension.
  Without friction, the lowered ramp is held down by 41.0 N at -5 °C and 10.0 N at 65 °C.

If the ramp is let go
  At -5 °C  it falls by itself  from -12.5° to 54°
            it stays put        from 55° to 65°
            it rises by itself  from 66° to 90°
  At 65 °C  it falls by itself  from -12.5° to -5°
            it stays put        from -4° to 33°
            it rises by itself  from 34° to 90°

Hand force at -5 °C (^ raising, v lowering, x both)
   50 N |^^^^^^^
   40 N |       ^^^^^^^^^^^^
   30 N |vvvvvvvvvvvvvvv    ^^^^^^^
   20 N |               vvvvvvvvv  ^^^^^^
   10 N |                        vvvvvvv ^^^^^
    0 N |-------------------------------vvvvvv^^^^^----------
  -10 N |                                    vvvvvx^^^^
  -20 N |                                          vvvvxx^^^
  -30 N |                                               vvvxx
  -40 N |
         ......+.........+.........+.........+.........+.....
               0°        20°       40°       60°       80°

Hand force at 65 °C (^ raising, v lowering, x both)
   50 N |
   40 N |
   30 N |
   20 N |^^^
   10 N |   ^^^^^^^^^^^^^^^
    0 N |vvvvvvvvvvvv-----^^^^^^^^^^^^-----------------------
  -10 N |           vvvvvvvvvvvvvvv  ^^^^^^^^^
  -20 N |                         vvvvvvvvvvvx^^^^^^^
  -30 N |                                    vvvvvvvvxx^^^^^^
  -40 N |                                              vvvvvv
         ......+.........+.........+.........+.........+.....
               0°        20°       40°       60°       80°

Hand force in newtons (above zero is toward stowed, and below zero is toward lowered)
               Strut   Raising  Lowering   Raising  Lowering  Raising with
   Angle  length, mm  at -5 °C  at -5 °C  at 65 °C  at 65 °C     no struts
  -12.5°       431.6      47.9      34.3      16.9       3.3         161.3
      0°       441.8      45.2      31.0      12.7      -1.6         164.4
     45°       477.5      19.9       7.6      -6.0     -18.3         114.2
     90°       498.0     -27.8     -33.3     -34.8     -40.4          -2.1
