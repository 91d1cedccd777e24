Fit 2 × GS28-300-1400.
The worst hand force is 47.8 N, at -12.5°. Without struts it's 164.4 N.

Drilling positions
  Van   sill bracket      x   20 mm      y  335 mm
  Ramp  side rail     along  444 mm  above   39 mm

Margins
  Each strut stops 12.1 mm from bottoming out, and 220.6 mm from full extension.
  Without friction, the lowered ramp is held down by 41.0 N at -5 °C and 10.0 N at 65 °C.

If the ramp is let go
  At -5 °C  it falls by itself  from -12.5° to 43°
            it stays put        from 44° to 57°
            it rises by itself  from 58° to 80°
  At 65 °C  it falls by itself  from -12.5° to -8°
            it stays put        from -7° to 17°
            it rises by itself  from 18° to 80°

Hand force at -5 °C (^ raising, v lowering, x both)
   50 N |^^^^
   40 N |    ^^^^^^^^^^^
   30 N |vvvvvvvvvv    ^^^^^^^^
   20 N |          vvvvvvvvv  ^^^^^^^
   10 N |                  vvvvvvvv ^^^^^^
    0 N |-------------------------vvvvvvv-^^^^^---------
  -10 N |                               vvvvvv^^^^^
  -20 N |                                     vvvvvx^^^^
  -30 N |                                          vvvvx
  -40 N |
  -50 N |
         ......+.........+.........+.........+.........+
               0°        20°       40°       60°       80°

Hand force at 65 °C (^ raising, v lowering, x both)
   50 N |
   40 N |
   30 N |
   20 N |^^
   10 N |  ^^^^^^^^^
    0 N |vvvvvvv----^^^^^^^^^---------------------------
  -10 N |       vvvvvvvvv    ^^^^^^^^^
  -20 N |                vvvvvvvvvv  ^^^^^^^^
  -30 N |                         vvvvvvvvvv ^^^^^^^^
  -40 N |                                   vvvvvvvvx^^^
  -50 N |                                            vvv
         ......+.........+.........+.........+.........+
               0°        20°       40°       60°       80°

Hand force in newtons (above zero is toward stowed, and below zero is toward lowered)
               Strut   Raising  Lowering   Raising  Lowering  Raising with
   Angle  length, mm  at -5 °C  at -5 °C  at 65 °C  at 65 °C     no struts
  -12.5°       422.1      47.8      34.3      16.8       3.3         161.3
      0°       432.2      42.8      28.5       9.6      -4.8         164.4
     45°       469.4      12.1      -0.9     -15.9     -28.8         114.2
     80°       489.3     -25.3     -33.4     -39.5     -47.6          26.3
