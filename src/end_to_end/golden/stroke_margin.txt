Fit 2 × GS22-300-1000.
The worst hand force is 86.1 N, at -9°. Without struts it's 164.4 N.

Drilling positions
  Van   sill bracket      x   14 mm      y  334 mm
  Ramp  side rail     along  451 mm  above   19 mm

Margins
  Each strut stops 36.6 mm from bottoming out, and 196.9 mm from full extension.
  Without friction, the lowered ramp is held down by 80.4 N at -5 °C and 59.7 N at 65 °C.

If the ramp is let go
  At -5 °C  it falls by itself  from -12.5° to 74°
            it stays put        from 75° to 78°
            it rises by itself  from 79° to 90°
  At 65 °C  it falls by itself  from -12.5° to 66°
            it stays put        from 67° to 72°
            it rises by itself  from 73° to 90°

Hand force at -5 °C (^ raising, v lowering, x both)
   90 N |^^^^^^^
   80 N |       ^^^^^^^^^^^
   70 N |vvvvvvvvvvvvvvvvv^^^^^^
   60 N |                vvvvvvv^^^^^
   50 N |                       vvvvx^^^^
   40 N |                           vvvvx^^^
   30 N |                               vvvvx^^^
   20 N |                                   vvvx^^^
   10 N |                                       vvxx^^
    0 N |------------------------------------------vvxx^^----
  -10 N |                                             vvxx^^
  -20 N |                                                 vxx
  -30 N |
         ......+.........+.........+.........+.........+.....
               0°        20°       40°       60°       80°

Hand force at 65 °C (^ raising, v lowering, x both)
   90 N |
   80 N |
   70 N |^^
   60 N | ^^^^^^^^^^^^^^^^
   50 N |vvvvvvvvvvvvvvvv^^^^^^^^
   40 N |               vvvvvvvv^^^^^^
   30 N |                       vvvvvx^^^^
   20 N |                            vvvvvx^^^
   10 N |                                 vvvvx^^^
    0 N |--------------------------------------vvvx^^^-------
  -10 N |                                          vvvx^^^
  -20 N |                                              vvxx^^
  -30 N |                                                  vv
         ......+.........+.........+.........+.........+.....
               0°        20°       40°       60°       80°

Hand force in newtons (above zero is toward stowed, and below zero is toward lowered)
               Strut   Raising  Lowering   Raising  Lowering  Raising with
   Angle  length, mm  at -5 °C  at -5 °C  at 65 °C  at 65 °C     no struts
  -12.5°       431.6      85.9      75.0      65.2      54.3         161.3
     -9°       434.4      86.1      75.0      64.9      53.8         162.9
      0°       441.8      85.1      73.7      63.3      51.9         164.4
     45°       477.5      51.1      41.2      33.8      23.9         114.2
     90°       498.0     -19.3     -24.2     -24.1     -29.0          -2.1
