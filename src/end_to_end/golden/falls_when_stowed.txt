Fit 2 × GS18-250-600.
The worst hand force is 80.3 N, at 27°. Without struts it's 164.4 N.
Warning: the stowed ramp can fall by itself.

Drilling positions
  Van   sill bracket      x  -40 mm      y  251 mm
  Ramp  side rail     along  427 mm  above  -10 mm

Margins
  Each strut stops 120.5 mm from bottoming out, and 22.8 mm from full extension.
  Without friction, the lowered ramp is held down by 41.0 N at -5 °C and 10.0 N at 65 °C.

If the ramp is let go
  At -5 °C  it falls by itself  from -12.5° to 90°
  At 65 °C  it falls by itself  from -12.5° to 90°

Hand force at -5 °C (^ raising, v lowering, x both)
  80 N |            ^^^^^^^^^^^^^^^^^
  70 N |      ^^^^^^    vvvvvvvvvvvvx^^^^^^
  60 N |  ^^^^^  vvvvvvv             vvvvvxxx^^
  50 N |^^^  vvvvv                          vvvxxx^
  40 N | vvvv                                    vvxxx^
  30 N |vv                                           vvxx^^
  20 N |                                                 vvx
  10 N |
   0 N |----------------------------------------------------
        ......+.........+.........+.........+.........+.....
              0°        20°       40°       60°       80°

Hand force at 65 °C (^ raising, v lowering, x both)
  80 N |
  70 N |
  60 N |              ^^^^^^^^^^^^^^^^^^^^^^^
  50 N |         ^^^^^  vvvvvvvvvvvvvvvvvvvvxxxx^^^
  40 N |     ^^^^^ vvvvvv                       vvxxxx^^^
  30 N |  ^^^^  vvvv                                  vvxxx^
  20 N |^^^ vvvv                                           v
  10 N | vvvv
   0 N |vv--------------------------------------------------
        ......+.........+.........+.........+.........+.....
              0°        20°       40°       60°       80°

Hand force in newtons (above zero is toward stowed, and below zero is toward lowered)
               Strut   Raising  Lowering   Raising  Lowering  Raising with
   Angle  length, mm  at -5 °C  at -5 °C  at 65 °C  at 65 °C     no struts
  -12.5°       455.5      50.0      32.1      19.1       1.1         161.3
      0°       481.9      66.0      49.4      38.6      22.0         164.4
     27°       528.3      80.3      67.9      62.2      49.7         145.0
     45°       549.0      73.9      64.8      62.5      53.5         114.2
     90°       558.2      23.4      17.1      29.6      23.3          -2.1
