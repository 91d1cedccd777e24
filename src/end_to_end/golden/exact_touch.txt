Fit 2 × GS15-250-400.
The worst hand force is 88.9 N, at 26°. Without struts it's 164.4 N.
Within the tolerances it can reach 90.3 N, at 26°.
Warning: the stowed ramp can fall by itself.

Drilling positions
  Van   post      x  -42 mm      y  156 mm
  Ramp  rail  along  338 mm  above   42 mm

Margins
  Each strut stops 91.6 mm from bottoming out, and 16.4 mm from full extension.
  Without friction, the lowered ramp is held down by 42.9 N at -5 °C and 12.4 N at 65 °C.

Within the tolerances
  Each hole may be 2 mm off, and the push from 100% to 100% of the catalog's.
  Each strut stops at least 86.1 mm from bottoming out, and 11.9 mm from full extension.
  Without friction, the lowered ramp is held down by at least 10.1 N.
  It never rises by itself.
  It can fall by itself up to 90°.

If the ramp is let go
  At -5 °C  it falls by itself  from -12.5° to 90°
  At 65 °C  it falls by itself  from -12.5° to 90°

Hand force at -5 °C (^ raising, v lowering, x both)
  90 N |             ^^^^^^^^^^^^^
  80 N |        ^^^^^^   vvvvvvvvvx^^^^^^
  70 N |    ^^^^  vvvvvvvv        vvvvvvxx^^^
  60 N | ^^^  vvvvv                       vvxxx^^
  50 N |^  vvvv                               vvxxx^
  40 N | vvv                                       vxx^^
  30 N |v                                             vxx^^
  20 N |                                                 vvx
  10 N |
   0 N |----------------------------------------------------
        ......+.........+.........+.........+.........+.....
              0°        20°       40°       60°       80°

Hand force at 65 °C (^ raising, v lowering, x both)
  90 N |
  80 N |
  70 N |              ^^^^^^^^^^^^^^^^^^^^
  60 N |         ^^^^^  vvvvvvvvvvvvvvvvvvxxx^^^
  50 N |      ^^^^ vvvvv                     vvxxxx^
  40 N |   ^^^^ vvvv                              vvxxx^^
  30 N | ^^^ vvvv                                      vvxx^
  20 N |^  vvv                                             v
  10 N | vv
   0 N |v---------------------------------------------------
        ......+.........+.........+.........+.........+.....
              0°        20°       40°       60°       80°

Hand force in newtons (above zero is toward stowed, and below zero is toward lowered)
               Strut   Raising  Lowering   Raising  Lowering  Raising with
   Angle  length, mm  at -5 °C  at -5 °C  at 65 °C  at 65 °C     no struts
  -12.5°       426.6      52.5      33.4      22.0       2.9         161.3
      0°       463.8      72.5      55.4      46.7      29.6         164.4
     26°       524.6      88.9      76.5      72.7      60.2         146.3
     45°       553.0      80.8      72.1      71.4      62.7         114.2
     90°       562.0      23.2      16.5      29.3      22.7          -2.1
