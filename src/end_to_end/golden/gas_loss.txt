Fit 2 × GS22-300-1000.
The worst hand force is 82.5 N, at 4°. Without struts it's 163.7 N.
Within the tolerances it can reach 99.6 N, at 4°.
Warning: the stowed ramp can fall by itself.

Drilling positions
  Van   sill bracket      x   14 mm      y  333 mm
  Ramp  side rail     along  451 mm  above   19 mm

Margins
  Each strut stops 50.3 mm from bottoming out, and 205.8 mm from full extension.
  Without friction, the lowered ramp is held down by 76.6 N at -5 °C and 54.2 N at 65 °C.

Within the tolerances
  Each hole may be 0 mm off, and the push from 80% to 100% of the catalog's.
  Each strut stops at least 50.3 mm from bottoming out, and 205.8 mm from full extension.
  Without friction, the lowered ramp is held down by at least 54.2 N.
  It never rises by itself.
  It can fall by itself up to 62.5°.

If the ramp is let go
  At -5 °C  it falls by itself  from 4° to 62.5°
  At 65 °C  it falls by itself  from 4° to 62.5°

Hand force at -5 °C (^ raising, v lowering, x both)
  80 N |^^^^^^^^^^^^^^^^
  70 N |vvvvvvvvvvvvvv  ^^^^^^^^^^^^
  60 N |              vvvvvvvvvvvvv ^^^^^^^^^^
  50 N |                           vvvvvvvvvv ^^^^^^^^
  40 N |                                     vvvvvvvvv^^^^^^^
  30 N |                                              vvvvvvv^^^^^^^
  20 N |                                                     vvvvvvv
  10 N |
   0 N |------------------------------------------------------------
        ......+.........+.........+.........+.........+.........+...
              10°       20°       30°       40°       50°       60°

Hand force at 65 °C (^ raising, v lowering, x both)
  80 N |
  70 N |
  60 N |^^^^^^^^^^^^^
  50 N |vvvvvvvvvv   ^^^^^^^^^^^^^^^
  40 N |          vvvvvvvvvvvvvvvvv ^^^^^^^^^^^
  30 N |                           vvvvvvvvvvvv^^^^^^^^^^
  20 N |                                       vvvvvvvvvv^^^^^^^^
  10 N |                                                 vvvvvvvvx^^
   0 N |----------------------------------------------------------vv
        ......+.........+.........+.........+.........+.........+...
              10°       20°       30°       40°       50°       60°

Hand force in newtons (above zero is toward stowed, and below zero is toward lowered)
              Strut   Raising  Lowering   Raising  Lowering  Raising with
  Angle  length, mm  at -5 °C  at -5 °C  at 65 °C  at 65 °C     no struts
     4°       445.3      82.5      70.8      60.2      48.5         163.7
    45°       478.3      50.3      40.2      32.7      22.6         114.2
  62.5°       489.1      25.7      17.4      12.5       4.2          73.6
