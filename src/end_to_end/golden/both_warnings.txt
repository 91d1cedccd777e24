Fit 2 × Flat.
The worst hand force is 167.3 N, at -1°. Without struts it's 164.4 N.
Warning: the ramp is no lighter with these struts.
Warning: the stowed ramp can fall by itself.

Drilling positions
  Van   sill bracket      x   14 mm      y  334 mm
  Ramp  side rail     along  451 mm  above   19 mm

Margins
  Each strut stops 36.6 mm from bottoming out, and 199.4 mm from full extension.
  Without friction, the lowered ramp is held down by 156.5 N at -5 °C and 155.6 N at 65 °C.

If the ramp is let go
  At -5 °C  it falls by itself  from -12.5° to 80°
  At 65 °C  it falls by itself  from -12.5° to 80°

Hand force at -5 °C (^ raising, v lowering, x both)
  160 N |^xxxxxxxxx^^^^^^^^^^
  140 N |vv        vvvvvvvvvxxx^^^^
  120 N |                     vvvvvxx^^^
  100 N |                           vvvvxx^^
   80 N |                                vvvxx^^
   60 N |                                     vvxx^^
   40 N |                                         vxxx^^
   20 N |                                             vx
    0 N |-----------------------------------------------
         ......+.........+.........+.........+.........+
               0°        20°       40°       60°       80°

Hand force at 65 °C (^ raising, v lowering, x both)
  160 N |^^^xxxxxx^^^^^^^^^^
  140 N |vvv      vvvvvvvvvvxx^^^^^
  120 N |                     vvvvxxx^^^
  100 N |                           vvvxxx^^
   80 N |                                vvvxx^^
   60 N |                                     vvxx^^
   40 N |                                         vxxx^
   20 N |                                            vvx
    0 N |-----------------------------------------------
         ......+.........+.........+.........+.........+
               0°        20°       40°       60°       80°

Hand force in newtons (above zero is toward stowed, and below zero is toward lowered)
               Strut   Raising  Lowering   Raising  Lowering  Raising with
   Angle  length, mm  at -5 °C  at -5 °C  at 65 °C  at 65 °C     no struts
  -12.5°       431.6     164.0     149.1     163.2     148.3         161.3
     -1°       440.9     167.3     151.7     166.4     150.8         164.4
      0°       441.8     167.3     151.7     166.4     150.8         164.4
     45°       477.5     116.7     103.3     116.0     102.6         114.2
     80°       495.5      27.5      19.7      27.2      19.4          26.3
