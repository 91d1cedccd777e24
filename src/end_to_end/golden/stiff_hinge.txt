Fit 2 × GS22-300-1000.
The worst hand force is 168.0 N, at 12.5°. Without struts it's 247.1 N.
Within the tolerances it can reach 172.2 N, at 12.5°.

Drilling positions
  Van   sill bracket      x   14 mm      y  334 mm
  Ramp  side rail     along  451 mm  above   19 mm

Margins
  Each strut stops 57.2 mm from bottoming out, and 238.1 mm from full extension.
  Without friction, the lowered ramp is held down by 74.8 N at -5 °C and 53.0 N at 65 °C.

Within the tolerances
  Each hole may be 0 mm off, and the push from 95% to 100% of the catalog's.
  Each strut stops at least 57.2 mm from bottoming out, and 238.1 mm from full extension.
  Without friction, the lowered ramp is held down by at least 53.0 N.
  It never rises by itself.
  It never falls by itself.

If the ramp is let go
  At -5 °C  it stays put  from 12.5° to 18°
  At 65 °C  it stays put  from 12.5° to 18°

Hand force at -5 °C (^ raising, v lowering, x both)
  160 N |^^^^^^
  140 N |
  120 N |
  100 N |
   80 N |
   60 N |
   40 N |
   20 N |
    0 N |------
  -20 N |vvvvvv
  -40 N |
         +.....
         13°

Hand force at 65 °C (^ raising, v lowering, x both)
  160 N |
  140 N |^^^^^^
  120 N |
  100 N |
   80 N |
   60 N |
   40 N |
   20 N |
    0 N |------
  -20 N |
  -40 N |vvvvvv
         +.....
         13°

Hand force in newtons (above zero is toward stowed, and below zero is toward lowered)
              Strut   Raising  Lowering   Raising  Lowering  Raising with
  Angle  length, mm  at -5 °C  at -5 °C  at 65 °C  at 65 °C     no struts
  12.5°       452.2     168.0     -18.3     146.2     -40.1         247.1
    14°       453.5     167.2     -19.1     145.5     -40.8         246.0
    16°       455.1     166.0     -20.2     144.5     -41.8         244.4
    18°       456.8     164.8     -21.4     143.4     -42.9         242.7
