Fit 1 × GS22, long.
The worst hand force is 80.4 N, at -12.5°. Without struts it's 164.4 N.

Drilling positions
  Van   sill bracket      x   40 mm      y  300 mm
  Ramp  side rail     along  461 mm  above   10 mm

Margins
  Each strut stops 16.8 mm from bottoming out, and 146.8 mm from full extension.
  Without friction, the lowered ramp is held down by 75.3 N at -5 °C and 53.2 N at 65 °C.

If the ramp is let go
  At -5 °C  it falls by itself  from -12.5° to 66°
            it stays put        from 67° to 71°
            it rises by itself  from 72° to 102.5°
  At 65 °C  it falls by itself  from -12.5° to 54°
            it stays put        from 55° to 61°
            it rises by itself  from 62° to 102.5°

Hand force at -5 °C (^ raising, v lowering, x both)
   80 N |x^^^^^^^^^^^^^
   60 N | vvvvvvvvvvvvvxxxxxx^^^^^^
   40 N |                    vvvvvxxxxx^^^
   20 N |                             vvvvxxxx^^^
    0 N |-------------------------------------vvxxxxx^^------------
  -20 N |                                           vvxxxxx^^
  -40 N |                                                 vvxxxxx^^
  -60 N |                                                        vx
         ......+.........+.........+.........+.........+.........+.
               0°        20°       40°       60°       80°       100°

Hand force at 65 °C (^ raising, v lowering, x both)
   80 N |
   60 N |^^^^^^^^^^
   40 N |vvvvvvvvvvxxxxxxxx^^^^^^^
   20 N |                  vvvvvvxxxxxx^^^^
    0 N |-----------------------------vvvvxxxxx^^^^----------------
  -20 N |                                      vvvxxxxx^^^
  -40 N |                                              vvxxxxxx^^
  -60 N |                                                     vvxxx
         ......+.........+.........+.........+.........+.........+.
               0°        20°       40°       60°       80°       100°

Hand force in newtons (above zero is toward stowed, and below zero is toward lowered)
               Strut   Raising  Lowering   Raising  Lowering  Raising with
   Angle  length, mm  at -5 °C  at -5 °C  at 65 °C  at 65 °C     no struts
  -12.5°       412.3      80.4      70.4      58.3      48.3         161.3
    -10°       415.8      79.9      69.7      57.4      47.2         162.5
     -5°       423.0      78.7      68.3      55.4      45.0         164.0
      0°       430.5      77.1      66.5      53.3      42.7         164.4
      5°       438.1      75.1      64.3      51.0      40.2         163.4
     10°       445.8      72.6      61.7      48.5      37.6         161.3
     15°       453.6      69.7      58.7      45.6      34.7         157.9
     20°       461.4      66.2      55.3      42.4      31.5         153.3
     25°       469.2      62.1      51.3      38.8      28.0         147.6
     30°       476.8      57.5      46.9      34.8      24.2         140.8
     35°       484.2      52.4      41.9      30.4      19.9         132.9
     40°       491.4      46.7      36.5      25.5      15.4         124.0
     45°       498.3      40.4      30.5      20.3      10.4         114.2
     50°       505.0      33.7      24.2      14.6       5.1         103.5
     55°       511.3      26.5      17.3       8.6      -0.7          92.0
     60°       517.2      18.9      10.2       2.3      -6.6          79.9
     65°       522.7      11.0       2.7      -4.4     -12.8          67.1
     70°       527.8       2.8      -5.2     -11.3     -19.2          53.9
     75°       532.4      -5.7     -13.1     -18.3     -25.7          40.3
     80°       536.5     -14.3     -21.2     -25.4     -32.3          26.3
     85°       540.2     -22.9     -29.3     -32.5     -38.9          12.2
     90°       543.3     -31.5     -37.4     -39.6     -45.4          -2.1
     95°       545.8     -40.0     -45.3     -46.5     -51.8         -16.3
    100°       547.8     -48.3     -53.0     -53.2     -57.9         -30.3
  102.5°       548.6     -52.3     -56.7     -56.4     -60.9         -37.3
