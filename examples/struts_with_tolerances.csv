name,extended_mm,compressed_mm,extended_n,compressed_n,diameter_mm,friction_n,tolerance_pct
GS18-150-400,385,235,400,520,18,30,5
GS18-200-400,485,285,400,520,18,30,5
GS18-200-600,485,285,600,780,18,40,5
GS18-250-600,585,335,600,780,18,40,5
GS22-200-800,495,295,800,1080,22,50,5
GS22-250-800,595,345,800,1080,22,50,5
GS22-300-1000,695,395,1000,1350,22,60,5
GS28-300-1400,710,410,1400,2000,28,80,5
