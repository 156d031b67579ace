x,y
0,0
150,30
300,120
470,150
640,110
760,130
