x,y,thickness
-4,-64,57
-12,-27,57
-11,21,58
-26,55,55
35,-56,60
37,-10,62
27,21,60
18,65,61
83,-48,65
73,-6,63
62,28,65
60,71,62
122,-35,65
114,2,63
103,40,62
92,82,62
151,-26,61
149,9,58
147,45,53
130,87,56
208,1,48
191,36,39
164,62,45
152,95,48
240,18,40
227,56,30
207,91,25
182,124,41
277,45,41
263,70,33
238,102,27
224,137,35
307,56,47
292,90,40
278,126,40
248,154,41
332,62,47
323,101,49
312,144,49
309,186,50
461,91,59
472,126,62
486,168,61
488,202,62
500,87,62
506,125,63
527,157,63
531,199,64
542,69,64
555,115,59
558,151,54
570,190,56
583,67,62
595,107,51
604,146,40
602,182,46
625,57,59
624,94,56
641,136,47
640,173,48
686,54,56
679,100,55
674,132,55
661,177,54
