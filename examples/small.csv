variant,share,visitors,orders,login,button,cards
1,21.67,21640,954,required,bottom,saved
2,13.36,13271,595,required,top,saved
3,13.36,13366,663,required,sticky,saved
4,16.78,16821,829,guest,bottom,typed
5,7.73,7796,312,required,top,typed
6,9.68,9714,490,guest,top,typed
7,7.73,7800,394,required,sticky,typed
8,9.69,9610,540,guest,sticky,typed
