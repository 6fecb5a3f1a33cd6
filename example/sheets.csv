sheet,name,room,score,digit1,digit2,digit3,digit4,digit5,digit6
p1,ANN L?E,101,71,4 9 3 85 8 2 1 8 5 9,90 8 9 9 8 7 3 4 3 9,1 90 3 1 5 1 5 8 7 7,8 3 6 2 1 87 8 4 5 7,7 9 7 6 9 7 4 83 1 5,6 9 2 4 5 5 2 2 8 80
p2,OKAFOR BO,101,88,6 2 7 79 1 5 7 7 2 1,81 6 9 5 9 4 1 5 1 2,9 89 4 7 5 5 3 1 6 6,3 7 7 8 9 91 9 2 9 5,4 5 7 5 9 5 9 96 1 7,6 1 7 3 1 6 8 6 6 93
p3,,102,64,1 1 1 6 5 8 5 6 83 6,6 6 5 5 85 2 1 3 5 9,5 4 6 3 7 2 92 6 6 4,3 2 84 4 8 5 4 2 1 9,86 3 5 6 2 6 3 7 5 9,8 6 7 5 7 7 1 7 3 4
p4,TAN??A E,102,93,1 8 9 7 9 4 1 8 9 5,9 6 4 2 5 2 4 84 1 9,7 1 94 8 2 3 9 5 4 1,9 7 1 2 6 3 5 9 8 89,4 4 2 9 93 3 4 5 3 1,7 1 5 88 5 9 9 7 1 8
p5,DELAPENA,101,57,1 1 3 1 2 94 2 8 1 2,9 8 6 3 6 2 6 7 89 5,5 4 6 7 2 3 9 1 96 2,3 93 6 8 9 7 1 7 1 6,6 7 7 8 1 4 91 9 5 2,4 7 3 1 6 6 9 5 2 8
p6,M SM?TH,102,80,2 9 7 2 85 9 2 1 8 3,7 78 81 2 2 7 3 1 6 2,8 5 5 2 1 9 9 81 2 9,9 1 9 6 3 2 4 90 4 8,5 6 7 91 9 7 2 7 9 4,93 7 9 8 3 7 3 3 2 8
p7,MAX POWER,102,45,9 8 3 3 5 4 3 9 6 95,5 7 5 4 5 1 83 8 7 4,6 4 78 8 3 7 8 4 8 9,85 2 7 1 8 4 4 2 4 5,4 5 3 3 1 91 3 1 6 3,2 2 2 2 78 5 1 6 8 6
