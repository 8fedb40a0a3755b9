scene,pages,complete,remarks
1,2 3/8,yes
2,3/8,no,Rain after lunch
