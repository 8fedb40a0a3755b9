scene,pages,complete,remarks
2,3/8,yes
3,1,no,Lost the light
2A,5/8,yes,Mara finds the key
1,1/8,yes,Insert of the kettle
