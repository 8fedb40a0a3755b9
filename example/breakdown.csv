scene,eighths,description
1,19,INT. KITCHEN - DAY
2,4,EXT. PORCH - DAY
3,12,INT. TRUCK - DAY
4,29,EXT. HIGHWAY - NIGHT
