name,brake_m,turn_in_m,exit_m,line_m
Paddock,50,255,370,
Quarry,530,755,870,
S1,,,,1000
Mill Bend,1030,1255,1370,
Chapel,1530,1755,1870,
finish,,,,2000
