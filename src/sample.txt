33344.##.222,22.##.,,Y,,Y
33344.##.222,22.##T,Y,,,,
33344.##T,,,,,,.##.____,Y
,,Y,,.##.,Y,,Y,.##.,Y,_,,
22222H##.===,==.##.,,,_W,
22222.##T333,44.##TY,,_,Y
22222.##.333,44.##.,,Y_,,
..T...##........##.......
#########################
#########################
......##..T.T.T.##.......
66666.##.%%%%88.##.######
66666.##.%T%%88.##.######
66666.##.%%W%88.##.######
#####.##.%%%%%%.##.######
55599.##T44%%cc.##.=11111
55599.##.44%%cc.##.,11111
55599.##.44%%cc.##.Y11111
