; A block for The Shady Dog Walk. North is up. Change it to look like yours.
;
;   H home      W water stop   T street tree   Y tree on grass   = fence
;   # asphalt   % brick        . concrete      _ dirt            , grass
;   1 to 9 are buildings with that many storeys, and a to z have 10 to 35.

date: 2027-07-15
latitude: 34      ; degrees north, or negative for south
start: 15:30
noon: 13:00       ; when the sun is highest by your clock
square: 5         ; meters along a square's side
pace: 10          ; seconds to cross a square, sniffing included

33344.##.222,22.##.,,Y,,Y
33344.##.222,22.##T,Y,,,,
33344.##T,,,,,,.##.____,Y
,,Y,,.##.,Y,,Y,.##.,Y,_,,
22222H##.===,==.##.,,,_W,
22222.##T333,44.##TY,,_,Y
22222.##.333,44.##.,,Y_,,
..T...##........##.......
#########################
#########################
......##..T.T.T.##.......
66666.##.%%%%88.##.######
66666.##.%T%%88.##.######
66666.##.%%W%88.##.######
#####.##.%%%%%%.##.######
55599.##T44%%cc.##.=11111
55599.##.44%%cc.##.,11111
55599.##.44%%cc.##.Y11111

route: SSSEEEEEEEEEEEEEEEEENNNEPPWSSSSSSWWWWWWWWWWWSSSPNNNWWWWWWNNNNNN
