column: 100 m
row: 10 m
frequency: 5.8 GHz

           Crag 9m
           |
Ash 14m   ___    12m     Elm 16m
|        /   \   ***     |
________/     \___________
600m      625m           600m
