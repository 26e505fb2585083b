column: 100 m
row: 10 m
frequency: 5.8 GHz

view: Larch valley
                   Crag 8m
                      |
Alder 12m            _|_
  |                 /   \                       Birch 15m
  |        18m     /     \__            9m         |
  |        ***   _/         \           ^^         |
_____      ***  /            \___~3km~__##__________
     \_________/      868m
  820m  810m                  820m
  <------2.4km-------->

view: Down the river
Birch                    Dale 10m
  |                         |
  |            12m          |
______         ***       ______
      \___~~___***______/
  820m  810m              820m
  <----------4km------------>
