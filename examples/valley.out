Larch valley (5.8 GHz, band 60% of the Fresnel zone)

                   Crag 8m
                      |
Alder 12m            _|_
  |                 /   \                       Birch 15m
  |        18m     /     \__            9m         |
  |        ***   _/         \           ^^         |
_____      ***  /            \___~3km~__##__________
     \_________/      868m
  820m  810m                  820m
  <------2.4km-------->

  o-------------------o                               Alder - Crag
  o--------xxx--xXXXXXXXXXXXXx---------------------o  Alder - Birch
                      o----------------------------o  Crag - Birch
(o mast, - clear, x in the band, X across the line of sight)

Masts
  name   distance  height  ground
  Alder       0 m    12 m  820 m
  Crag     2.4 km     8 m  868 m
  Birch    7.8 km    15 m  820 m

Links
  Alder - Crag, 2.4 km: clear
  Alder - Birch, 7.8 km: blocked
    tree in columns 12-14, 1.02 km to 1.38 km from Alder: 0.6 m into the band
    ground in columns 17-30, 1.62 km to 3.15 km from Alder: 41.5 m into the band, cuts the line of sight
    to clear it, raise Alder to 74.9 m (+62.9 m)
    or raise Birch to 168.2 m (+153.2 m)
    or raise Alder to 53.5 m and Birch to 56.5 m (+41.5 m each)
  Crag - Birch, 5.4 km: clear

Down the river (5.8 GHz, band 60% of the Fresnel zone)

Birch                    Dale 10m
  |                         |
  |            12m          |
______         ***       ______
      \___~~___***______/
  820m  810m              820m
  <----------4km------------>

  o-------------------------o    Birch - Dale
(o mast, - clear, x in the band, X across the line of sight)

Masts
  name   distance  height  ground
  Birch       0 m    15 m  820 m
  Dale       4 km    10 m  820 m

Links
  Birch - Dale, 4 km: clear

Relay chains
  Alder to Crag: Alder > Crag (1 hop)
  Alder to Birch: Alder > Crag > Birch (2 hops)
  Alder to Dale: Alder > Crag > Birch > Dale (3 hops)
  Crag to Birch: Crag > Birch (1 hop)
  Crag to Dale: Crag > Birch > Dale (2 hops)
  Birch to Dale: Birch > Dale (1 hop)
