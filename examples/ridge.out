View 1 (5.8 GHz, band 60% of the Fresnel zone)

           Crag 9m
           |
Ash 14m   ___    12m     Elm 16m
|        /   \   ***     |
________/     \___________
600m      625m           600m

o----------o                Ash - Crag
o-------xXXXXXx----------o  Ash - Elm
           o-------------o  Crag - Elm
(o mast, - clear, x in the band, X across the line of sight)

Masts
  name  distance  height  ground
  Ash        0 m    14 m  600 m
  Crag    1.1 km     9 m  625 m
  Elm     2.5 km    16 m  600 m

Links
  Ash - Crag, 1.1 km: clear
  Ash - Elm, 2.5 km: blocked
    ground in columns 9-15, 750 m to 1.45 km from Ash: 13.7 m into the band, cuts the line of sight
    to clear it, raise Ash to 43.2 m (+29.2 m)
    or raise Elm to 56.2 m (+40.2 m)
    or raise Ash to 27.7 m and Elm to 29.7 m (+13.7 m each)
  Crag - Elm, 1.4 km: clear

Relay chains
  Ash to Crag: Ash > Crag (1 hop)
  Ash to Elm: Ash > Crag > Elm (2 hops)
  Crag to Elm: Crag > Elm (1 hop)
