Mill valley (5.8 GHz, band 60% of the Fresnel zone)

                    Knoll 6m
           26m      |
           ***     _____   21m
Alder 8m   ***    /     \  ***            Birch 9m
|          ***   /       \_***__          |
_________________               \____________
820m                850m   830m           820m

o----------XXX------o                          Alder - Knoll
o----------XXX---XXXXXXXXXXXXXXXX---------o    Alder - Birch
                    o--xx--XXX------------o    Knoll - Birch
(o mast, - clear, x in the band, X across the line of sight)

Masts
  name   distance  height  ground
  Alder       0 m     8 m  820 m
  Knoll      2 km     6 m  850 m
  Birch    4.2 km     9 m  820 m

Links
  Alder - Knoll, 2 km: blocked
    tree in columns 12-14, 1.05 km to 1.35 km from Alder: 6.5 m into the band, cuts the line of sight
    to clear it, raise Alder to 21.5 m (+13.5 m)
    or raise Knoll to 18.3 m (+12.3 m)
    or raise Alder to 14.5 m and Knoll to 12.5 m (+6.5 m each)
  Alder - Birch, 4.2 km: blocked
    tree in columns 12-14, 1.05 km to 1.35 km from Alder: 22.1 m into the band, cuts the line of sight
    ground in columns 18-33, 1.65 km to 3.25 km from Alder: 26.3 m into the band, cuts the line of sight
    tree in columns 28-30, 2.65 km to 2.95 km from Alder: 26.9 m into the band, cuts the line of sight
    to clear it, raise Alder to 97.3 m (+89.3 m)
    or raise Birch to 96.1 m (+87.1 m)
    or raise Alder to 34.9 m and Birch to 35.9 m (+26.9 m each)
  Knoll - Birch, 2.2 km: blocked
    ground in columns 24-25, 250 m to 450 m from Knoll: 2.2 m into the band
    tree in columns 28-30, 650 m to 950 m from Knoll: 9.9 m into the band, cuts the line of sight
    to clear it, raise Knoll to 23.5 m (+17.5 m)
    or raise Birch to 32 m (+23 m)
    or raise Knoll to 15.9 m and Birch to 18.9 m (+9.9 m each)

Relay chains
  Alder to Knoll: no chain
  Alder to Birch: no chain
  Knoll to Birch: no chain

Plans (limit 30 m)
  Alder to Knoll: Alder > Knoll (1 hop), +13 m in all
    raise Knoll to 19 m (+13 m)
  Alder to Birch: Alder > Knoll > Birch (2 hops), +18 m in all
    raise Knoll to 24 m (+18 m)
  Knoll to Birch: Knoll > Birch (1 hop), +18 m in all
    raise Knoll to 24 m (+18 m)
