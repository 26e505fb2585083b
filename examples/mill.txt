column: 100 m
row: 10 m
frequency: 5.8 GHz
view: Mill valley
                    Knoll 6m
           26m      |
           ***     _____   21m
Alder 8m   ***    /     \  ***            Birch 9m
|          ***   /       \_***__          |
_________________               \____________
820m                850m   830m           820m
