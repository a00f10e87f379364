// A puddle floods the road to the oak, and the ants find a way around it.
size 300 200
ants 2000
nest 40 100 8
patch oak 260 60 12 20000
patch fig 230 170 9 500
stone 110 45 14
puddle 150 85 28 from 1000 to 2000
period dry 1000
period flood 1000
