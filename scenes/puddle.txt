// A clearing where rain floods the colony's main road for a while.
size 900 600
ants 8000
seed 1

nest 170 330 16

patch hibiscus 790 120 28 20000
patch cecropia 810 440 30 20000
patch guava    470  62 22 20000
patch mango    540 540 22  1500  // This one runs out.
patch fern      80  90 20 20000

stone 310 160 34
stone 640 170 26
stone 678 200 16
stone 330 470 30
stone 690 480 22
stone 110 490 24

puddle 470 310 92 from 2400 to 4800
puddle 640 330 30 from 3000 to 4800

period dry   2400
period flood 2400
period after 2400
