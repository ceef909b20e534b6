# A lantern festival for 300 drones. Lengths are in meters, and times in seconds.
drones 300
separation 1.5
speed 8
climb 5
descent 4
audience 0 -120 2

picture lantern
  hold 4
  ink r #ff3018
  ink o #ff8a1e
  ink y #ffd84a
  grid -18 0 58 1.8
  row ..........y..........
  row ..........y..........
  row .......yyyyyyy.......
  row .......yyyyyyy.......
  row .....rrrrrrrrrrr.....
  row ...rrr.rr.r.rr.rrr...
  row ..rr..rr..o..rr..rr..
  row .rr..rr..ooo..rr..rr.
  row .rr..r..ooyoo..r..rr.
  row rr..rr..oyyyo..rr..rr
  row rr..rr..oyyyo..rr..rr
  row rr..rr..oyyyo..rr..rr
  row .rr..r..ooyoo..r..rr.
  row .rr..rr..ooo..rr..rr.
  row ..rr..rr..o..rr..rr..
  row ...rrr.rr.r.rr.rrr...
  row .....rrrrrrrrrrr.....
  row .......yyyyyyy.......
  row ........y.y.y........
  row ........o.o.o........
  row ........o.o.o........
  row ........r.r.r........
  row ........r.r.r........

picture koi
  hold 4
  ink w #e8f0ff
  ink o #ff6a10
  ink b #30a0ff
  grid -34.2 0 54 1.8
  row ..b....................................
  row ....b..............oooo................
  row .b...............oooooo................
  row ...b...........ooooooo..............ooo
  row ..........wwwwoooooowww...........oooo.
  row .......wwwwwwoooooowwwwwoo.......oooo..
  row .....oowwwwwwwoooowwwwwoooow....oooo...
  row ....oo..wwwwwwwwwwwwwwooooowwwwoooo....
  row ...oooo.wwwwwwwwwwwwwwwooowwwwwooo.....
  row ....ooowwwwoooowwwwwwwwwwwwwwwwoooo....
  row .....wwwwwoooooowwwwwwwwwwww....oooo...
  row .......wwwwoooooowwwwwwwww.......oooo..
  row ..........wwoooowwwwwww...........oooo.
  row ............ooo.......oo............ooo
  row .............oooo......ooo.............
  row ...............ooo.....................

picture planet
  fly 16
  hold 4
  ring 0 -3.7 50.2 5.7 10 #ffe9a8 73
  ring 0 -2.8 47.2 10.2 17 #ffc060 73
  ring 0 -1.9 44.1 12.5 21 #ff9440 73
  ring 0 -0.9 41.1 13.6 23 #ffd890 73
  ring 0 0 38 14 24 #ff7a38 73
  ring 0 0.9 34.9 13.6 23 #ffc060 73
  ring 0 1.9 31.9 12.5 21 #d86a30 73
  ring 0 2.8 28.8 10.2 17 #ff9440 73
  ring 0 3.7 25.8 5.7 10 #ffe9a8 73
  ring 0 0 38 23 56 #60c8ff 85
  ring 0 0 38 28 64 #a070ff 85

picture heart
  hold 4
  ink r #ff2050
  ink p #ff90b8
  grid -18.7 0 54 1.7
  row ....rrrr.......rrrr....
  row ..rrrrrrrr...rrrrrrrr..
  row .rrpppprrrr.rrrrrrrrrr.
  row rrpprrrrrrrrrrrrrrrrrrr
  row rrprrrrrrrrrrrrrrrrrrrr
  row rrprrrrrrrrrrrrrrrrrrrr
  row rrrrrrrrrrrrrrrrrrrrrrr
  row .rrrrrrrrrrrrrrrrrrrrr.
  row .rrrrrrrrrrrrrrrrrrrrr.
  row ..rrrrrrrrrrrrrrrrrrr..
  row ...rrrrrrrrrrrrrrrrr...
  row ....rrrrrrrrrrrrrrr....
  row .....rrrrrrrrrrrrr.....
  row .......rrrrrrrrr.......
  row ........rrrrrrr........
  row ..........rrr..........
  row ...........r...........

picture starburst
  hold 4
  point 0 0 38 #ffffff
  line 0 0 43  0 0 62  12 #fff0b0 #ff4060
  line 1.7 0 42.7  5.8 0 54  8 #fff0b0 #40ff90
  line 3.2 0 41.8  15.4 0 56.4  12 #fff0b0 #40a0ff
  line 4.3 0 40.5  14.7 0 46.5  8 #fff0b0 #ff4060
  line 4.9 0 38.9  23.6 0 42.2  12 #fff0b0 #40ff90
  line 4.9 0 37.1  16.7 0 35  8 #fff0b0 #40a0ff
  line 4.3 0 35.5  20.8 0 26  12 #fff0b0 #ff4060
  line 3.2 0 34.2  10.9 0 25  8 #fff0b0 #40ff90
  line 1.7 0 33.3  8.2 0 15.4  12 #fff0b0 #40a0ff
  line 0 0 33  0 0 21  8 #fff0b0 #ff4060
  line -1.7 0 33.3  -8.2 0 15.4  12 #fff0b0 #40ff90
  line -3.2 0 34.2  -10.9 0 25  8 #fff0b0 #40a0ff
  line -4.3 0 35.5  -20.8 0 26  12 #fff0b0 #ff4060
  line -4.9 0 37.1  -16.7 0 35  8 #fff0b0 #40ff90
  line -4.9 0 38.9  -23.6 0 42.2  12 #fff0b0 #40a0ff
  line -4.3 0 40.5  -14.7 0 46.5  8 #fff0b0 #ff4060
  line -3.2 0 41.8  -15.4 0 56.4  12 #fff0b0 #40ff90
  line -1.7 0 42.7  -5.8 0 54  8 #fff0b0 #40a0ff

picture good-night
  hold 4
  ink y #ffd060
  ink b #70b0ff
  grid -26 0 54 2
  row ...yyy...yyy...yyy..yyyy...
  row ..y...y.y...y.y...y.y...y..
  row ..y.....y...y.y...y.y...y..
  row ..y.yyy.y...y.y...y.y...y..
  row ..y...y.y...y.y...y.y...y..
  row ..y...y.y...y.y...y.y...y..
  row ...yyy...yyy...yyy..yyyy...
  row .
  row .
  row b...b.bbb..bbb..b...b.bbbbb
  row bb..b..b..b...b.b...b...b..
  row bb..b..b..b.....b...b...b..
  row b.b.b..b..b.bbb.bbbbb...b..
  row b..bb..b..b...b.b...b...b..
  row b..bb..b..b...b.b...b...b..
  row b...b.bbb..bbb..b...b...b..
