Trial 1: 2190 ms, with 180 ms missing
  threshold 22.8 deg/s
  fixations 1792 ms, saccades 202 ms, blinks 196 ms

  start  duration      x      y  region
      0       297    700    250  soup
    343       462    750    500  fish name
    856       344   1200    520  fish price
   1396       267    800    820  cake
   1717       188   1700    100  -
   1956       234   1200    520  fish price

  soup         297 ms
  fish name    462 ms
  fish price   578 ms
  cake         267 ms
  tea            0 ms
  elsewhere    188 ms

  item  looking  fixations  visits  returns  first look  first visit
  soup      297          1       1        0           0          297
  fish     1040          3       2        1         343          806
  cake      267          1       1        0        1396          267
  tea         0          0       0        0           -            -

  moves  from       to
      1  soup       fish
      1  fish       cake
      1  cake       elsewhere
      1  elsewhere  fish

Trial 2: 1640 ms, with 900 ms missing
  unusable: too much missing

Trial 3: 840 ms, with 0 ms missing
  unusable: too much wide

Trial 4: 120 ms, with 0 ms missing
  unusable: no fixation

Trial 5: 2180 ms, with 0 ms missing
  unusable: 346 ms in long saccades
