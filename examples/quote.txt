Boards                                          5             20              250
  Class                                  standard       standard         advanced
  Panel                                   quarter        quarter             full
  Columns x rows                    5 x 5 rotated  5 x 5 rotated  10 x 10 rotated
  Panels                                        1              1                3
  Surface joints on a board                    94             94               94
  Through-hole joints on a board                6              6                6
  Surface-mount setups                          2              2                2
  Through-hole setups                           1              1                1
  Tooling reused                               no             no               no
  Stencils reused                               0              0                0

One-time costs
  Board tooling                             90.00          90.00           210.00
  Stencils                                  50.00          50.00            50.00
  Surface-mount setup                      120.00         120.00           120.00
  Through-hole setup                        20.00          20.00            20.00
  Loading parts                             27.00          27.00            19.00
  Test setup: flying probe                  40.00          40.00            40.00
  Test setup: optical inspection            25.00          25.00            25.00
  Rush                                      81.75          81.75            99.75
  Subtotal                                 453.75         453.75           583.75

Per-board costs, for the whole run
  Whole panels                              65.00          65.00           510.00
  Parts on the boards                       31.03         111.10         1,190.80
  Spare parts                               17.79          15.84            17.91
  Left over from minimum orders             42.88          24.91            42.99
  Surface soldering                          2.96          11.84           148.00
  Through-hole soldering                     1.20           4.80            60.00
  Test: flying probe                         3.00          12.00           150.00
  Test: optical inspection                   1.00           4.00            50.00
  Rush                                      10.98          14.65           137.70
  Subtotal                                 175.84         264.14         2,307.40

Total                                      629.59         717.89         2,891.15
Cost of each board                         125.92          35.89            11.56
  of which one-time                         90.75          22.69             2.34

Part              Boards  Placed  Spare  Mine  From lot  Bought     Each    Cost  Packaging  Left
Microcontroller        5       5      3     0                 8  4.10000   32.80  cut tape   0
                      20      20      3     0                25  3.45000   86.25  cut tape   2 cut tape
                     250     250      3     0               260  2.80000  728.00  tray       7 tray
Humidity sensor        5       5      3     0                25  1.62000   40.50  cut tape   17 cut tape
                      20      20      3     0                25  1.62000   40.50  cut tape   2 cut tape
                     250     250      5     0               255  1.62000  413.10  cut tape   0
100 nF capacitor       5      70     24     0               100  0.01200    1.20  cut tape   6 cut tape
                      20     280     24     0               400  0.01200    4.80  cut tape   96 cut tape
                     250   3,500    195     0            10,000  0.00190   19.00  reel       6,305 reel
10 k resistor          5      30     30     0            10,000  0.00110   11.00  reel       9,940 reel
                      20     120     30     0            10,000  0.00110   11.00  reel       9,850 reel
                     250   1,500     85     0            10,000  0.00110   11.00  reel       8,415 reel
Debug header           5       5      1     0                20  0.31000    6.20  bulk       14 bulk
                      20      20      1     0                30  0.31000    9.30  bulk       9 bulk
                     250     250      3     0               260  0.31000   80.60  bulk       7 bulk
