net: where the debris found at 300 km east, 480 km north on day 15 was 7.5 to 15 days earlier
+------------------------------------------------------------------------+
|###################                                               ######|
|###############                                                   ######|
|######                                                            ######|
|######                                                            ######|
|#####                                                             ######|
|####                                                              ######|
|##                      ########                                   #####|
|                         ######                                     ####|
|                                                                      ##|
|                                                                        |
|                                                                        |
| ...           X                                                        |
| :o:oo:.                                                                |
| :@@@@o.                                                                |
| .@oo..                                                                 |
| .:::..                                      ####                       |
|    ....                                    ######                      |
|                                             ####                       |
|#####                                                                   |
|########                                                                |
|#########                                                               |
|##########                                                      #       |
|##########                                            ##################|
|##########                                          ####################|
+------------------------------------------------------------------------+
X found  # land  Share of drifters within: @ 50%  o 80%  : 95%  . 100%

The likeliest 80 km squares:
   40.1%  around 120 km east, 440 km north
   31.4%  around 40 km east, 440 km north
   19.8%  around 40 km east, 360 km north
    7.7%  around 120 km east, 360 km north
    0.9%  around 40 km east, 520 km north

crate: where the debris found at 1100 km east, 600 km north on day 11 was 2 to 3 days earlier
+------------------------------------------------------------------------+
|###################                                               ######|
|###############                                                   ######|
|######                                                            ######|
|######                                                            ######|
|#####                                                             ######|
|####                                                              ######|
|##                      ########                                   #####|
|                         ######                                     ####|
|                                                       X              ##|
|                                                    .@:                 |
|                                                     :                  |
|                                                                        |
|                                                                        |
|                                                                        |
|                                                                        |
|                                             ####                       |
|                                            ######                      |
|                                             ####                       |
|#####                                                                   |
|########                                                                |
|#########                                                               |
|##########                                                      #       |
|##########                                            ##################|
|##########                                          ####################|
+------------------------------------------------------------------------+
X found  # land  Share of drifters within: @ 50%  o 80%  : 95%  . 100%

The likeliest 80 km squares:
   96.7%  around 1080 km east, 600 km north
    3.3%  around 1080 km east, 520 km north
