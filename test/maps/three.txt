net: where the debris found at 300 km east, 480 km north on day 25 was 10 to 25 days earlier
+------------------------------------------------------------------------+
|###################                                               ######|
|###############                                                   ######|
|######                                                            ######|
|######                                                            ######|
|#####                                                             ######|
|####                                                              ######|
|##                      ########                                   #####|
|                         ######                                     ####|
|                                                                      ##|
|...                                                                     |
|....                                                                    |
|.::            X                                                        |
|.@o..                                                                   |
|:@@:.                                                                   |
|:o@o..                                                                  |
|.:@@o:...                                    ####                       |
|..:o@@@::...                                ######                      |
| . .::o@@o:..                                ####                       |
|#####..:o@@o:.                                                          |
|########.:ooo.                                                          |
|######### ....                                                          |
|##########                                                      #       |
|##########                                            ##################|
|##########                                          ####################|
+------------------------------------------------------------------------+
X found  # land  Share of drifters within: @ 50%  o 80%  : 95%  . 100%

The likeliest 80 km squares:
   22.6%  around 120 km east, 280 km north
   19.9%  around 40 km east, 360 km north
   17.4%  around 200 km east, 200 km north
   16.1%  around 40 km east, 440 km north
    8.3%  around 200 km east, 280 km north

buoy-7: where the debris found at 620 km east, 380 km north on day 40 was 10 to 30.25 days earlier
+------------------------------------------------------------------------+
|###################                                               ######|
|###############                                                   ######|
|######                                                            ######|
|######                                                            ######|
|#####                                                             ######|
|####                                                              ######|
|##                      ########                                   #####|
|                         ######                                     ####|
|    ........                                                          ##|
|  .::oooooo:::::..                                                      |
| .:::......::oooo@oo:..                                                 |
| ...        ....o@@@@@o:.                                               |
|...             .:@@@:o@:.                                              |
|..               .:@@@:..                                               |
| ..               ..o@o..      X                                        |
|                    ..                       ####                       |
|                                            ######                      |
|                                             ####                       |
|#####                                                                   |
|########                                                                |
|#########                                                               |
|##########                                                      #       |
|##########                                            ##################|
|##########                                          ####################|
+------------------------------------------------------------------------+
X found  # land  Share of drifters within: @ 50%  o 80%  : 95%  . 100%

The likeliest 80 km squares:
   22.1%  around 360 km east, 520 km north
   18.8%  around 440 km east, 440 km north
   13.7%  around 360 km east, 440 km north
   11.2%  around 440 km east, 520 km north
    7.1%  around 440 km east, 360 km north

crate: where the debris found at 1100 km east, 600 km north on day 40 was 1 day earlier
+------------------------------------------------------------------------+
|###################                                               ######|
|###############                                                   ######|
|######                                                            ######|
|######                                                            ######|
|#####                                                             ######|
|####                                                              ######|
|##                      ########                                   #####|
|                         ######                                     ####|
|                                                      .X              ##|
|                                                      o@                |
|                                                                        |
|                                                                        |
|                                                                        |
|                                                                        |
|                                                                        |
|                                             ####                       |
|                                            ######                      |
|                                             ####                       |
|#####                                                                   |
|########                                                                |
|#########                                                               |
|##########                                                      #       |
|##########                                            ##################|
|##########                                          ####################|
+------------------------------------------------------------------------+
X found  # land  Share of drifters within: @ 50%  o 80%  : 95%  . 100%

The likeliest 80 km squares:
  100.0%  around 1080 km east, 600 km north
