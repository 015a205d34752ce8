drum: where the debris found at 800 km east, 500 km north on day 10000.25 was 0.25 to 10.25 days earlier
+------------------------------------------------------------------------+
|###################                                               ######|
|###############                                                   ######|
|######                                                            ######|
|######                                                            ######|
|#####                                                             ######|
|####                                                              ######|
|##                      ########                                   #####|
|                         ######                                     ####|
|                                                                      ##|
|                                                                        |
|                                                                        |
|                                  .:oo@@X                               |
|                                  .....                                 |
|                                                                        |
|                                                                        |
|                                             ####                       |
|                                            ######                      |
|                                             ####                       |
|#####                                                                   |
|########                                                                |
|#########                                                               |
|##########                                                      #       |
|##########                                            ##################|
|##########                                          ####################|
+------------------------------------------------------------------------+
X found  # land  Share of drifters within: @ 50%  o 80%  : 95%  . 100%

The likeliest 80 km squares:
   91.1%  around 760 km east, 520 km north
    4.0%  around 680 km east, 520 km north
    3.6%  around 760 km east, 440 km north
    0.8%  around 840 km east, 520 km north
    0.5%  around 680 km east, 440 km north

hull: where the debris found at 200 km east, 400 km north on day 9982.5 was 5 to 7.5 days earlier
+------------------------------------------------------------------------+
|###################                                               ######|
|###############                                                   ######|
|######                                                            ######|
|######                                                            ######|
|#####                                                             ######|
|####                                                              ######|
|##                      ########                                   #####|
|                         ######                                     ####|
|                                                                      ##|
|                                                                        |
|                                                                        |
|                                                                        |
|                                                                        |
|          X                                                             |
|       :o.                                                              |
|       o@:                                   ####                       |
|        ..                                  ######                      |
|                                             ####                       |
|#####                                                                   |
|########                                                                |
|#########                                                               |
|##########                                                      #       |
|##########                                            ##################|
|##########                                          ####################|
+------------------------------------------------------------------------+
X found  # land  Share of drifters within: @ 50%  o 80%  : 95%  . 100%

The likeliest 80 km squares:
   84.0%  around 200 km east, 360 km north
   16.0%  around 120 km east, 360 km north
    0.1%  around 200 km east, 280 km north
