net: where the debris found at 300 km east, 480 km north on day 3650 was 0.25 to 10 days earlier
+------------------------------------------------------------------------+
|###################                                               ######|
|###############                                                   ######|
|######                                                            ######|
|######                                                            ######|
|#####                                                             ######|
|####                                                              ######|
|##                      ########                                   #####|
|                         ######                                     ####|
|                                                                      ##|
|                                                                        |
|                                                                        |
|      ..::ooo@oX                                                        |
|      .@@@@@@o:                                                         |
|       ...                                                              |
|                                                                        |
|                                             ####                       |
|                                            ######                      |
|                                             ####                       |
|#####                                                                   |
|########                                                                |
|#########                                                               |
|##########                                                      #       |
|##########                                            ##################|
|##########                                          ####################|
+------------------------------------------------------------------------+
X found  # land  Share of drifters within: @ 50%  o 80%  : 95%  . 100%

The likeliest 80 km squares:
   34.9%  around 200 km east, 440 km north
   19.4%  around 200 km east, 520 km north
   17.0%  around 280 km east, 520 km north
   15.6%  around 280 km east, 440 km north
    9.3%  around 120 km east, 440 km north
