container-door: where the debris found at 1100 km east, 600 km north on day 100.25 was 10.25 to 30.25 days earlier
+------------------------------------------------------------------------+
|###################                                               ######|
|###############                                                   ######|
|######                                                            ######|
|######                                                            ######|
|#####                                                             ######|
|####                                                              ######|
|##                      ########         ..                        #####|
|                         ######         ....                        ####|
|                                        .:::.          X              ##|
|                                         .@o:.                          |
|                                         .o@@oo:::..                    |
|                                         .:oo@@@@o..                    |
|                                          ........                      |
|                                                                        |
|                                                                        |
|                                             ####                       |
|                                            ######                      |
|                                             ####                       |
|#####                                                                   |
|########                                                                |
|#########                                                               |
|##########                                                      #       |
|##########                                            ##################|
|##########                                          ####################|
+------------------------------------------------------------------------+
X found  # land  Share of drifters within: @ 50%  o 80%  : 95%  . 100%

The likeliest 80 km squares:
   45.8%  around 920 km east, 520 km north
   17.0%  around 840 km east, 600 km north
   16.8%  around 840 km east, 520 km north
   16.2%  around 1000 km east, 520 km north
    1.7%  around 920 km east, 600 km north
