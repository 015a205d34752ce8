Where the debris found at 700 km east, 520 km north was 12 days earlier
+------------------------------------------------------------------------+
|###################                                               ######|
|###############                                                   ######|
|######                                                            ######|
|######                                                            ######|
|#####                                                             ######|
|####                                                              ######|
|##                      ########                                   #####|
|                         ######                                     ####|
|                                                                      ##|
|                                                                        |
|                                   X                                    |
|                                 .                                      |
|                                o@o                                     |
|                                .@:                                     |
|                                                                        |
|                                             ####                       |
|                                            ######                      |
|                                             ####                       |
|#####                                                                   |
|########                                                                |
|#########                                                               |
|##########                                                      #       |
|##########                                            ##################|
|##########                                          ####################|
+------------------------------------------------------------------------+
X found  # land  Share of drifters within: @ 50%  o 80%  : 95%  . 100%

The likeliest 80 km squares:
   99.7%  around 680 km east, 440 km north
    0.3%  around 680 km east, 520 km north
