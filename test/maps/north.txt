Where the debris found at 895 km east, 959 km north was 10 days earlier
+------------------------------------------------------------------------+
|###################                      .:@X..                   ######|
|###############                                                   ######|
|######                                                            ######|
|######                                                            ######|
|#####                                                             ######|
|####                                                              ######|
|##                      ########                                   #####|
|                         ######                                     ####|
|                                                                      ##|
|                                                                        |
|                                                                        |
|                                                                        |
|                                                                        |
|                                                                        |
|                                                                        |
|                                             ####                       |
|                                            ######                      |
|                                             ####                       |
|#####                                                                   |
|########                                                                |
|#########                                                               |
|##########                                                      #       |
|##########                                            ##################|
|##########                                          ####################|
+------------------------------------------------------------------------+
X found  # land  Share of drifters within: @ 50%  o 80%  : 95%  . 100%

The likeliest 80 km squares:
   57.8%  around 840 km east, 920 km north
   42.3%  around 920 km east, 920 km north
