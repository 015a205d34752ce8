net: where the debris found at 300 km east, 480 km north on day 15 was 7.5 to 15 days earlier
+------------------------------------------------------------------------+
|###################                                               ######|
|###############                                                   ######|
|######                                                            ######|
|######                                                            ######|
|#####                                                             ######|
|####                                                              ######|
|##                      ########                                   #####|
|                         ######                                     ####|
|                                                                      ##|
|                                                                        |
|                                                                        |
| ...           X                                                        |
| :o:oo:.                                                                |
| :@@@@o.                                                                |
| .@@o:.                                                                 |
| ..::..                                      ####                       |
|    ....                                    ######                      |
|                                             ####                       |
|#####                                                                   |
|########                                                                |
|#########                                                               |
|##########                                                      #       |
|##########                                            ##################|
|##########                                          ####################|
+------------------------------------------------------------------------+
X found  # land  Share of drifters within: @ 50%  o 80%  : 95%  . 100%

The likeliest 80 km squares:
   39.7%  around 120 km east, 440 km north
   32.1%  around 40 km east, 440 km north
   18.7%  around 40 km east, 360 km north
    8.2%  around 120 km east, 360 km north
    1.1%  around 40 km east, 520 km north
