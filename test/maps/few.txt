Where the debris found at 620 km east, 380 km north was 90 days earlier
+------------------------------------------------------------------------+
|##################@ @@ @                                          ######|
|##############@  @ @@@ @  @                                       ######|
|######@    @  @ @        @                                        ######|
|######@ @ @              @                                        ######|
|#####@ @           @                                              ######|
|####  @                                                           ######|
|##@                     ########                                   #####|
| @     @ @               ######                                     ####|
|@      @  @                                                           ##|
|@    @ @     @ @ @@@@   @                                               |
|                                                                        |
|@   @@ @                                                                |
|     @                                                                  |
|@                                                                       |
|                               X                                        |
|                                             ####                       |
|    @                                       ######                      |
| @ @@@@@                                     ####                       |
|####@@@@                           @                                    |
|########  @           @                                                 |
|#########              @       @                                        |
|########## @        @ @          @                              #       |
|##########      @ @@ @@@@ @ @ @@@   @                 ##################|
|##########          @ @      @                      ####################|
+------------------------------------------------------------------------+
X found  # land  Share of drifters within: @ 50%  o 80%  : 95%  . 100%

The likeliest 80 km squares:
    8.0%  around 440 km east, 40 km north
    8.0%  around 440 km east, 920 km north
    6.0%  around 120 km east, 200 km north
    6.0%  around 120 km east, 840 km north
    5.0%  around 600 km east, 40 km north
