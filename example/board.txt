# A small temperature sensor board. Lengths are in millimetres.

#   name  net   shape x    y      size
pad J1.1  VCC   rect  3    17     1.7 1.7
pad J1.2  SCL   round 3    14.46  1.7
pad J1.3  SDA   round 3    11.92  1.7
pad J1.4  INT#  round 3    9.38   1.7
pad J1.5  GND   round 3    6.84   1.7
pad U1.1  SCL   oval  17.3 13.905 2 0.75
pad U1.2  SDA   oval  17.3 12.635 2 0.75
pad U1.3  INT#  oval  17.3 11.365 2 0.75
pad U1.4  GND   oval  17.3 10.095 2 0.75
pad U1.5  ADDR  oval  22.7 10.095 2 0.75
pad U1.6  SENSE oval  22.7 11.365 2 0.75
pad U1.7  LED   oval  22.7 12.635 2 0.75
pad U1.8  VCC   oval  22.7 13.905 2 0.75
pad R1.1  VCC   rect  12   18.2   1.5 1.2
pad R1.2  SCL   rect  12   16.2   1.5 1.2
pad R2.1  ADDR  rect  22.7 7.8    1.5 1.2
pad R2.2  GND   rect  22.7 5.8    1.5 1.2
pad RT1.1 SENSE rect  29   7.8    1.5 1.2
pad RT1.2 GND   rect  29   5.8    1.5 1.2
pad R3.1  LED   rect  27   17     1.4 1.5
pad R3.2  ANODE rect  29.2 17     1.4 1.5
pad D1.A  ANODE rect  32.5 17     1.4 1.5
pad D1.K  GND   rect  34.7 17     1.4 1.5

#     net   width  points
trace VCC   0.6    3 17  6 20  21 20  22.7 18.3  22.7 13.905
trace VCC   0.4    12 20  12 18.2
trace SCL   0.3    3 14.46  8 14.46  8.555 13.905  17.3 13.905
trace SCL   0.3    12 13.905  12 16.2
trace SDA   0.3    3 11.92  8 11.92  8.715 12.635  17.3 12.635
trace INT#  0.3    3 9.38  8 9.38  9.985 11.365  17.3 11.365
trace GND   0.6    3 6.84  11 6.84  14.255 10.095  17.3 10.095
trace GND   0.6    11 6.84  13.84 4  32.7 4  34.7 6  34.7 17
trace GND   0.4    22.7 4  22.7 5.8
trace GND   0.4    29 4  29 5.8
trace ADDR  0.3    22.7 10.095  22.7 7.8
trace SENSE 0.3    22.7 11.365  27 11.365  29 9.365  29 7.8
trace LED   0.3    22.7 12.635  25.5 12.635  27 14.135  27 17
trace ANODE 0.3    29.2 17  32.5 17
