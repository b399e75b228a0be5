# A four-layer board with a sensor on top, and its pull-up and capacitor underneath.

layers top in1 in2 bottom

# The connector's pads go through every layer.
pad J1.1 VCC rect  3  9    1.7 1.7
pad J1.2 SCL round 3  6.46 1.7
pad J1.3 SDA round 3  3.92 1.7
pad J1.4 GND round 3  1.38 1.7

pad U1.1 SDA oval  24 7    2   0.8 on top
pad U1.2 SCL oval  24 4    2   0.8 on top
pad U1.3 GND oval  30 4    2   0.8 on top
pad U1.4 VCC oval  30 7    2   0.8 on top
pad R1.1 VCC rect  20 9    1.5 1.2 on bottom
pad R1.2 SDA rect  20 7    1.5 1.2 on bottom
pad C1.1 VCC rect  36 6.5  1.5 1.2 on bottom
pad C1.2 GND rect  36 4.5  1.5 1.2 on bottom

# SCL and SDA cross on opposite sides.
trace SCL 0.3 3 6.46  9 6.46  11.46 4  24 4 on top
trace SDA 0.3 3 3.92  9 3.92  12.08 7  22 7 on bottom
via   SDA 22 7 0.8
trace SDA 0.3 22 7  24 7 on top

# Ground is on in1, and power is on in2.
trace GND 0.8 3 1.38  30 1.38  33 4.38 on in1
via   GND 33 4.38 0.8
trace GND 0.4 30 4  32.62 4  33 4.38 on top
trace GND 0.4 33 4.38  36 4.38 on bottom
trace VCC 0.8 3 9  36 9 on in2
via   VCC 17 9 0.8 on in2 to bottom
trace VCC 0.4 17 9  20 9 on bottom
via   VCC 30 9 0.8 on top to in2
trace VCC 0.4 30 9  30 7 on top
via   VCC 36 9 0.8 on in2 to bottom
trace VCC 0.4 36 9  36 6.5 on bottom
