2 of 3 nets still need a measurement:
GND
  short to SDA: measure J1.2 J1.3
SDA
  short to GND: measure J1.3 J1.2
  open: measure J1.3 U1.1
