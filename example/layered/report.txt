3 of 4 nets still need a measurement:
GND
  short to SDA on top in1 in2 bottom: measure J1.4 J1.3
  open: measure J1.4 C1.2
SDA
  short to GND on top in1 in2 bottom: measure J1.3 J1.4
  short to VCC on bottom: measure J1.3 J1.1
VCC
  short to SDA on bottom: measure J1.1 J1.3
  open: measure J1.1 U1.4
  open: measure J1.1 R1.1
