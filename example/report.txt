7 of 9 nets still need a measurement:
ANODE
  short to LED: measure R3.2 U1.7
  open: measure R3.2 D1.A
GND
  short to INT#: measure J1.5 J1.4
  open: measure J1.5 R2.2
  open: measure J1.5 RT1.2
INT#
  short to GND: measure J1.4 J1.5
  short to SDA: measure J1.4 J1.3
  open: measure J1.4 U1.3
LED
  short to ANODE: measure U1.7 R3.2
SDA
  short to INT#: measure J1.3 J1.4
SENSE
  open: measure U1.6 RT1.1
VCC
  open: measure J1.1 U1.8
  open: measure J1.1 R1.1
