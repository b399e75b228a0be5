# The pads that the probe visits, in order.
J1.5 J1.3 J1.2 J1.1
R1.2 U1.1 U1.2 U1.4
R2.1 RT1.1 U1.6 U1.5 U1.7
R3.1 D1.A D1.K
