# The pads that the probe visits, in order.
J1.1 J1.2 J1.3 U1.1 U1.2
R1.2 R1.1 C1.1 C1.2
U1.3 J1.4
