# Between two nets, for shorts
J1.1 J1.2
J1.2 J1.3
C1.1 C1.2

# Within a net, for opens
J1.2 U1.2
J1.3 U1.1
U1.1 R1.2
R1.1 C1.1
J1.4 U1.3
