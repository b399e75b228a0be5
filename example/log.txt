# Between two nets, for shorts
J1.1 J1.2
J1.2 J1.3
J1.1 U1.7
U1.5 U1.6
U1.6 U1.7
R2.1 J1.5
RT1.1 J1.5
D1.A D1.K

# Within a net, for opens
J1.2 R1.2
R1.2 U1.1
J1.3 U1.2
R2.1 U1.5
U1.7 R3.1
J1.5 U1.4
J1.5 D1.K
