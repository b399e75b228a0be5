J1.1 J1.2 J1.3 U1.1
