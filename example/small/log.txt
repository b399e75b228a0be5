J1.1 J1.2
