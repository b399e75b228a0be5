pad J1.1 VCC round 0 0 1.6
pad J1.2 GND round 2 0 1.6
pad J1.3 SDA round 4 0 1.6
pad U1.1 SDA rect 4 6 1.6 1
trace SDA 0.3 4 0 4 6
