# An invented thermistor on a 12-bit converter, in degrees Celsius.
# Try --from 0 --to 4095 --budget 0.01
T0 = -41.27384619205738
T1 = 0.07318462957301846
T2 = -2.418736502918473e-05
T3 = 5.902716384950172e-09
T4 = -4.183920576129384e-13
