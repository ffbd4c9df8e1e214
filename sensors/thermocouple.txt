# An invented thermocouple, in microvolts and degrees Celsius. Its terms reach thousands of degrees
# and nearly cancel, so they need more digits than the budget suggests.
# Try --from 0 --to 20644 --budget 0.005
d0 = 0.0183746501928
d1 = 2.50917364820e-02
d2 = 7.84192736501e-08
d3 = -2.50419283746e-10
d4 = 8.31628374659e-14
d5 = -1.22791827364e-17
d6 = 9.80517263849e-22
d7 = -4.41283746501e-26
d8 = 1.05768293741e-30
d9 = -1.05281736452e-35
