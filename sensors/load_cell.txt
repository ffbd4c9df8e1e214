# An invented load cell on a signed 16-bit converter, in newtons.
# Try --from -32768 --to 32767 --budget 0.1
tare      = +1.83749201E+000
gain      = +1.52590219E-001
asymmetry = -7.29183746E-010
stiffness = +2.04817365E-013
