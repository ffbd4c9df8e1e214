# An invented pressure gauge on a 24-bit converter, in kilopascals. Its cubic term looks like
# nothing, but is worth 15 kPa at the top of the range. Its quartic term really is nothing.
# Try --from 0 --to 16777215 --budget 0.05
offset  = -12.50318472650193
span    = 4.172325134277344e-04
square  = -1.836402957183746e-13
cubic   = 3.176373552203626e-21
quartic = 8.401927365018273e-33
