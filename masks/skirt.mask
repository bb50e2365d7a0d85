# A channel whose skirt falls in straight lines.
rate 80e6

#    name   from   to     lowest  highest
band pass   0      8.3e6  -1      0
band edge   8.3e6  9e6    none    0
band skirt  9e6    11e6   none    0:-20
band near   11e6   20e6   none    -20:-28
band far    20e6   30e6   none    -28:-40
band rest   30e6   40e6   none    -40
