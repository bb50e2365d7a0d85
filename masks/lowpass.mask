rate 48000

#    name  from   to     lowest  highest
band pass  0      8000   -0.1    0.1
band stop  12000  24000  none    -60
