# A voice channel. Its bands overlap, and the tightest limits apply.
rate 16000

#    name      from  to    lowest  highest
band overall   0     8000  none    0.5
band hum       0     60    none    -25
band voice     300   3400  -1.5    0.5
band flat      600   2400  -0.25   0.25
band shoulder  4000  8000  none    -14
band stop      4600  8000  none    -50
