truck,blade_width
Plow 1,4.3
Plow 2,3.0
