rating,kmh
L,120
M,130
N,140
P,150
Q,160
R,170
S,180
T,190
U,200
H,210
V,240
W,270
Y,300
(Y),300
