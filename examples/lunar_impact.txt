# A craft in a low lunar orbit brakes near its highest point, and coasts down to the ground.
# The units are km, kg and seconds.
mu = 4902.8
radius = 1738
thrust = 0.5
exhaust_speed = 3

r = sqrt(x^2 + y^2)
braking = on * thrust / (m * sqrt(x'^2 + y'^2))
x'' = -mu * x / r^3 - braking * x'
y'' = -mu * y / r^3 - braking * y'
m' = -on * thrust / exhaust_speed
on' = 0

x(0) = radius + 100
y(0) = 0
x'(0) = 0
y'(0) = 1.64
m(0) = 1000
on(0) = 0

climb = x * x' + y * y'
event apoapsis when climb falls to 0
event periapsis when climb rises to 0
event ignition when t rises to 3600 set on = 1, m = m - 2  # The nozzle's cover is thrown off.
event cutoff when m falls to 985 set on = 0
event impact when r falls to radius stop
until 14400
