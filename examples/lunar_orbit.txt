# One revolution, 100 km above the Moon, in km and seconds. The forces are the Moon's gravity with
# its flattening, and the pull of the Earth, which circles in the plane of the Moon's equator.
mu = 4902.800066
radius = 1738
j2 = 2.033e-4

r2 = x^2 + y^2 + z^2
central = mu * r2^(-3/2)
flattening = 3/2 * j2 * radius^2 / r2
latitude = 5 * z^2 / r2

mu_earth = 398600.4418
distance = 384400
angle = sqrt((mu_earth + mu) / distance^3) * t
earth_x = distance * cos(angle)
earth_y = distance * sin(angle)
tide = mu_earth * ((earth_x - x)^2 + (earth_y - y)^2 + z^2)^(-3/2)
tide_on_moon = mu_earth / distance^3

x'' = -central * (1 + flattening * (1 - latitude)) * x
  + tide * (earth_x - x) - tide_on_moon * earth_x
y'' = -central * (1 + flattening * (1 - latitude)) * y
  + tide * (earth_y - y) - tide_on_moon * earth_y
z'' = -central * (1 + flattening * (3 - latitude)) * z - tide * z

height = 100
speed = sqrt(mu / (radius + height))
inclination = 85 * pi / 180
x(0) = radius + height
y(0) = 0
z(0) = 0
x'(0) = 0
y'(0) = speed * cos(inclination)
z'(0) = speed * sin(inclination)
until 7200
