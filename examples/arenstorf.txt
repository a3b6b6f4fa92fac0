# Arenstorf's orbit, which loops around the Earth and comes back to where it started, just beyond
# the Moon. The frame turns with the Moon, whose distance is 1 and whose month is 2 pi.
moon = 0.012277471
earth = 1 - moon
earth_pull = earth * ((x + moon)^2 + y^2)^(-3/2)
moon_pull = moon * ((x - earth)^2 + y^2)^(-3/2)

x'' = x + 2 * y' - earth_pull * (x + moon) - moon_pull * (x - earth)
y'' = y - 2 * x' - (earth_pull + moon_pull) * y

x(0) = 0.994
y(0) = 0
x'(0) = 0
y'(0) = -2.00158510637908252240537862224
until 17.0652165601579625588917206249
