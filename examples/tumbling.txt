# Euler's equations for a lander that tumbles freely. They're polynomial, so they suit --exact.
a = 3  # The moments of inertia.
b = 4
c = 6

p' = (b - c) / a * q * r
q' = (c - a) / b * r * p
r' = (a - b) / c * p * q

p(0) = 1/10
q(0) = 1/2
r(0) = 0
until 60
