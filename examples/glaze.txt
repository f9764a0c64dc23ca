# A cone 6 glaze firing with a slow cool, in Celsius.
start at 20
ramp to 100 at 60/h
soak at 100 for 30m
ramp to 1100 at 180/h holdback 15
ramp to 1222 at 60/h holdback 10
soak at 1222 for 10m holdback 3
soak at 1040 for 20m holdback 5   # waits for the kiln to cool to 1045
ramp to 760 at 80/h
