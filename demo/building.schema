// Definitions that the trades have in common.
shared FLOOR(name, height: length)
shared MATERIAL(name, density)

POINT(x: length, y: length)
WALL(name, floor, material, start, end, thickness: length)
PIPE(name, floor, material, route: length, diameter: length)
CABLE(name, floor, material, route: length, volts)
SOCKET(name, floor, position, fed_by)
