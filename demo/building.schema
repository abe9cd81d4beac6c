// Definitions that the trades have in common.
shared FLOOR(name, height: z)
shared MATERIAL(name, density)

POINT(x: x, y: y)
WALL(name, floor, material, start, end, thickness: length)
PIPE(name, floor, material, route: points, diameter: length)
CABLE(name, floor, material, route: points, volts)
SOCKET(name, floor, position, fed_by)
