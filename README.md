# orbits
Solves Kepler's equation in whole numbers, so that a space game can jump to any date and get identical positions on every machine.
