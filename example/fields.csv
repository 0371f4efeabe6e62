field,boundary
NW-12,"POLYGON ((500000 5600000, 500800 5600000, 500800 5599200, 500000 5599200, 500000 5600000))"
NE-12,"POLYGON ((500800 5600000, 501600 5600000, 501600 5599200, 500800 5599200, 500800 5600000))"
SW-12,"POLYGON ((500000 5599200, 500800 5599200, 500800 5598400, 500000 5598400, 500000 5599200))"
SE-12,"POLYGON ((500800 5599200, 501600 5599200, 501600 5598400, 500800 5598400, 500800 5599200))"
