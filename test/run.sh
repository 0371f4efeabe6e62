#!/bin/sh
# Tests the built program, $PROGRAM, on real files. It runs in an empty folder.
set -eu

mkdir -p study/maps
printf 'columns,rows,left,top,cell_size\n2,1,0,1,1\n' > study/grid.csv
printf 'code,crop\n1,wheat\n2,canola\n' > study/crops.csv
printf 'year,code,crop\n2019,4,wheat\n2019,1,canola\n' > study/legends.csv
printf 'A' > study/maps/2019.map

"$PROGRAM" weave study --out histories
printf '\1\0\0\0\0\0\0\0\2\0\0\0\0\0\0\0' | cmp - histories
