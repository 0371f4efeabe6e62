#!/bin/sh
# Runs README.md's examples on the built program, $PROGRAM. It starts in an empty folder.
set -eu
cp -R "$(dirname "$0")/../example" example

"$PROGRAM" plantings example > out
diff - out <<'END'
field,year,verdict,crop,cells,field_cells
NW-12,2020,whole,wheat,16,16
NW-12,2021,whole,canola,15,16
NW-12,2022,whole,peas,16,16
NW-12,2023,cloudy,?,,16
NW-12,2024,whole,wheat,16,16
NE-12,2020,whole,canola,16,16
NE-12,2021,whole,wheat,16,16
NE-12,2022,whole,canola,16,16
NE-12,2023,cloudy,?,,16
NE-12,2024,whole,peas,16,16
SW-12,2020,whole,peas,16,16
SW-12,2021,whole,wheat,16,16
SW-12,2022,whole,canola,16,16
SW-12,2023,cloudy,?,,16
SW-12,2024,divided,canola,8,16
SW-12,2024,divided,peas,8,16
SE-12,2020,whole,grass,16,16
SE-12,2021,cloudy,grass,4,16
SE-12,2022,whole,grass,16,16
SE-12,2023,cloudy,?,,16
SE-12,2024,whole,grass,16,16
END

"$PROGRAM" plantings example --interval 3 --crop grass=1 > out
diff - out <<'END'
field,year,verdict,crop,cells,field_cells,too_soon,last_planted,repeated
NW-12,2020,whole,wheat,16,16,?,,
NW-12,2021,whole,canola,15,16,?,,
NW-12,2022,whole,peas,16,16,no,,
NW-12,2023,cloudy,?,,16,,,
NW-12,2024,whole,wheat,16,16,?,,
NE-12,2020,whole,canola,16,16,?,,
NE-12,2021,whole,wheat,16,16,?,,
NE-12,2022,whole,canola,16,16,yes,2020,16
NE-12,2023,cloudy,?,,16,,,
NE-12,2024,whole,peas,16,16,?,,
SW-12,2020,whole,peas,16,16,?,,
SW-12,2021,whole,wheat,16,16,?,,
SW-12,2022,whole,canola,16,16,no,,
SW-12,2023,cloudy,?,,16,,,
SW-12,2024,divided,canola,8,16,yes,2022,8
SW-12,2024,divided,peas,8,16,?,,
SE-12,2020,whole,grass,16,16,no,,
SE-12,2021,cloudy,grass,4,16,no,,
SE-12,2022,whole,grass,16,16,no,,
SE-12,2023,cloudy,?,,16,,,
SE-12,2024,whole,grass,16,16,no,,
END

"$PROGRAM" sequences example > out
diff - out <<'END'
field,cells,verdict,agreeing,2020,2021,2022,2023,2024
NW-12,16,agreed,15,wheat,canola,peas,?,wheat
NE-12,16,agreed,16,canola,wheat,canola,?,peas
SW-12,16,divided,,,,,,
SE-12,16,agreed,16,grass,?,grass,?,grass
END

"$PROGRAM" divided example > out
diff - out <<'END'
field,year,crop,cells,first_row,last_row,first_column,last_column
SW-12,2024,peas,8,4,7,0,1
SW-12,2024,canola,8,4,7,2,3
END

"$PROGRAM" returns example --interval 3 --crop grass=1 --min-cells 2 > out
diff - out <<'END'
field,crop,planted,returned,cells,first_row,last_row,first_column,last_column
NE-12,canola,2020,2022,16,0,3,4,7
SW-12,canola,2022,2024,8,4,7,2,3
END

# The first cell had wheat, canola, peas, no map and wheat.
"$PROGRAM" weave example --out histories
[ "$(wc -c < histories)" -eq 512 ]
printf '\041\003\001\0\0\0\0\0' | cmp -n 8 - histories
