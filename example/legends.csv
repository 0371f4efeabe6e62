year,code,crop
2020,0,?
2020,1,wheat
2020,2,canola
2020,3,peas
2020,4,grass
2021,0,?
2021,1,wheat
2021,2,canola
2021,3,peas
2021,4,grass
2022,1,peas
2022,3,canola
2022,7,wheat
2022,8,wheat
2022,12,grass
2022,15,?
2024,2,wheat
2024,5,peas
2024,6,grass
2024,9,canola
2024,14,?
