code,crop
1,wheat
2,canola
3,peas
4,grass
