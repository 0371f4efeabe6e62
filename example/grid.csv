columns,rows,left,top,cell_size
8,8,500000,5600000,200
