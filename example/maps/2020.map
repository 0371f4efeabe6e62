""""""""33DD33DD33DD33DD