
2313164082 20357 34 2 4909
