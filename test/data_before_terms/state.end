
3145628159 15020 30 2 5051
