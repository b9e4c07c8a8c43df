
3123278159 13558 26 2 4980
