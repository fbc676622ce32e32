
1203849874 7244 12 2 4006
