WANT 14 28 15 29 23 0 38 21 2 19 33 27 4 34
2/14 5/33 1051.05 9596.17 | 2/14 5/37 4797.05 22349.90 | 2/12 3/30 12187.50 61475.25 | 6/40 13/100 18035.60 66112.11
WANT 28 15 29 23 0 38 21 2 19 33 27 4 34 30 32
3/14 7/33 965.25 5667.13 | 3/14 8/37 3723.12 17130.07 | 2/12 3/30 12187.50 61475.25 | 8/40 18/100 16875.87 64068.42
WANT 15 29 23 0 38 21 2 19 33 27 4 34 30 32 3
3/14 7/33 965.25 5667.13 | 3/14 8/37 3723.12 17130.07 | 3/12 4/30 10747.50 46958.48 | 9/40 19/100 15435.87 50305.62
WANT 29 23 0 38 21 2 19 33 27 4 34 30 32 3 31 35
4/14 8/33 928.12 1548.64 | 4/14 12/37 4699.00 4636.77 | 3/12 4/30 10747.50 46958.48 | 11/40 24/100 16374.62 47212.26
WANT 23 0 38 21 2 19 33 27 4 34 30 32 3 31 35 39
4/14 8/33 928.12 1548.64 | 4/14 12/37 4699.00 4636.77 | 4/12 6/30 13132.50 11546.65 | 12/40 26/100 18759.62 12538.87
WANT 0 38 21 2 19 33 27 4 34 30 32 3 31 35 39 16
4/14 8/33 928.12 1548.64 | 5/14 16/37 4992.69 3270.33 | 4/12 6/30 13132.50 11546.65 | 13/40 30/100 19053.31 12100.36
WANT 38 21 2 19 33 27 4 34 30 32 3 31 35 39 16 18
5/14 9/33 750.75 1462.04 | 5/14 16/37 4992.69 3270.33 | 4/12 6/30 13132.50 11546.65 | 14/40 31/100 18875.94 12089.58
WANT 21 2 19 33 27 4 34 30 32 3 31 35 39 16 18 20
5/14 9/33 750.75 1462.04 | 5/14 16/37 4992.69 3270.33 | 5/12 9/30 11857.50 10133.45 | 15/40 34/100 17600.94 10748.00
WANT 2 19 33 27 4 34 30 32 3 31 35 39 16 18 20 25
5/14 9/33 750.75 1462.04 | 6/14 18/37 5287.92 2813.60 | 5/12 9/30 11857.50 10133.45 | 16/40 36/100 17896.17 10617.95
WANT 19 33 27 4 34 30 32 3 31 35 39 16 18 20 25 10
6/14 12/33 1101.38 1480.59 | 6/14 18/37 5287.92 2813.60 | 5/12 9/30 11857.50 10133.45 | 17/40 39/100 18246.80 10620.52
WANT 33 27 4 34 30 32 3 31 35 39 16 18 20 25 10 22
6/14 12/33 1101.38 1480.59 | 7/14 22/37 4955.48 1746.90 | 5/12 9/30 11857.50 10133.45 | 18/40 43/100 17914.36 10388.97
WANT 27 4 34 30 32 3 31 35 39 16 18 20 25 10 22 24
6/14 12/33 1101.38 1480.59 | 7/14 22/37 4955.48 1746.90 | 6/12 11/30 10305.68 8601.74 | 19/40 45/100 16362.54 8901.34
WANT 4 34 30 32 3 31 35 39 16 18 20 25 10 22 24 11
6/14 12/33 1101.38 1480.59 | 8/14 26/37 4605.08 1535.71 | 6/12 11/30 10305.68 8601.74 | 20/40 49/100 16012.14 8862.31
WANT 34 30 32 3 31 35 39 16 18 20 25 10 22 24 11 9
7/14 13/33 1085.83 975.55 | 8/14 26/37 4605.08 1535.71 | 6/12 11/30 10305.68 8601.74 | 21/40 50/100 15996.59 8792.05
WANT 30 32 3 31 35 39 16 18 20 25 10 22 24 11 9 5
7/14 13/33 1085.83 975.55 | 8/14 26/37 4605.08 1535.71 | 7/12 14/30 11268.21 4857.49 | 22/40 53/100 16959.12 5187.04
WANT 32 3 31 35 39 16 18 20 25 10 22 24 11 9 5 7
7/14 13/33 1085.83 975.55 | 8/14 26/37 4605.08 1535.71 | 8/12 17/30 11255.74 4232.76 | 23/40 56/100 16946.65 4607.21
WANT 3 31 35 39 16 18 20 25 10 22 24 11 9 5 7 8
7/14 13/33 1085.83 975.55 | 8/14 26/37 4605.08 1535.71 | 9/12 18/30 11692.50 3933.59 | 24/40 57/100 17383.41 4333.97
WANT 31 35 39 16 18 20 25 10 22 24 11 9 5 7 8
8/14 17/33 881.78 789.46 | 8/14 26/37 4605.08 1535.71 | 9/12 18/30 11692.50 3933.59 | 25/40 61/100 17179.36 4295.91
WANT 35 39 16 18 20 25 10 22 24 11 9 5 7 8
8/14 17/33 881.78 789.46 | 8/14 26/37 4605.08 1535.71 | 10/12 22/30 12036.14 2334.14 | 26/40 65/100 17523.00 2903.43
WANT 39 16 18 20 25 10 22 24 11 9 5 7 8
8/14 17/33 881.78 789.46 | 8/14 26/37 4605.08 1535.71 | 11/12 26/30 12128.65 1634.41 | 27/40 69/100 17615.51 2377.60
WANT 16 18 20 25 10 22 24 11 9 5 7 8
8/14 17/33 881.78 789.46 | 8/14 26/37 4605.08 1535.71 | 12/12 30/30 12070.50 0.00 | 28/40 73/100 17557.36 1726.75
WANT 18 20 25 10 22 24 11 9 5 7 8
8/14 17/33 881.78 789.46 | 9/14 27/37 4765.12 1380.17 | 12/12 30/30 12070.50 0.00 | 29/40 74/100 17717.40 1590.01
WANT 20 25 10 22 24 11 9 5 7 8
8/14 17/33 881.78 789.46 | 10/14 30/37 5003.63 1033.90 | 12/12 30/30 12070.50 0.00 | 30/40 77/100 17955.91 1300.85
WANT 25 10 22 24 11 9 5 7 8
8/14 17/33 881.78 789.46 | 11/14 31/37 4936.81 865.08 | 12/12 30/30 12070.50 0.00 | 31/40 78/100 17889.09 1171.16
WANT 10 22 24 11 9 5 7 8
8/14 17/33 881.78 789.46 | 12/14 33/37 4737.96 692.18 | 12/12 30/30 12070.50 0.00 | 32/40 80/100 17690.24 1049.94
WANT 22 24 11 9 5 7 8
9/14 20/33 1037.85 675.19 | 12/14 33/37 4737.96 692.18 | 12/12 30/30 12070.50 0.00 | 33/40 83/100 17846.31 966.96
WANT 24 11 9 5 7 8
9/14 20/33 1037.85 675.19 | 13/14 36/37 4438.97 461.91 | 12/12 30/30 12070.50 0.00 | 34/40 86/100 17547.32 818.08
WANT 11 9 5 7 8
9/14 20/33 1037.85 675.19 | 14/14 37/37 4539.25 0.00 | 12/12 30/30 12070.50 0.00 | 35/40 87/100 17647.60 675.19
WANT 9 5 7 8
10/14 24/33 862.12 481.29 | 14/14 37/37 4539.25 0.00 | 12/12 30/30 12070.50 0.00 | 36/40 91/100 17471.87 481.29
WANT 5 7 8
11/14 26/33 835.79 383.48 | 14/14 37/37 4539.25 0.00 | 12/12 30/30 12070.50 0.00 | 37/40 93/100 17445.54 383.48
WANT 7 8
12/14 28/33 940.50 322.10 | 14/14 37/37 4539.25 0.00 | 12/12 30/30 12070.50 0.00 | 38/40 95/100 17550.25 322.10
WANT 8
13/14 32/33 1044.66 193.03 | 14/14 37/37 4539.25 0.00 | 12/12 30/30 12070.50 0.00 | 39/40 99/100 17654.41 193.03
DONE
