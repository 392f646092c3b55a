ncols 120
nrows 80
xllcorner 500000
yllcorner 4100000
cellsize 50
NODATA_value -9999
10 11 11 12 13 13 14 15 16 16 17 18 19 19 20 20 21 21 21 21 21 21 21 21 20 20 19 18 18 17 16 16 15 14 13 13 12 12 11 11 11 11 11 11 11 11 11 11 11 11 11 11 11 11 12 12 12 11 11 11 11 11 11 10 10 10 9 9 9 8 8 8 8 7 7 7 7 7 7 7 7 7 7 7 7 8 8 8 9 9 9 10 10 11 11 11 12 12 12 12 13 13 13 13 12 12 12 12 11 11 10 10 10 9 9 8 8 8 7 7
11 12 12 13 14 14 15 16 17 18 19 19 20 21 21 22 22 23 23 23 23 23 23 22 22 21 21 20 19 18 18 17 16 15 14 14 13 13 12 12 11 11 11 11 11 11 11 11 11 11 11 11 11 11 11 11 11 11 11 11 11 11 10 10 10 10 9 9 9 8 8 8 8 7 7 7 7 7 7 7 7 7 7 8 8 8 9 9 9 10 10 11 11 12 12 12 13 13 13 13 14 14 14 14 13 13 13 12 12 11 11 10 10 9 9 8 8 8 7 7
12 12 13 14 15 16 16 17 18 19 20 21 22 22 23 24 24 25 25 25 25 25 25 24 24 23 22 22 21 20 19 18 17 16 15 15 14 13 13 12 12 11 11 11 11 11 11 11 11 11 11 11 11 11 11 11 11 11 11 11 11 10 10 10 10 9 9 9 9 8 8 8 8 8 7 7 7 7 7 7 8 8 8 8 9 9 9 10 10 11 11 12 12 13 13 13 14 14 14 15 15 15 15 15 14 14 14 13 13 12 12 11 10 10 9 9 8 8 7 7
13 13 14 15 16 17 18 19 20 21 22 23 23 24 25 26 26 27 27 27 27 27 27 27 26 25 25 24 23 22 21 20 19 18 17 16 15 14 13 13 12 12 12 11 11 11 11 11 11 11 11 11 11 11 11 11 11 11 11 10 10 10 10 10 9 9 9 9 8 8 8 8 8 8 8 7 7 8 8 8 8 8 8 9 9 10 10 11 11 12 12 13 13 14 14 15 15 15 16 16 16 16 16 16 16 15 15 15 14 13 13 12 11 11 10 9 9 8 8 7
13 14 15 16 17 18 19 20 21 22 23 24 25 26 27 28 29 29 29 30 30 30 29 29 28 28 27 26 25 24 23 21 20 19 18 17 16 15 14 14 13 12 12 12 11 11 11 11 11 11 11 11 11 11 11 11 11 10 10 10 10 10 10 9 9 9 9 8 8 8 8 8 8 8 8 8 8 8 8 8 8 9 9 9 10 10 11 11 12 13 13 14 14 15 16 16 17 17 17 18 18 18 18 18 17 17 16 16 15 15 14 13 12 11 11 10 9 9 8 8
14 15 16 17 18 19 20 21 23 24 25 26 27 28 29 30 31 32 32 32 32 32 32 32 31 30 29 28 27 26 25 23 22 21 20 18 17 16 15 15 14 13 13 12 12 11 11 11 11 11 11 11 11 10 10 10 10 10 10 10 10 9 9 9 9 9 8 8 8 8 8 8 8 8 8 8 8 8 8 8 9 9 10 10 11 11 12 12 13 14 14 15 16 16 17 17 18 19 19 19 19 20 19 19 19 19 18 17 17 16 15 14 13 12 12 11 10 9 9 8
15 16 17 18 19 20 22 23 24 25 27 28 29 31 32 33 33 34 35 35 35 35 35 35 34 33 32 31 30 28 27 26 24 23 21 20 19 18 16 15 15 14 13 13 12 12 11 11 11 11 11 10 10 10 10 10 10 10 9 9 9 9 9 9 8 8 8 8 8 8 8 8 8 8 8 8 8 8 8 9 9 10 10 11 11 12 12 13 14 15 15 16 17 18 18 19 20 20 21 21 21 21 21 21 21 20 20 19 18 17 17 16 15 14 13 12 11 10 9 9
15 17 18 19 20 21 23 24 26 27 29 30 32 33 34 35 36 37 38 38 38 38 38 38 37 36 35 34 32 31 29 28 26 25 23 22 20 19 18 17 16 15 14 13 13 12 12 11 11 11 11 10 10 10 10 10 9 9 9 9 9 8 8 8 8 8 8 7 7 7 7 7 7 7 8 8 8 8 9 9 9 10 11 11 12 12 13 14 15 16 16 17 18 19 20 21 21 22 22 23 23 23 23 23 23 22 22 21 20 19 18 17 16 15 14 13 12 11 10 9
16 17 18 20 21 23 24 26 27 29 31 32 34 35 37 38 39 40 41 41 41 41 41 41 40 39 38 37 35 34 32 30 29 27 25 24 22 20 19 18 17 16 15 14 13 12 12 11 11 11 10 10 10 10 9 9 9 9 9 8 8 8 8 8 7 7 7 7 7 7 7 7 7 7 8 8 8 8 9 9 10 10 11 12 12 13 14 15 16 17 17 18 19 20 21 22 23 24 24 25 25 25 25 25 25 24 24 23 22 21 20 19 17 16 15 14 13 12 11 10
17 18 19 21 22 24 25 27 29 31 32 34 36 38 39 41 42 43 44 44 45 45 45 44 43 42 41 40 38 37 35 33 31 29 27 26 24 22 21 19 18 17 15 15 14 13 12 12 11 11 10 10 10 9 9 9 9 8 8 8 8 8 7 7 7 7 7 7 7 7 7 7 7 7 7 8 8 8 9 9 10 11 11 12 13 14 15 16 17 17 18 19 20 21 22 23 24 25 26 26 27 27 27 27 27 26 26 25 24 23 21 20 19 17 16 15 14 13 12 11
17 18 20 21 23 25 27 28 30 32 34 36 38 40 42 43 45 46 47 48 48 48 48 48 47 46 45 43 42 40 38 36 34 32 30 28 26 24 22 20 19 18 16 15 14 13 13 12 11 11 10 10 10 9 9 9 8 8 8 8 7 7 7 7 7 6 6 6 6 6 6 7 7 7 7 8 8 9 9 10 10 11 12 13 13 14 15 16 17 18 19 20 22 23 24 25 26 27 27 28 29 29 29 29 29 28 27 26 25 24 23 22 20 19 17 16 15 14 13 12
18 19 21 22 24 26 28 30 32 34 36 38 40 42 44 46 48 49 50 51 51 52 51 51 50 49 48 47 45 43 41 39 36 34 32 30 28 26 24 22 20 19 17 16 15 14 13 12 12 11 11 10 10 9 9 8 8 8 7 7 7 7 6 6 6 6 6 6 6 6 6 6 7 7 7 8 8 9 9 10 10 11 12 13 14 15 16 17 18 19 20 21 22 24 25 26 27 28 29 30 30 30 31 31 30 30 29 28 27 26 25 23 22 20 19 17 16 15 14 13
18 20 21 23 25 27 29 31 33 36 38 40 42 45 47 49 50 52 53 54 55 55 55 55 54 53 51 50 48 46 44 41 39 37 34 32 30 27 25 23 22 20 18 17 16 15 14 13 12 11 11 10 9 9 9 8 8 -9999 -9999 -9999 7 6 6 6 6 6 6 6 6 6 6 6 6 7 7 7 8 9 9 10 11 11 12 13 14 15 16 17 18 20 21 22 23 24 26 27 28 29 30 31 31 32 32 32 32 31 31 30 29 27 26 24 23 21 20 18 17 16 14 13
18 20 22 24 26 28 30 32 35 37 40 42 45 47 49 51 53 55 56 57 58 58 58 58 57 56 55 53 51 49 47 44 42 39 37 34 32 29 27 25 23 21 19 18 17 15 14 13 12 11 11 10 9 9 8 8 -9999 -9999 -9999 -9999 -9999 6 6 6 5 5 5 5 5 5 6 6 6 6 7 7 8 9 9 10 11 12 13 14 15 16 17 18 19 20 21 23 24 25 26 28 29 30 31 32 32 33 33 33 33 32 32 31 30 28 27 26 24 22 21 19 18 17 15 14
19 20 22 24 26 28 31 33 36 39 41 44 47 49 52 54 56 58 59 61 61 62 62 62 61 60 58 57 54 52 50 47 44 42 39 36 34 31 29 26 24 22 20 19 17 16 15 14 13 12 11 10 10 9 8 -9999 -9999 -9999 -9999 -9999 -9999 -9999 5 5 5 5 5 5 5 5 5 6 6 6 7 7 8 9 9 10 11 12 13 14 15 16 17 18 19 20 22 23 24 25 27 28 29 30 31 32 33 34 34 34 34 33 33 32 31 29 28 26 25 23 22 20 19 17 16 15
19 21 23 25 27 29 32 34 37 40 43 46 48 51 54 56 59 61 62 64 64 65 65 65 64 63 62 60 58 55 53 50 47 44 41 38 36 33 30 28 26 23 22 20 18 17 15 14 13 12 11 10 10 9 8 8 -9999 -9999 -9999 -9999 -9999 5 5 5 5 5 5 5 5 5 5 6 6 6 7 7 8 9 9 10 11 12 13 14 15 16 17 18 19 21 22 23 24 26 27 28 29 31 32 33 33 34 34 34 34 34 33 32 31 30 29 27 26 24 22 21 19 18 17 15
19 21 23 25 27 30 32 35 38 41 44 47 50 53 56 59 61 63 65 66 67 68 68 68 67 66 65 63 61 58 55 53 50 47 43 40 37 35 32 29 27 25 23 21 19 17 16 15 13 12 11 11 10 9 8 8 7 -9999 -9999 -9999 6 5 5 5 5 5 5 5 5 5 5 5 6 6 7 7 8 9 10 10 11 12 13 14 15 16 17 18 19 21 22 23 24 25 27 28 29 31 32 33 33 34 34 34 34 34 33 33 32 30 29 27 26 24 23 21 20 18 17 16
19 21 23 25 28 30 33 36 39 42 45 49 52 55 58 61 63 66 68 69 70 71 71 71 70 69 68 66 63 61 58 55 52 49 46 42 39 36 33 31 28 26 24 21 20 18 16 15 14 13 12 11 10 9 8 8 7 7 6 6 6 5 5 5 5 5 5 5 5 5 5 5 6 6 7 7 8 9 10 11 12 13 14 15 16 16 17 18 19 20 21 23 24 25 26 28 29 30 31 32 33 34 34 34 34 34 33 32 31 30 29 27 26 24 23 22 20 19 17 16
19 21 23 26 28 31 34 37 40 43 46 50 53 57 60 63 65 68 70 72 73 74 74 74 73 72 70 68 66 63 61 57 54 51 48 44 41 38 35 32 29 27 24 22 20 19 17 16 14 13 12 11 10 9 9 8 7 7 6 6 6 5 5 5 5 5 5 5 5 5 5 6 6 6 7 8 8 9 10 11 12 13 14 15 16 17 17 18 19 20 21 22 23 24 26 27 28 29 30 31 32 33 33 33 33 33 33 32 31 30 29 27 26 24 23 22 20 19 18 17
19 21 24 26 28 31 34 37 41 44 47 51 54 58 61 64 67 70 72 74 75 76 76 76 76 74 73 71 68 66 63 60 56 53 49 46 42 39 36 33 30 28 25 23 21 19 17 16 15 13 12 11 10 9 9 8 7 7 6 6 6 5 5 5 5 5 5 5 5 5 5 6 6 7 7 8 9 10 11 12 12 13 14 15 16 17 17 18 19 20 20 21 22 24 25 26 27 28 29 30 31 32 32 32 32 32 32 31 30 29 28 27 25 24 23 21 20 19 18 17
20 22 24 26 29 32 35 38 41 45 48 52 56 59 63 66 69 72 74 76 77 78 78 78 78 77 75 73 70 68 65 61 58 54 51 47 44 40 37 34 31 28 26 24 22 20 18 16 15 14 12 11 10 10 9 8 8 7 7 6 6 5 5 5 5 5 5 5 5 5 6 6 6 7 8 8 9 10 11 12 13 14 15 15 16 17 17 18 18 19 20 21 22 23 24 25 26 27 28 29 29 30 31 31 31 31 30 30 29 28 27 26 25 23 22 21 20 19 18 17
20 22 24 26 29 32 35 38 42 45 49 53 56 60 64 67 70 73 75 77 79 80 80 80 80 78 77 75 72 69 66 63 59 56 52 49 45 41 38 35 32 29 27 24 22 20 18 17 15 14 13 12 11 10 9 8 8 7 7 6 6 6 5 5 5 5 5 5 5 6 6 6 7 7 8 9 10 11 12 13 14 14 15 16 16 17 17 18 18 18 19 20 20 21 22 23 24 25 26 27 28 28 29 29 29 29 29 28 27 27 26 25 24 22 21 20 19 18 17 17
20 22 24 26 29 32 35 38 42 46 49 53 57 61 65 68 71 74 77 79 80 81 82 82 81 80 78 76 74 71 68 64 61 57 53 50 46 42 39 36 33 30 27 25 22 20 19 17 15 14 13 12 11 10 9 8 8 7 7 6 6 6 6 5 5 5 5 6 6 6 6 7 7 8 9 10 11 12 13 14 14 15 16 16 17 17 17 17 17 18 18 19 19 20 21 22 23 24 24 25 26 26 27 27 27 27 27 26 26 25 24 23 22 21 21 20 19 18 17 16
20 22 24 26 29 32 35 39 42 46 50 54 58 61 65 69 72 75 78 80 81 82 83 83 82 81 79 77 75 72 69 65 62 58 54 50 47 43 39 36 33 30 27 25 23 21 19 17 16 14 13 12 11 10 9 9 8 8 7 7 6 6 6 6 6 6 6 6 6 6 7 7 8 9 10 11 12 13 14 14 15 16 16 17 17 17 17 17 17 17 17 18 18 19 19 20 21 22 22 23 24 24 25 25 25 25 25 24 24 23 23 22 21 20 19 19 18 17 16 16
20 22 24 26 29 32 35 39 42 46 50 54 58 62 66 69 73 76 78 80 82 83 84 84 83 82 80 78 76 73 69 66 62 58 55 51 47 43 40 36 33 30 28 25 23 21 19 17 16 14 13 12 11 10 9 9 8 8 7 7 7 6 6 6 6 6 6 6 7 7 7 8 9 10 11 12 13 14 15 16 16 17 17 17 17 17 17 17 16 16 16 17 17 17 18 18 19 20 20 21 22 22 22 23 23 23 23 22 22 22 21 20 20 19 18 18 17 16 16 15
20 22 24 26 29 32 35 39 42 46 50 54 58 62 66 69 73 76 78 81 82 83 84 84 83 82 81 79 76 73 70 66 63 59 55 51 47 43 40 37 33 30 28 25 23 21 19 17 16 14 13 12 11 10 9 9 8 8 7 7 7 7 7 6 6 7 7 7 7 8 8 9 10 11 12 13 14 15 16 17 17 18 18 18 18 17 17 16 16 16 15 15 16 16 16 17 17 18 18 19 20 20 20 21 21 21 21 20 20 20 19 19 18 18 17 17 16 16 15 15
20 22 24 26 29 32 35 38 42 46 50 54 58 62 66 69 73 76 78 81 82 83 84 84 84 82 81 79 76 73 70 66 63 59 55 51 47 43 40 36 33 30 27 25 23 21 19 17 15 14 13 12 11 10 10 9 8 8 8 7 7 7 7 7 7 7 7 7 8 8 9 10 11 12 13 14 15 16 17 18 19 19 19 19 18 18 17 16 15 15 15 14 14 15 15 15 16 16 17 17 17 18 18 18 18 19 18 18 18 18 18 17 17 16 16 16 15 15 15 14
20 22 24 26 29 32 35 38 42 46 49 53 57 61 65 69 72 75 78 80 82 83 84 84 83 82 80 78 76 73 70 66 62 58 55 51 47 43 40 36 33 30 27 25 22 20 18 17 15 14 13 12 11 10 9 9 8 8 8 8 7 7 7 7 7 7 8 8 9 9 10 11 12 13 14 16 17 18 19 20 20 20 20 19 19 18 17 16 15 14 14 14 13 13 14 14 14 14 15 15 16 16 16 16 16 17 17 16 16 16 16 16 15 15 15 15 14 14 14 14
20 22 24 26 29 31 35 38 41 45 49 53 57 61 65 68 72 75 77 80 81 82 83 83 83 81 80 78 75 72 69 65 62 58 54 50 46 43 39 36 32 30 27 24 22 20 18 16 15 14 13 12 11 10 9 9 8 8 8 8 8 7 7 8 8 8 8 9 9 10 11 12 13 14 16 17 19 20 21 21 22 21 21 20 19 18 17 16 15 14 13 13 12 12 12 12 13 13 13 13 14 14 14 14 15 15 15 15 15 15 14 14 14 14 14 14 13 13 13 13
20 22 24 26 28 31 34 37 41 45 48 52 56 60 64 67 71 74 76 79 80 81 82 82 82 80 79 77 74 71 68 65 61 57 53 49 46 42 38 35 32 29 26 24 21 19 18 16 15 13 12 11 11 10 9 9 8 8 8 8 8 8 8 8 8 8 9 9 10 11 12 13 15 16 18 19 21 22 23 23 23 23 22 21 20 18 17 16 14 13 12 12 11 11 11 11 11 11 12 12 12 12 13 13 13 13 13 13 13 13 13 13 13 13 13 13 13 12 12 12
20 21 23 26 28 31 34 37 40 44 48 52 55 59 63 66 70 73 75 77 79 80 81 81 80 79 78 76 73 70 67 63 60 56 52 48 45 41 38 34 31 28 26 23 21 19 17 16 14 13 12 11 10 10 9 9 8 8 8 8 8 8 8 8 9 9 9 10 11 12 13 14 16 18 19 21 23 24 25 25 25 24 23 22 20 19 17 15 14 13 12 11 11 10 10 10 10 10 10 11 11 11 11 11 11 12 12 12 12 12 12 12 12 12 12 12 12 12 12 12
20 21 23 25 28 30 33 36 40 43 47 51 54 58 62 65 68 71 74 76 77 79 79 79 79 78 76 74 72 69 66 62 59 55 51 47 44 40 37 33 30 27 25 22 20 18 16 15 14 12 11 11 10 9 9 9 8 8 8 8 8 8 8 9 9 9 10 11 12 13 14 16 18 20 21 23 25 26 26 27 26 25 24 22 21 19 17 15 14 12 11 11 10 10 9 9 9 9 9 9 10 10 10 10 10 10 10 11 11 11 11 11 11 11 11 11 11 11 11 11
19 21 23 25 27 30 33 36 39 42 46 49 53 57 60 64 67 70 72 74 76 77 77 77 77 76 74 72 70 67 64 61 57 53 50 46 42 39 36 32 29 26 24 22 19 18 16 14 13 12 11 10 10 9 9 8 8 8 8 8 8 8 8 9 9 10 11 11 13 14 16 17 19 21 23 25 27 28 28 28 28 27 25 23 21 19 17 15 14 12 11 10 10 9 9 9 8 8 8 9 9 9 9 9 9 9 9 10 10 10 10 10 10 10 10 10 10 10 11 11
19 21 22 24 27 29 32 35 38 41 45 48 52 55 59 62 65 68 70 72 74 75 75 75 75 74 72 70 68 65 62 59 55 52 48 45 41 38 34 31 28 25 23 21 19 17 15 14 12 11 10 10 9 9 8 8 8 8 8 8 8 8 9 9 10 10 11 12 14 15 17 19 21 24 26 28 29 30 30 30 29 28 26 24 21 19 17 15 13 12 11 10 9 9 8 8 8 8 8 8 8 8 8 8 8 8 9 9 9 9 9 9 9 10 10 10 10 10 10 10
19 20 22 24 26 28 31 34 37 40 44 47 50 54 57 60 63 66 68 70 71 72 73 73 72 71 70 68 66 63 60 57 54 50 47 43 40 36 33 30 27 24 22 20 18 16 14 13 12 11 10 9 9 8 8 8 8 8 8 8 8 8 9 9 10 11 12 13 15 16 19 21 23 26 28 30 31 32 32 32 31 29 27 24 22 19 17 15 13 12 10 10 9 8 8 8 7 7 7 7 7 7 8 8 8 8 8 8 8 9 9 9 9 9 9 9 9 10 10 10
19 20 22 23 25 28 30 33 36 39 42 46 49 52 55 58 61 64 66 68 69 70 71 71 70 69 68 66 63 61 58 55 52 48 45 41 38 35 32 29 26 23 21 19 17 15 14 12 11 10 9 9 8 8 8 7 7 7 8 8 8 8 9 9 10 11 12 14 16 18 20 23 25 28 30 32 33 34 34 33 32 30 27 25 22 19 17 15 13 11 10 9 9 8 8 7 7 7 7 7 7 7 7 7 7 8 8 8 8 8 8 9 9 9 9 9 9 9 9 9
18 19 21 23 25 27 29 32 35 38 41 44 47 50 53 56 59 61 64 65 67 68 68 68 67 66 65 63 61 59 56 53 50 46 43 40 37 33 30 27 25 22 20 18 16 14 13 12 10 10 9 8 8 7 7 7 7 7 7 8 8 8 9 10 11 12 13 15 17 19 22 25 27 30 32 34 35 36 36 34 33 30 28 25 22 19 17 14 13 11 10 9 8 8 8 7 7 7 7 7 7 7 7 7 7 7 8 8 8 8 8 8 9 9 9 9 9 9 9 9
18 19 20 22 24 26 28 31 34 36 39 42 45 48 51 54 57 59 61 63 64 65 65 65 65 64 62 61 59 56 53 51 48 44 41 38 35 32 29 26 24 21 19 17 15 14 12 11 10 9 8 8 7 7 7 7 7 7 7 7 8 8 9 10 11 12 14 16 18 21 24 27 30 32 35 36 37 38 37 36 33 31 28 25 22 19 16 14 12 11 10 9 8 8 7 7 7 7 7 7 7 7 7 7 7 7 7 8 8 8 8 8 8 9 9 9 9 9 9 9
17 18 20 21 23 25 27 30 32 35 38 41 44 46 49 52 54 57 59 60 61 62 62 62 62 61 60 58 56 54 51 48 45 42 39 36 33 30 28 25 22 20 18 16 14 13 11 10 9 8 8 7 7 7 7 7 7 7 7 7 8 8 9 10 11 13 15 17 19 22 25 29 32 34 37 38 39 39 38 36 34 31 28 25 21 19 16 14 12 11 10 9 8 8 7 7 7 7 7 7 7 7 7 7 7 7 8 8 8 8 8 8 9 9 9 9 9 9 9 9
16 18 19 20 22 24 26 28 31 34 36 39 42 44 47 50 52 54 56 57 59 59 60 60 59 58 57 55 53 51 49 46 43 40 37 35 32 29 26 24 21 19 17 15 13 12 11 10 9 8 7 7 7 6 6 6 6 7 7 7 8 8 9 10 12 13 15 18 21 24 27 31 34 37 39 40 41 40 39 37 34 31 28 24 21 18 16 14 12 11 10 9 8 8 7 7 7 7 7 7 7 7 7 7 7 8 8 8 8 8 8 9 9 9 9 9 9 9 9 9
16 17 18 20 21 23 25 27 30 32 35 37 40 42 45 47 50 52 53 55 56 56 57 57 56 55 54 53 51 49 46 44 41 38 36 33 30 27 25 22 20 18 16 14 13 11 10 9 8 8 7 7 6 6 6 6 6 6 7 7 8 8 9 11 12 14 16 19 22 26 29 33 36 39 41 42 42 41 40 37 34 31 27 24 20 18 15 13 12 10 9 9 8 8 8 7 7 7 7 7 7 7 7 8 8 8 8 8 8 9 9 9 9 9 9 9 9 9 9 9
15 16 17 19 20 22 24 26 28 30 33 35 38 40 43 45 47 49 51 52 53 54 54 54 53 53 51 50 48 46 44 42 39 36 34 31 29 26 24 21 19 17 15 14 12 11 10 9 8 7 7 6 6 6 6 6 6 6 7 7 8 9 10 11 13 15 17 20 24 27 31 35 38 41 43 43 43 42 40 37 34 30 27 23 20 17 15 13 11 10 9 9 8 8 8 7 7 7 7 7 8 8 8 8 8 8 8 9 9 9 9 9 9 9 9 9 9 9 9 9
14 15 16 18 19 21 23 25 27 29 31 34 36 38 40 43 45 46 48 49 50 51 51 51 51 50 49 47 46 44 42 39 37 35 32 30 27 25 22 20 18 16 15 13 12 10 9 8 8 7 6 6 6 6 6 6 6 6 7 7 8 9 10 11 13 16 18 22 25 29 33 37 40 42 44 45 44 43 40 37 33 29 26 22 19 16 14 12 11 10 9 8 8 8 8 8 8 8 8 8 8 8 8 8 8 9 9 9 9 9 9 9 9 10 10 9 9 9 9 9
13 14 15 17 18 20 21 23 25 27 29 32 34 36 38 40 42 44 45 46 47 48 48 48 48 47 46 45 43 41 39 37 35 33 30 28 26 23 21 19 17 15 14 12 11 10 9 8 7 7 6 6 6 6 6 6 6 6 7 7 8 9 10 12 14 17 20 23 27 31 35 39 42 44 45 46 45 43 40 36 33 29 25 21 18 15 13 12 10 9 9 8 8 8 8 8 8 8 8 8 8 8 8 9 9 9 9 9 10 10 10 10 10 10 10 10 10 9 9 9
13 13 15 16 17 18 20 22 24 26 28 30 32 34 36 38 40 41 43 44 44 45 45 45 45 44 43 42 41 39 37 35 33 31 29 26 24 22 20 18 16 15 13 12 11 9 9 8 7 7 6 6 6 6 6 6 6 6 7 7 8 9 11 13 15 18 21 25 29 33 37 40 43 45 46 46 45 42 39 36 31 27 24 20 17 15 13 11 10 9 8 8 8 8 8 8 8 8 8 8 8 9 9 9 9 9 10 10 10 10 10 10 10 10 10 10 10 10 9 9
12 13 14 15 16 17 19 21 22 24 26 28 30 32 34 36 37 39 40 41 42 42 43 43 42 42 41 40 38 37 35 33 31 29 27 25 23 21 19 17 16 14 13 11 10 9 8 8 7 7 6 6 6 6 6 6 6 7 7 8 9 10 11 13 16 19 22 26 30 35 39 42 45 46 47 46 45 42 38 34 30 26 22 19 16 14 12 10 9 9 8 8 8 8 8 8 8 8 8 8 9 9 9 9 10 10 10 10 10 10 10 11 11 10 10 10 10 10 10 9
11 12 13 14 15 16 18 19 21 23 24 26 28 30 32 33 35 36 37 38 39 40 40 40 40 39 38 37 36 34 33 31 29 27 26 24 22 20 18 17 15 14 12 11 10 9 8 8 7 7 6 6 6 6 6 6 6 7 7 8 9 10 12 14 17 20 24 28 32 36 40 44 46 47 47 46 44 41 37 33 29 25 21 18 15 13 11 10 9 8 8 8 8 8 8 8 8 8 8 9 9 9 9 10 10 10 10 10 11 11 11 11 11 11 11 11 10 10 10 10
10 11 12 13 14 15 16 18 19 21 23 24 26 28 29 31 32 34 35 36 36 37 37 37 37 36 36 35 34 32 31 29 28 26 24 22 21 19 17 16 14 13 12 11 10 9 8 8 7 7 6 6 6 6 6 6 7 7 8 9 10 11 13 15 18 22 25 30 34 38 42 45 47 48 48 46 43 40 36 32 27 23 20 16 14 12 10 9 8 8 7 7 7 7 7 8 8 8 8 9 9 9 10 10 10 10 11 11 11 11 11 11 11 11 11 11 11 10 10 10
9 10 11 12 13 14 15 17 18 20 21 23 24 26 27 29 30 31 32 33 34 34 35 35 34 34 33 32 31 30 29 27 26 24 23 21 19 18 16 15 14 12 11 10 10 9 8 8 7 7 7 6 6 6 7 7 7 8 8 9 10 12 14 16 19 23 27 31 36 40 43 46 48 48 47 45 42 39 34 30 26 22 18 15 13 11 9 8 8 7 7 7 7 7 7 8 8 8 8 9 9 9 10 10 10 11 11 11 11 11 11 11 11 11 11 11 11 10 10 10
9 9 10 11 12 13 14 15 17 18 20 21 23 24 25 27 28 29 30 31 32 32 32 32 32 32 31 30 29 28 27 26 24 23 21 20 18 17 16 14 13 12 11 10 9 9 8 8 7 7 7 7 7 7 7 7 7 8 9 10 11 13 15 18 21 25 29 33 37 41 44 47 48 48 47 44 41 37 33 28 24 20 17 14 12 10 9 8 7 7 7 7 7 7 7 7 8 8 8 9 9 9 10 10 10 11 11 11 11 11 11 11 11 11 11 11 11 11 10 10
8 9 9 10 11 12 13 14 16 17 18 20 21 22 24 25 26 27 28 29 29 30 30 30 30 29 29 28 27 26 25 24 23 21 20 19 17 16 15 14 13 12 11 10 9 9 8 8 8 7 7 7 7 7 7 8 8 9 9 10 12 14 16 19 22 26 30 35 39 42 45 47 48 48 46 43 39 35 31 26 22 18 15 13 11 9 8 7 7 6 6 6 7 7 7 7 8 8 8 9 9 9 10 10 10 11 11 11 11 11 11 11 11 11 11 11 11 11 10 10
7 8 9 9 10 11 12 13 14 16 17 18 19 21 22 23 24 25 26 26 27 27 28 28 27 27 27 26 25 24 23 22 21 20 19 17 16 15 14 13 12 11 11 10 9 9 8 8 8 8 7 7 7 8 8 8 9 9 10 11 13 15 17 20 24 28 32 36 40 43 46 48 48 47 45 42 38 33 29 24 20 17 14 11 10 8 7 7 6 6 6 6 6 7 7 7 8 8 8 9 9 9 10 10 10 11 11 11 11 11 11 11 11 11 11 11 11 11 10 10
7 7 8 9 9 10 11 12 13 14 16 17 18 19 20 21 22 23 24 24 25 25 25 25 25 25 25 24 23 22 22 21 20 19 17 16 15 14 13 13 12 11 10 10 9 9 8 8 8 8 8 8 8 8 8 9 9 10 11 12 14 16 18 21 25 29 33 37 41 44 46 47 47 46 43 40 36 31 27 23 19 15 13 10 9 8 7 6 6 6 6 6 6 6 7 7 7 8 8 9 9 9 10 10 10 11 11 11 11 11 11 11 11 11 11 11 11 11 10 10
7 7 8 8 9 10 11 11 12 13 15 16 17 18 19 20 21 21 22 23 23 23 23 23 23 23 23 22 21 21 20 19 18 17 16 15 14 14 13 12 11 11 10 10 9 9 9 8 8 8 8 8 8 9 9 9 10 10 11 13 15 17 20 23 27 31 35 39 42 45 46 47 46 45 42 38 34 29 25 21 17 14 11 9 8 7 6 6 6 5 6 6 6 6 7 7 7 8 8 8 9 9 10 10 10 11 11 11 11 11 11 11 11 11 11 11 11 10 10 10
6 7 7 8 8 9 10 11 12 13 14 14 15 16 17 18 19 20 20 21 21 21 21 21 21 21 21 20 20 19 18 18 17 16 15 14 14 13 12 12 11 10 10 10 9 9 9 9 9 9 9 9 9 9 9 10 10 11 12 14 16 18 21 24 28 32 36 39 43 45 46 46 45 43 40 36 32 27 23 19 16 13 10 9 7 6 6 5 5 5 5 6 6 6 6 7 7 8 8 8 9 9 9 10 10 10 11 11 11 11 11 11 11 11 11 11 10 10 10 10
6 6 7 7 8 9 9 10 11 12 13 14 14 15 16 17 18 18 19 19 19 20 20 20 20 19 19 19 18 18 17 16 16 15 14 14 13 12 12 11 11 10 10 10 9 9 9 9 9 9 9 9 9 10 10 10 11 12 13 15 17 19 22 25 29 33 37 40 43 45 46 45 44 41 38 34 30 25 21 18 14 12 10 8 7 6 5 5 5 5 5 5 6 6 6 7 7 7 8 8 9 9 9 10 10 10 10 11 11 11 11 11 11 11 10 10 10 10 10 9
6 6 7 7 8 8 9 10 10 11 12 13 13 14 15 16 16 17 17 18 18 18 18 18 18 18 18 17 17 16 16 15 15 14 14 13 12 12 11 11 11 10 10 10 10 9 9 9 9 9 10 10 10 10 11 11 12 13 14 16 18 20 23 27 30 34 38 41 43 45 45 44 42 40 36 32 28 24 20 16 13 11 9 7 6 6 5 5 5 5 5 5 6 6 6 7 7 7 8 8 8 9 9 9 10 10 10 10 10 10 10 10 10 10 10 10 10 10 9 9
6 6 7 7 7 8 9 9 10 11 11 12 13 13 14 15 15 16 16 16 17 17 17 17 17 17 16 16 16 15 15 14 14 13 13 13 12 12 11 11 11 10 10 10 10 10 10 10 10 10 10 10 10 11 11 12 12 13 15 16 19 21 24 28 31 35 38 41 43 44 44 43 41 38 34 30 26 22 18 15 12 10 8 7 6 5 5 5 5 5 5 5 6 6 6 7 7 7 8 8 8 9 9 9 9 10 10 10 10 10 10 10 10 10 10 10 9 9 9 9
6 6 7 7 7 8 8 9 10 10 11 11 12 13 13 14 14 15 15 15 15 16 16 16 16 15 15 15 15 14 14 14 13 13 13 12 12 12 11 11 11 11 11 10 10 10 10 10 10 10 11 11 11 11 12 12 13 14 16 17 20 22 25 29 32 35 38 41 42 43 43 41 39 36 32 28 24 20 17 14 11 9 8 7 6 5 5 5 5 5 5 5 6 6 6 7 7 7 8 8 8 9 9 9 9 9 10 10 10 10 10 10 10 9 9 9 9 9 9 8
6 6 7 7 7 8 8 9 9 10 10 11 12 12 12 13 13 14 14 14 14 15 15 15 15 15 14 14 14 14 14 13 13 13 13 12 12 12 12 12 11 11 11 11 11 11 11 11 11 11 11 11 12 12 12 13 14 15 16 18 20 23 26 29 33 36 38 40 42 42 41 39 37 33 30 26 22 19 15 13 10 9 7 6 6 5 5 5 5 5 5 6 6 6 6 7 7 7 8 8 8 8 9 9 9 9 9 9 9 9 9 9 9 9 9 9 9 8 8 8
6 7 7 7 8 8 8 9 9 10 10 11 11 12 12 12 13 13 13 13 14 14 14 14 14 14 14 14 14 14 13 13 13 13 13 13 13 13 12 12 12 12 12 12 12 12 12 12 12 12 12 12 12 13 13 14 14 15 17 19 21 24 27 30 33 36 38 40 41 41 39 37 35 31 28 24 20 17 14 12 10 8 7 6 6 6 5 5 5 5 6 6 6 6 7 7 7 7 8 8 8 8 9 9 9 9 9 9 9 9 9 9 9 9 8 8 8 8 8 8
7 7 7 7 8 8 9 9 9 10 10 10 11 11 12 12 12 12 13 13 13 13 13 13 13 13 14 14 14 14 14 14 14 14 14 14 14 14 13 13 13 13 13 13 13 13 13 13 13 13 13 13 13 13 14 14 15 16 18 20 22 24 27 30 33 36 38 39 39 39 38 35 32 29 26 22 19 16 13 11 9 8 7 6 6 6 6 6 6 6 6 6 6 7 7 7 7 8 8 8 8 8 9 9 9 9 9 9 9 9 8 8 8 8 8 8 8 7 7 7
7 7 7 8 8 8 9 9 9 10 10 10 11 11 11 12 12 12 12 12 13 13 13 13 13 13 13 14 14 14 14 14 14 14 15 15 15 15 15 15 15 15 14 14 14 14 14 14 14 14 14 14 14 14 14 15 16 17 18 20 22 25 28 30 33 35 37 38 38 37 35 33 30 27 24 20 17 15 12 10 9 8 7 6 6 6 6 6 6 6 6 6 7 7 7 7 8 8 8 8 8 8 8 9 9 9 9 8 8 8 8 8 8 8 7 7 7 7 7 7
7 8 8 8 8 9 9 9 10 10 10 10 11 11 11 11 12 12 12 12 12 13 13 13 13 13 14 14 14 14 15 15 15 15 16 16 16 16 16 16 16 16 16 16 16 15 15 15 15 15 14 14 14 15 15 15 16 17 19 21 23 25 28 30 32 34 36 36 36 35 33 31 28 25 22 19 16 14 12 10 9 8 7 7 6 6 6 6 6 6 7 7 7 7 7 8 8 8 8 8 8 8 8 9 8 8 8 8 8 8 8 8 7 7 7 7 7 6 6 6
8 8 8 8 9 9 9 10 10 10 10 11 11 11 11 11 11 12 12 12 12 12 13 13 13 13 14 14 15 15 15 16 16 17 17 17 17 18 18 18 18 18 18 17 17 17 16 16 16 16 15 15 15 15 15 16 17 18 19 21 23 25 27 30 32 33 34 35 34 33 31 29 26 23 20 17 15 13 11 10 9 8 7 7 7 7 7 7 7 7 7 7 7 8 8 8 8 8 8 8 9 9 9 9 8 8 8 8 8 8 7 7 7 7 7 6 6 6 6 6
8 8 9 9 9 9 10 10 10 10 10 11 11 11 11 11 11 12 12 12 12 12 13 13 13 14 14 15 15 16 16 17 17 18 18 18 19 19 19 19 19 19 19 19 18 18 18 17 17 16 16 16 16 16 16 16 17 18 19 21 23 25 27 29 31 32 33 33 32 31 29 27 24 21 19 16 14 12 10 9 8 8 7 7 7 7 7 7 7 7 8 8 8 8 8 8 8 9 9 9 9 9 9 9 8 8 8 8 8 7 7 7 7 6 6 6 6 6 6 5
9 9 9 9 9 10 10 10 10 11 11 11 11 11 11 11 11 12 12 12 12 12 13 13 13 14 14 15 16 16 17 17 18 19 19 19 20 20 20 20 20 20 20 20 19 19 18 18 17 17 17 16 16 16 16 17 17 18 19 21 23 25 27 28 30 31 31 31 30 29 27 24 22 19 17 15 13 11 10 9 8 8 8 7 7 7 7 8 8 8 8 8 8 8 9 9 9 9 9 9 9 9 9 9 8 8 8 8 8 7 7 7 6 6 6 6 6 5 5 5
9 9 9 10 10 10 10 10 11 11 11 11 11 11 11 11 11 12 12 12 12 12 13 13 13 14 14 15 16 16 17 18 18 19 20 20 21 21 21 21 21 21 21 20 20 20 19 18 18 17 17 17 16 16 16 17 17 18 19 21 22 24 26 27 29 29 29 29 28 26 24 22 20 18 16 14 12 11 10 9 8 8 8 8 8 8 8 8 8 8 8 9 9 9 9 9 9 9 9 9 9 9 9 9 9 8 8 8 8 7 7 7 6 6 6 6 5 5 5 5
9 9 10 10 10 10 11 11 11 11 11 11 11 11 11 11 12 12 12 12 12 12 13 13 13 14 14 15 16 16 17 18 19 19 20 20 21 21 21 21 21 21 21 21 20 20 19 19 18 17 17 17 16 16 16 16 17 18 19 20 22 23 25 26 27 28 27 27 26 24 22 20 18 16 14 13 11 10 9 9 8 8 8 8 8 8 8 8 9 9 9 9 9 9 10 10 10 10 10 10 9 9 9 9 9 8 8 8 7 7 7 6 6 6 6 5 5 5 5 5
10 10 10 10 11 11 11 11 11 11 11 11 11 11 11 12 12 12 12 12 12 12 12 13 13 14 14 15 15 16 17 17 18 19 19 20 20 21 21 21 21 21 21 20 20 19 19 18 18 17 17 16 16 16 16 16 17 18 19 20 21 22 24 25 25 26 25 25 24 22 20 18 16 15 13 12 11 10 9 9 8 8 8 8 8 8 9 9 9 9 9 10 10 10 10 10 10 10 10 10 10 10 9 9 9 9 8 8 8 7 7 6 6 6 6 5 5 5 5 5
10 10 10 11 11 11 11 11 11 11 12 12 12 12 12 12 11 11 12 12 12 12 12 12 13 13 14 14 15 15 16 17 17 18 19 19 20 20 20 20 20 20 20 20 19 19 18 18 17 17 16 16 15 15 15 16 16 17 18 19 20 21 22 23 24 24 23 23 21 20 18 17 15 13 12 11 10 9 9 8 8 8 8 8 9 9 9 9 9 10 10 10 10 10 10 10 10 10 10 10 10 10 10 9 9 9 8 8 8 7 7 6 6 6 5 5 5 5 5 5
10 10 10 11 11 11 11 11 12 12 12 12 12 12 12 11 11 11 11 11 11 12 12 12 12 13 13 13 14 15 15 16 16 17 17 18 18 19 19 19 19 19 19 18 18 18 17 17 16 16 15 15 15 15 15 15 16 16 17 18 19 20 21 22 22 22 21 21 19 18 16 15 13 12 11 10 9 9 8 8 8 8 8 9 9 9 9 9 10 10 10 10 10 11 11 11 11 11 11 10 10 10 10 9 9 9 8 8 8 7 7 6 6 6 6 5 5 5 5 5
10 10 11 11 11 11 11 12 12 12 12 12 12 12 11 11 11 11 11 11 11 11 11 11 12 12 12 13 13 13 14 14 15 16 16 16 17 17 17 17 17 17 17 17 17 16 16 16 15 15 14 14 14 14 14 14 15 16 16 17 18 19 20 20 20 20 19 18 17 16 15 13 12 11 10 9 9 8 8 8 8 8 8 9 9 9 9 10 10 10 10 11 11 11 11 11 11 11 11 11 10 10 10 10 9 9 9 8 8 7 7 7 6 6 6 5 5 5 5 5
10 10 11 11 11 11 12 12 12 12 12 12 12 12 11 11 11 11 11 11 11 11 11 11 11 11 11 12 12 12 13 13 14 14 14 15 15 15 16 16 16 16 16 16 15 15 15 14 14 14 13 13 13 13 13 14 14 15 16 16 17 18 18 18 18 18 17 17 15 14 13 12 11 10 9 9 8 8 8 8 8 8 8 9 9 9 10 10 10 10 11 11 11 11 11 11 11 11 11 11 11 10 10 10 9 9 9 8 8 7 7 7 6 6 6 5 5 5 5 5
10 10 11 11 11 11 12 12 12 12 12 12 12 11 11 11 11 11 11 10 10 10 10 10 10 10 11 11 11 11 12 12 12 13 13 13 14 14 14 14 14 14 14 14 14 14 14 13 13 13 13 12 12 12 13 13 13 14 15 15 16 16 17 17 17 16 16 15 14 13 12 11 10 9 8 8 8 8 8 8 8 8 8 9 9 9 10 10 10 11 11 11 11 11 11 11 11 11 11 11 11 11 10 10 10 9 9 8 8 8 7 7 7 6 6 6 5 5 5 5
10 10 11 11 11 11 11 12 12 12 12 11 11 11 11 11 11 11 10 10 10 10 10 10 10 10 10 10 10 10 11 11 11 11 12 12 12 12 13 13 13 13 13 13 13 13 12 12 12 12 12 12 12 12 12 12 13 13 14 14 15 15 15 15 15 15 14 13 12 11 10 9 9 8 8 7 7 7 7 8 8 8 8 9 9 9 10 10 10 11 11 11 11 11 11 11 11 11 11 11 11 11 10 10 10 9 9 8 8 8 7 7 7 6 6 6 6 6 5 5
10 10 11 11 11 11 11 11 11 11 11 11 11 11 11 11 10 10 10 10 10 9 9 9 9 9 9 9 9 10 10 10 10 10 11 11 11 11 12 12 12 12 12 12 12 12 12 11 11 11 11 11 11 11 11 12 12 13 13 13 14 14 14 14 14 13 12 12 11 10 9 8 8 7 7 7 7 7 7 7 8 8 8 9 9 9 10 10 10 11 11 11 11 11 11 11 11 11 11 11 11 11 10 10 10 9 9 9 8 8 7 7 7 7 6 6 6 6 6 6
10 10 10 11 11 11 11 11 11 11 11 11 11 11 11 10 10 10 10 9 9 9 9 9 9 9 9 9 9 9 9 9 9 10 10 10 10 11 11 11 11 11 11 11 11 11 11 11 11 11 11 11 11 11 11 11 12 12 12 13 13 13 13 13 12 12 11 10 10 9 8 8 7 7 7 7 7 7 7 7 8 8 8 9 9 9 10 10 10 11 11 11 11 11 11 11 11 11 11 11 11 11 10 10 10 9 9 9 8 8 8 7 7 7 7 6 6 6 6 6
10 10 10 10 11 11 11 11 11 11 11 11 11 10 10 10 10 10 9 9 9 9 9 9 8 8 8 8 8 9 9 9 9 9 9 10 10 10 10 10 10 11 11 11 11 11 11 11 11 10 10 10 10 10 11 11 11 11 12 12 12 12 12 11 11 11 10 9 9 8 7 7 6 6 6 6 6 6 7 7 7 8 8 9 9 9 10 10 10 11 11 11 11 11 11 11 11 11 11 11 11 10 10 10 10 9 9 9 8 8 8 7 7 7 7 7 7 7 7 7
9 10 10 10 10 10 11 11 11 11 10 10 10 10 10 10 9 9 9 9 9 9 8 8 8 8 8 8 8 8 8 9 9 9 9 9 10 10 10 10 10 10 10 10 11 11 10 10 10 10 10 10 10 10 10 11 11 11 11 11 11 11 11 10 10 9 9 8 8 7 7 6 6 6 6 6 6 6 7 7 7 8 8 8 9 9 10 10 10 10 11 11 11 11 11 11 11 11 11 11 10 10 10 10 9 9 9 9 8 8 8 8 7 7 7 7 7 7 7 7
