ncols 40
nrows 30
xllcorner 120.4
yllcorner 14.3
cellsize 0.01
NODATA_value -9999
34 44 20 53 59 38 45 26 40 49 50 43 54 38 48 56 37 57 25 28 45 32 34 43 47 57 46 26 56 42 53 42 54 59 36 26 54 21 48 33
40 59 43 21 44 26 32 58 38 40 42 44 37 48 59 40 36 43 45 22 47 34 20 22 30 38 34 32 32 35 42 49 52 29 47 24 53 37 33 46
29 24 52 53 52 45 25 31 33 36 56 26 55 59 57 28 46 40 29 22 52 21 57 56 20 49 46 41 44 33 39 51 41 52 56 52 45 54 30 41
51 20 24 22 23 40 34 45 27 33 48 35 34 44 52 44 40 48 39 30 23 38 59 36 31 39 46 55 49 42 20 25 23 23 20 53 46 53 51 21
48 24 22 32 29 27 50 35 34 36 58 36 47 50 39 46 24 51 39 52 31 48 53 64 39 57 29 21 27 34 25 59 38 53 39 48 49 58 29 48
54 29 27 48 30 54 49 23 31 34 20 33 28 43 42 25 25 60 67 44 42 65 42 67 52 28 53 49 46 45 46 24 33 48 45 38 22 48 49 34
54 21 50 34 41 50 24 30 51 49 36 49 43 26 41 45 57 26 84 60 87 122 113 76 34 74 51 43 22 40 42 58 51 44 29 23 32 54 54 44
49 33 54 37 24 21 26 39 36 45 50 36 48 35 45 32 66 41 59 71 67 86 79 67 128 45 33 76 43 27 25 22 51 38 30 30 33 23 43 20
26 21 56 28 52 56 32 44 31 54 33 47 50 50 62 43 82 88 156 194 217 162 239 277 129 172 123 61 41 38 59 24 23 45 26 45 29 58 36 51
41 27 53 24 27 55 28 53 50 54 37 24 53 29 57 33 47 135 225 309 537 341 293 239 385 291 132 76 84 46 63 57 27 23 40 45 31 37 49 31
36 23 48 59 34 26 41 41 31 38 31 29 25 44 27 47 157 225 191 209 292 633 452 690 222 260 248 139 85 64 45 31 45 55 46 57 36 40 47 59
34 38 58 26 36 54 44 21 39 31 24 47 57 64 76 52 104 169 293 473 519 1173 554 401 709 406 172 187 76 41 32 60 27 59 25 22 27 52 58 41
35 59 25 25 23 27 59 29 39 48 33 50 39 46 74 58 191 168 272 463 1172 826 466 1085 718 418 258 133 68 56 38 45 54 53 30 24 33 45 38 39
59 41 22 37 22 54 34 28 37 54 32 40 47 61 40 72 82 203 424 860 1053 1215 1074 492 590 567 328 155 70 28 34 36 45 46 59 47 50 59 39 36
33 36 28 35 21 57 23 29 41 31 41 28 26 45 68 109 90 123 249 727 995 491 564 475 469 485 198 114 59 64 31 38 48 28 27 50 43 45 51 54
30 55 52 59 39 27 49 43 54 39 37 39 28 25 40 94 158 234 143 481 519 646 643 469 334 343 122 96 37 49 28 24 55 40 31 32 57 39 58 27
27 28 49 56 50 29 33 50 30 40 49 40 52 31 41 31 59 161 264 343 379 508 269 532 346 127 141 55 80 29 54 36 44 30 31 47 40 33 52 35
46 33 52 33 23 32 43 31 33 27 50 44 41 38 -9999 -9999 -9999 -9999 -9999 -9999 -9999 -9999 -9999 -9999 -9999 -9999 55 64 71 40 20 48 21 47 32 32 23 58 27 23
50 40 46 40 22 47 48 42 44 21 30 38 46 50 -9999 -9999 -9999 -9999 -9999 -9999 -9999 -9999 -9999 -9999 -9999 -9999 89 55 24 51 49 31 27 44 24 50 40 37 45 48
55 52 25 51 43 57 56 37 53 36 57 30 32 35 -9999 -9999 -9999 -9999 -9999 -9999 -9999 -9999 -9999 -9999 -9999 -9999 45 45 60 51 30 28 56 56 37 22 31 57 32 46
35 33 30 24 54 33 24 32 33 31 37 50 26 54 40 -9999 -9999 -9999 -9999 -9999 -9999 -9999 -9999 -9999 -9999 56 26 57 31 23 53 55 35 24 49 51 55 41 23 23
46 21 21 40 48 49 47 20 58 28 53 37 25 -9999 -9999 -9999 -9999 -9999 -9999 -9999 -9999 -9999 -9999 -9999 -9999 35 32 23 44 36 28 24 34 57 46 44 40 39 51 31
39 37 30 25 20 27 38 42 52 46 39 21 -9999 -9999 -9999 -9999 -9999 -9999 -9999 -9999 -9999 43 35 20 24 54 48 45 29 59 29 54 25 37 56 53 44 59 24 27
49 35 47 53 34 37 49 57 40 49 34 -9999 -9999 -9999 -9999 -9999 -9999 -9999 -9999 -9999 -9999 -9999 55 55 53 59 28 46 42 53 56 46 37 45 59 55 27 49 28 48
43 37 59 24 46 43 51 44 44 25 -9999 -9999 -9999 -9999 -9999 -9999 -9999 -9999 -9999 -9999 -9999 -9999 20 42 36 55 52 34 23 58 50 24 43 33 43 45 59 58 29 51
50 26 55 52 36 28 42 32 37 -9999 -9999 -9999 -9999 -9999 -9999 -9999 -9999 -9999 -9999 -9999 -9999 -9999 22 26 24 51 53 42 42 37 29 38 43 49 55 58 52 55 44 24
49 23 58 29 58 38 53 -9999 -9999 -9999 -9999 -9999 -9999 -9999 -9999 -9999 -9999 -9999 -9999 -9999 -9999 -9999 35 30 28 49 41 45 47 28 35 58 41 50 40 43 56 51 48 45
26 59 43 35 59 41 -9999 -9999 -9999 -9999 -9999 -9999 -9999 -9999 -9999 -9999 -9999 -9999 -9999 -9999 -9999 -9999 -9999 35 31 49 51 22 21 39 35 57 20 58 27 48 47 34 51 45
45 45 50 28 21 -9999 -9999 -9999 -9999 -9999 -9999 -9999 -9999 -9999 -9999 -9999 -9999 -9999 -9999 -9999 -9999 -9999 -9999 24 32 37 57 33 29 26 55 52 24 54 27 29 42 44 35 27
42 30 26 45 -9999 -9999 -9999 -9999 -9999 -9999 -9999 -9999 -9999 -9999 -9999 -9999 -9999 -9999 -9999 -9999 -9999 -9999 -9999 51 54 54 47 43 32 27 24 59 33 25 30 56 27 37 40 34
