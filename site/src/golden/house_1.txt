hallway: pipe 2 50,-6 50,33 40,33 40,66 0
hallway: hollow 1 79.42978,28.366802 75.5795,30.044704 76.4205,33.955296 72.703514,35.910797 0
hallway: phone 2 56,46 56,46 56,46 56,46 -1.3180366
kitchen: pipe 1 72,-6 72,46 50,46 50,66 0
kitchen: pipe 1 41,-6 41,40 29,40 29,66 0
kitchen: hollow 2 9.774552,15.24238 12.263911,11.859616 13.736089,8.140384 17.936087,8.135679 0
kitchen: phone 2 62,14 62,14 62,14 62,14 0.18422371
kitchen: cover 2 10,45 10,45 10,45 10,45 -0.006790866
nursery: pipe 2 -6,39 44,39 44,17 102,17 0
nursery: hollow 2 52.94505,46.46583 57.040142,47.39869 60.959858,46.60131 62.550198,42.714046 0
nursery: hollow 1 26.59062,22.996426 29.101748,19.62979 32.898254,18.37021 36.166065,21.00866 0
nursery: hollow 3 80.04323,25.83811 83.008835,28.812191 86.991165,29.187809 91.19104,29.15568 0
nursery: phone 3 60,30 60,30 60,30 60,30 -1.1242496
nursery: cover 1 38,50 38,50 38,50 38,50 0.539729
bathroom: pipe 1 36,-6 36,39 58,39 58,66 0
bathroom: pipe 3 -6,24 38,24 38,24 102,24 0
bathroom: pipe 1 102,41 68,41 68,41 68,-6 0
bathroom: hollow 3 15.794636,34.213215 19.90057,33.329296 22.09943,36.670704 25.97137,35.043415 0
bathroom: phone 3 54,10 54,10 54,10 54,10 -0.74934685
bathroom: cover 3 84,14 84,14 84,14 84,14 -1.0142723
bathroom: cover 1 34,48 34,48 34,48 34,48 -1.3618822
study: pipe 3 -6,49 40,49 40,27 102,27 0
study: pipe 3 -6,20 80,20 80,20 102,20 0
study: hollow 2 62.65914,34.99386 63.914616,39.001823 64.08539,42.998177 67.71875,45.104992 0
study: hollow 4 48.43655,41.846344 51.724823,44.459248 54.275177,47.540752 55.72898,51.481113 0
study: phone 4 81,44 81,44 81,44 81,44 -0.8539026
study: cover 4 30,32 30,32 30,32 30,32 0.9518221
study: cover 4 18,34 18,34 18,34 18,34 1.1560162
attic: pipe 2 102,32 78,32 78,32 78,66 0
attic: pipe 2 39,-6 39,39 17,39 17,66 0
attic: pipe 4 57,-6 57,45 35,45 35,66 0
attic: hollow 1 77.17217,12.606306 80.05158,9.548691 83.94842,10.451309 83.37615,14.61214 0
attic: hollow 4 13.511316,21.798744 16.821016,24.384453 19.178984,27.615547 22.194252,30.539268 0
attic: phone 4 65,47 65,47 65,47 65,47 0.2290583
attic: cover 1 24,10 24,10 24,10 24,10 -0.40011394
attic: cover 3 11,11 11,11 11,11 11,11 0.95989805
attic: cover 1 69,20 69,20 69,20 69,20 -0.9861463
