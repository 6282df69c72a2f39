
61530943 215 5 1 15
5
