
3615598216 4762 13 2 1907
