
3052778849 7054 14 4 6002
