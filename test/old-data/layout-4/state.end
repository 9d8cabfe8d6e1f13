
2247173968 13383 11 2 3816
