
71503666 86326 92 2 3528
