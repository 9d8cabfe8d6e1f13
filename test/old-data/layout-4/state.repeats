ë×£d:üBv¾ÎqZÉxÕ<(‚ÿQsdúg—æ÷w2