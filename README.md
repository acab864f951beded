# walkforward

Cuts timestamped items into rolling or expanding pairs of training and test sets, without leaks.
