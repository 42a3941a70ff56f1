Mr. = mister
goodnight = good night
