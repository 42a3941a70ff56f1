Mr. Fox had 21 hens in 1984.
