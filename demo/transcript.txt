0.50 0.82 read
0.86 1.13 for
1.17 1.44 you
1.48 1.70 by
1.74 2.01 sam
2.65 2.92 pip
2.96 3.23 the
3.27 3.64 mouse
3.68 4.05 lived
4.09 4.46 under
4.50 4.77 the
4.81 5.08 old
5.12 5.39 oak
5.43 5.75 tree
6.39 6.66 one
6.70 7.17 morning
7.21 7.48 she
7.52 7.89 found
7.93 8.10 a
8.14 8.56 bright
8.60 8.97 bread
9.61 9.98 found
10.02 10.19 a
10.23 10.65 bright
10.69 10.96 red
11.00 11.42 button
11.46 11.68 in
11.72 11.99 the
12.03 12.40 grass
13.04 13.36 what
13.40 13.57 a
13.61 13.93 fine
13.97 14.24 hat
14.28 14.55 she
14.59 14.91 said
14.95 15.22 and
15.26 15.53 she
15.57 15.84 put
15.88 16.10 it
16.14 16.36 on
17.00 17.32 then
17.36 17.63 pit
17.67 18.04 march
18.08 18.50 loudly
18.54 18.86 home
18.90 19.12 to
19.16 19.48 show
19.52 19.79 her
19.83 20.35 brothers
