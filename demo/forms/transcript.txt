0.0 0.4 mister
0.5 0.9 fox
1.0 1.4 had
1.5 1.9 twenty
2.0 2.4 one
2.5 2.9 hens
3.0 3.4 in
3.5 3.9 nineteen
4.0 4.4 eighty
4.5 4.9 four
