A +1.23 +1.23
B -1.23 -1.23
C +1.23 +1.23
D -1.23 -1.23
E +1.23 +1.23
F +1.23 +1.23
