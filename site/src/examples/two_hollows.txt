 0.50  0.50  0.50  0.50  0.50  0.50  0.50  0.50
 0.50 -1.20 -0.40 -1.30 -1.10 -0.50 -1.00  0.50
-2.00 -1.60 -0.30 -1.50 -1.20  0.10 -1.40  0.50
 0.50 -1.40 -0.80 -1.10 -0.70  0.20 -0.60  0.50
 0.50  0.50  0.50  0.50  0.50  0.50  0.50  0.50
