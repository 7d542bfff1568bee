-0.63 -0.60 -0.57 -0.59 -0.62 -0.64 -0.65 -0.66 -0.64 -0.63 -0.59 -0.58 -0.59 -0.62 -0.65 -0.65 -0.66 -0.64 -0.61 -0.60 -0.58 -0.57 -0.60 -0.62 -0.65 -0.69 -0.65 -0.61 -0.59 -0.58
-0.58 -1.32 -1.43 -1.56 -1.64 -1.61 -1.49 -1.30 -0.92 -0.74 -1.02 -1.31 -1.45 -1.52 -1.52 -1.51 -1.39 -1.15 -0.83 -0.84 -1.15 -1.40 -1.63 -1.80 -1.76 -1.74 -1.75 -1.78 -1.78 -0.60
-0.58 -1.47 -1.73 -1.90 -1.98 -1.93 -1.76 -1.51 -1.15 -1.07 -1.39 -1.64 -1.80 -1.88 -1.88 -1.81 -1.69 -1.46 -1.14 -1.05 -1.34 -1.60 -1.85 -2.07 -1.98 -1.87 -1.89 -1.91 -1.82 -0.65
-0.62 -1.64 -1.88 -2.10 -2.22 -2.12 -1.90 -1.62 -1.29 -1.34 -1.66 -1.89 -2.05 -2.18 -2.17 -2.07 -1.92 -1.71 -1.40 -1.23 -1.42 -1.67 -1.83 -1.91 -1.93 -1.92 -1.94 -1.94 -1.82 -0.67
-0.67 -1.71 -1.91 -2.06 -2.13 -2.03 -1.88 -1.63 -1.38 -1.50 -1.79 -1.98 -2.14 -2.23 -2.24 -2.12 -1.95 -1.80 -1.56 -1.34 -1.40 -1.67 -1.81 -1.87 -1.90 -1.94 -2.25 -2.29 -2.35 -2.45
-0.65 -1.75 -1.87 -1.92 -2.09 -1.88 -1.82 -1.61 -1.40 -1.57 -1.78 -1.90 -2.00 -2.04 -2.02 -1.94 -1.87 -1.77 -1.65 -1.41 -1.38 -1.64 -1.82 -1.87 -1.90 -2.13 -2.16 -1.94 -1.85 -0.59
-0.65 -1.63 -1.74 -1.77 -1.81 -1.70 -1.61 -1.56 -1.46 -1.47 -1.69 -1.72 -1.77 -1.80 -1.88 -1.74 -1.70 -1.64 -1.61 -1.48 -1.36 -1.57 -1.79 -1.86 -1.90 -2.08 -1.92 -1.91 -1.82 -0.57
-0.59 -1.51 -1.65 -1.76 -1.98 -1.76 -1.74 -1.75 -1.55 -1.41 -1.47 -1.48 -1.49 -1.52 -1.83 -1.54 -1.47 -1.41 -1.38 -1.41 -1.36 -1.60 -1.78 -1.85 -1.88 -1.89 -1.96 -1.89 -1.77 -0.57
-0.59 -1.76 -1.89 -1.98 -1.93 -1.92 -1.91 -1.86 -1.65 -1.43 -1.50 -1.51 -1.46 -1.42 -1.47 -1.55 -1.44 -1.43 -1.48 -1.39 -1.37 -1.59 -1.62 -1.65 -1.71 -1.75 -1.94 -1.79 -1.72 -0.64
-0.61 -1.86 -1.98 -1.98 -1.98 -1.95 -1.93 -1.89 -1.77 -1.50 -1.43 -1.66 -1.70 -1.66 -1.64 -1.77 -1.64 -1.64 -1.55 -1.34 -1.30 -1.32 -1.36 -1.38 -1.51 -1.66 -1.53 -1.47 -1.43 -0.68
-0.64 -1.89 -1.99 -2.00 -1.98 -1.97 -1.93 -1.91 -1.83 -1.61 -1.45 -1.64 -1.85 -1.90 -1.88 -1.84 -1.78 -1.73 -1.54 -1.32 -1.44 -1.57 -1.60 -1.63 -1.68 -1.95 -1.61 -1.46 -1.26 -0.66
-2.60 -2.51 -2.47 -2.41 -2.36 -2.29 -1.94 -2.01 -1.99 -1.68 -1.64 -1.79 -1.99 -2.09 -2.13 -2.09 -1.97 -1.80 -1.54 -1.32 -1.47 -1.69 -1.76 -1.84 -1.89 -1.93 -1.89 -1.78 -1.56 -0.64
-0.66 -1.88 -1.99 -1.99 -1.98 -2.26 -2.20 -1.88 -1.78 -1.76 -2.05 -2.08 -2.14 -2.28 -2.34 -2.30 -2.12 -1.92 -1.65 -1.36 -1.37 -1.63 -1.80 -1.93 -2.06 -2.14 -2.08 -1.92 -1.70 -0.57
-0.62 -1.82 -1.96 -1.99 -1.97 -1.94 -1.92 -1.84 -1.68 -1.57 -1.72 -1.96 -2.16 -2.32 -2.39 -2.33 -2.18 -1.93 -1.68 -1.36 -1.28 -1.52 -1.77 -2.01 -2.23 -2.33 -2.23 -2.00 -1.69 -0.58
-0.56 -1.74 -1.89 -1.93 -1.93 -1.92 -1.86 -1.74 -1.47 -1.33 -1.59 -1.86 -2.05 -2.18 -2.22 -2.19 -2.05 -1.83 -1.62 -1.32 -1.13 -1.34 -1.67 -1.95 -2.17 -2.28 -2.18 -1.93 -1.59 -0.59
-0.59 -1.61 -1.78 -1.84 -1.86 -1.85 -1.76 -1.59 -1.24 -1.17 -1.45 -1.67 -1.81 -1.91 -1.95 -1.91 -1.79 -1.65 -1.46 -1.19 -0.94 -1.05 -1.43 -1.71 -1.90 -1.97 -1.89 -1.71 -1.42 -0.64
-0.62 -1.46 -1.56 -1.66 -1.70 -1.67 -1.58 -1.29 -0.93 -0.93 -1.22 -1.41 -1.54 -1.59 -1.63 -1.58 -1.52 -1.36 -1.21 -0.99 -0.71 -0.71 -1.09 -1.39 -1.55 -1.59 -1.52 -1.36 -1.20 -0.68
-0.68 -0.65 -0.66 -0.59 -0.59 -0.57 -0.58 -0.60 -0.67 -0.65 -0.68 -0.63 -0.63 -0.57 -0.58 -0.60 -0.63 -0.66 -0.68 -0.65 -0.64 -0.61 -0.56 -0.58 -0.60 -0.60 -0.63 -0.66 -0.65 -0.66
