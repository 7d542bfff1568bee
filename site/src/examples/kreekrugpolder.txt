 1.63  1.62  1.61  1.63  1.57  1.58  1.57  1.60  1.60  1.60  1.59  1.62  1.63  1.62  1.56  1.57  1.58  1.58  1.61  1.58  1.61  1.59  1.59  1.62  1.64  1.58  1.59  1.64  1.58  1.56  1.58  1.63  1.62  1.64  1.60  1.56  1.58  1.62  1.59  1.57  1.59  1.60  1.59  1.60  1.57  1.56  1.62  1.62  1.59  1.57
 1.58 -0.39 -0.35 -0.31 -0.21 -0.11 -0.02  0.02 -0.02 -0.07 -0.09 -0.10 -0.06 -0.02  0.00  0.00 -0.01 -0.03 -0.04 -0.03  0.03  0.09  0.13  0.16  0.15  0.15  0.12  0.08  0.07  0.06  0.03 -0.02 -0.05 -0.10 -0.11 -0.09 -0.02  0.05  0.13  0.16  0.15  0.03 -0.14 -0.28 -0.42 -0.55 -0.64 -0.72 -0.77  1.60
 1.58 -0.53 -0.56 -0.50 -0.44 -0.33 -0.24 -0.16 -0.12 -0.12 -0.14 -0.16 -0.18 -0.15 -0.13 -0.13 -0.14 -0.14 -0.14 -0.10 -0.04  0.00  0.05  0.06  0.05 -0.01 -0.05 -0.09 -0.10 -0.13 -0.15 -0.17 -0.19 -0.20 -0.20 -0.15 -0.09  0.00  0.08  0.09  0.01 -0.15 -0.30 -0.44 -0.55 -0.64 -0.74 -0.82 -0.83  1.61
 1.57 -0.67 -0.71 -0.67 -0.61 -0.49 -0.37 -0.25 -0.15 -0.09 -0.11 -0.18 -0.23 -0.26 -0.26 -0.26 -0.24 -0.22 -0.18 -0.13 -0.06  0.00  0.06  0.05 -0.01 -0.10 -0.20 -0.25 -0.27 -0.27 -0.27 -0.27 -0.27 -0.25 -0.22 -0.17 -0.07  0.02  0.08  0.02 -0.14 -0.30 -0.45 -0.55 -0.61 -0.71 -0.78 -0.82 -0.86  1.61
 1.60 -0.84 -0.84 -0.79 -0.73 -0.61 -0.45 -0.27 -0.10 -0.01 -0.03 -0.17 -0.28 -0.35 -0.34 -0.35 -0.31 -0.27 -0.20 -0.12 -0.02  0.08  0.12  0.08 -0.04 -0.19 -0.30 -0.34 -0.38 -0.37 -0.37 -0.35 -0.31 -0.27 -0.22 -0.12  0.00  0.09  0.07 -0.08 -0.28 -0.46 -0.56 -0.62 -0.67 -0.71 -0.77 -0.81 -0.88  1.64
 1.63 -0.97 -0.95 -0.88 -0.79 -0.67 -0.49 -0.27 -0.05  0.08  0.03 -0.12 -0.29 -0.39 -0.43 -0.42 -0.37 -0.30 -0.21 -0.09  0.06  0.20  0.21  0.11 -0.08 -0.24 -0.35 -0.42 -0.44 -0.45 -0.43 -0.39 -0.34 -0.26 -0.16 -0.02  0.12  0.14  0.01 -0.21 -0.42 -0.56 -0.65 -0.68 -0.70 -0.71 -0.73 -0.78 -0.88 -1.30
 1.58 -1.09 -1.03 -0.93 -0.84 -0.71 -0.52 -0.28 -0.03  0.12  0.09 -0.11 -0.32 -0.43 -0.46 -0.46 -0.41 -0.33 -0.20 -0.02  0.18  0.29  0.25  0.10 -0.13 -0.28 -0.39 -0.45 -0.48 -0.47 -0.46 -0.42 -0.35 -0.26 -0.11  0.08  0.19  0.12 -0.10 -0.34 -0.54 -0.64 -0.69 -0.70 -0.70 -0.69 -0.69 -0.73 -0.80  1.58
-1.30 -1.12 -1.02 -0.94 -0.83 -0.72 -0.55 -0.32 -0.06  0.11  0.07 -0.12 -0.32 -0.44 -0.49 -0.48 -0.42 -0.31 -0.14  0.07  0.27  0.33  0.23  0.02 -0.17 -0.31 -0.39 -0.43 -0.45 -0.45 -0.45 -0.41 -0.36 -0.28 -0.12  0.08  0.20  0.13 -0.10 -0.36 -0.55 -0.64 -0.69 -0.68 -0.68 -0.68 -0.67 -0.68 -0.69  1.57
 1.60 -1.01 -0.94 -0.87 -0.81 -0.71 -0.59 -0.40 -0.16 -0.01 -0.02 -0.16 -0.34 -0.44 -0.46 -0.46 -0.39 -0.29 -0.09  0.16  0.31  0.30  0.12 -0.09 -0.23 -0.30 -0.36 -0.39 -0.41 -0.42 -0.42 -0.41 -0.38 -0.32 -0.19  0.01  0.14  0.10 -0.11 -0.35 -0.53 -0.62 -0.63 -0.64 -0.64 -0.63 -0.63 -0.62 -0.59  1.57
 1.59 -0.82 -0.81 -0.78 -0.76 -0.71 -0.63 -0.48 -0.30 -0.16 -0.13 -0.23 -0.36 -0.42 -0.43 -0.43 -0.38 -0.28 -0.10  0.12  0.30  0.26  0.09 -0.13 -0.24 -0.31 -0.32 -0.34 -0.34 -0.35 -0.38 -0.40 -0.39 -0.36 -0.27 -0.12  0.01  0.00 -0.16 -0.35 -0.47 -0.50 -0.53 -0.54 -0.54 -0.55 -0.54 -0.52 -0.49  1.62
 1.57 -0.64 -0.67 -0.67 -0.69 -0.66 -0.60 -0.50 -0.34 -0.25 -0.25 -0.31 -0.38 -0.40 -0.40 -0.38 -0.35 -0.30 -0.15  0.06  0.20  0.17  0.00 -0.16 -0.26 -0.29 -0.29 -0.28 -0.27 -0.29 -0.30 -0.35 -0.37 -0.37 -0.35 -0.24 -0.15 -0.12 -0.21 -0.30 -0.33 -0.33 -0.34 -0.32 -0.33 -0.32 -0.34 -0.33 -0.30  1.60
 1.60 -0.49 -0.55 -0.57 -0.61 -0.62 -0.58 -0.49 -0.38 -0.33 -0.33 -0.35 -0.36 -0.37 -0.37 -0.36 -0.34 -0.29 -0.20 -0.05  0.05  0.02 -0.11 -0.23 -0.30 -0.29 -0.26 -0.23 -0.22 -0.23 -0.24 -0.24 -0.26 -0.25 -0.21 -0.18 -0.16 -0.15 -0.13 -0.14 -0.11 -0.07 -0.02  0.01  0.03  0.00 -0.03 -0.06 -0.07  1.58
 1.61 -0.40 -0.45 -0.50 -0.54 -0.57 -0.54 -0.47 -0.41 -0.36 -0.34 -0.34 -0.34 -0.35 -0.35 -0.35 -0.34 -0.33 -0.28 -0.18 -0.11 -0.11 -0.21 -0.28 -0.32 -0.25 -0.19 -0.15 -0.13 -0.14 -0.15 -0.10 -0.08 -0.06 -0.06 -0.08 -0.10 -0.10 -0.08  0.00  0.09  0.20  0.30  0.34  0.35  0.30  0.22  0.13  0.10  1.58
 1.60 -0.32 -0.38 -0.44 -0.49 -0.52 -0.48 -0.43 -0.38 -0.32 -0.29 -0.28 -0.33 -0.35 -0.35 -0.34 -0.32 -0.32 -0.32 -0.29 -0.24 -0.22 -0.25 -0.25 -0.20 -0.12 -0.05  0.00  0.02  0.02  0.03  0.09  0.12  0.10  0.04 -0.02 -0.08 -0.07 -0.03  0.06  0.20  0.30  0.38  0.41  0.38  0.31  0.20  0.11  0.08  1.61
 1.61 -0.28 -0.34 -0.37 -0.41 -0.43 -0.43 -0.35 -0.28 -0.21 -0.19 -0.23 -0.31 -0.36 -0.35 -0.30 -0.26 -0.25 -0.24 -0.22 -0.22 -0.19 -0.15 -0.08  0.01  0.12  0.21  0.26  0.28  0.23  0.21  0.23  0.20  0.14  0.05 -0.02 -0.05 -0.05 -0.05  0.00  0.09  0.14  0.17  0.17  0.12  0.06 -0.02 -0.05 -0.03  1.60
 1.61 -0.20 -0.27 -0.29 -0.32 -0.32 -0.30 -0.25 -0.13 -0.05 -0.09 -0.18 -0.22 -0.25 -0.28 -0.21 -0.18 -0.14 -0.15 -0.14 -0.11 -0.06  0.02  0.13  0.25  0.37  0.44  0.46  0.44  0.35  0.28  0.23  0.16  0.06  0.01 -0.02 -0.06 -0.09 -0.14 -0.18 -0.15 -0.13 -0.13 -0.16 -0.20 -0.21 -0.22 -0.20 -0.09  1.59
 1.63 -0.09 -0.18 -0.22 -0.20 -0.17 -0.09  0.04  0.17  0.22  0.21  0.15  0.04 -0.08 -0.16 -0.12 -0.08 -0.08 -0.07 -0.04 -0.01  0.06  0.11  0.20  0.31  0.36  0.40  0.38  0.31  0.24  0.14  0.06  0.00 -0.02 -0.03 -0.05 -0.08 -0.16 -0.24 -0.32 -0.33 -0.36 -0.38 -0.38 -0.37 -0.35 -0.31 -0.23 -0.11  1.58
 1.57  0.01 -0.09 -0.14 -0.10  0.00  0.16  0.32  0.46  0.55  0.54  0.45  0.30  0.13 -0.04 -0.04 -0.07 -0.07 -0.05  0.02  0.07  0.10  0.05  0.06  0.09  0.09  0.07  0.02 -0.05 -0.09 -0.09 -0.13 -0.13 -0.12 -0.12 -0.13 -0.16 -0.23 -0.31 -0.37 -0.42 -0.45 -0.46 -0.45 -0.42 -0.37 -0.30 -0.20 -0.09  1.59
 1.62  0.07 -0.05 -0.05  0.03  0.17  0.31  0.42  0.48  0.60  0.61  0.53  0.39  0.19  0.01 -0.05 -0.07 -0.06 -0.03  0.01  0.02 -0.02 -0.11 -0.20 -0.22 -0.26 -0.30 -0.36 -0.39 -0.37 -0.33 -0.22 -0.12 -0.07 -0.09 -0.15 -0.21 -0.22 -0.24 -0.29 -0.33 -0.37 -0.38 -0.39 -0.37 -0.31 -0.25 -0.16 -0.05  1.57
 1.60  0.08  0.00  0.00  0.07  0.16  0.24  0.26  0.25  0.33  0.36  0.32  0.21  0.09 -0.01 -0.07 -0.10 -0.09 -0.06 -0.08 -0.13 -0.21 -0.32 -0.38 -0.44 -0.49 -0.54 -0.56 -0.57 -0.54 -0.41 -0.24 -0.06  0.02  0.02 -0.10 -0.13 -0.12 -0.14 -0.17 -0.24 -0.27 -0.28 -0.29 -0.28 -0.23 -0.18 -0.09  0.00  1.58
 1.60  0.09  0.01 -0.02 -0.01  0.01  0.00 -0.04 -0.08 -0.02  0.01  0.01 -0.03 -0.07 -0.09 -0.11 -0.14 -0.16 -0.21 -0.24 -0.31 -0.37 -0.45 -0.50 -0.54 -0.59 -0.61 -0.64 -0.63 -0.57 -0.44 -0.26 -0.05  0.08  0.09 -0.02  0.01 -0.01 -0.04 -0.08 -0.12 -0.16 -0.16 -0.14 -0.12 -0.07 -0.02  0.02  0.10  1.62
 1.59  0.08 -0.02 -0.09 -0.16 -0.21 -0.25 -0.30 -0.32 -0.28 -0.25 -0.23 -0.24 -0.19 -0.16 -0.07 -0.04 -0.09 -0.22 -0.35 -0.46 -0.51 -0.53 -0.56 -0.60 -0.61 -0.62 -0.63 -0.62 -0.57 -0.47 -0.30 -0.08  0.07  0.09  0.06  0.05  0.00 -0.04 -0.07 -0.08 -0.08 -0.04  0.03  0.09  0.15  0.18  0.18  0.22  1.61
 1.57  0.06 -0.07 -0.18 -0.27 -0.35 -0.40 -0.43 -0.45 -0.42 -0.40 -0.37 -0.32 -0.24 -0.11  0.03  0.12  0.07 -0.11 -0.31 -0.47 -0.58 -0.62 -0.63 -0.63 -0.62 -0.60 -0.60 -0.57 -0.56 -0.48 -0.36 -0.18 -0.03 -0.01 -0.03 -0.08 -0.12 -0.14 -0.12 -0.09 -0.03  0.04  0.15  0.25  0.31  0.33  0.33  0.35  1.59
 1.57  0.06 -0.09 -0.21 -0.30 -0.40 -0.47 -0.49 -0.50 -0.48 -0.45 -0.43 -0.36 -0.25 -0.11  0.07  0.19  0.15 -0.04 -0.29 -0.50 -0.62 -0.67 -0.69 -0.66 -0.64 -0.60 -0.58 -0.55 -0.53 -0.50 -0.39 -0.23 -0.12 -0.12 -0.25 -0.28 -0.29 -0.25 -0.17 -0.11 -0.03  0.04  0.14  0.24  0.31  0.34  0.36  0.39  1.59
 1.59  0.06 -0.09 -0.20 -0.31 -0.39 -0.45 -0.47 -0.49 -0.50 -0.46 -0.43 -0.37 -0.29 -0.15  0.03  0.17  0.15 -0.05 -0.33 -0.56 -0.68 -0.72 -0.73 -0.71 -0.66 -0.62 -0.59 -0.54 -0.53 -0.47 -0.39 -0.24 -0.18 -0.24 -0.36 -0.43 -0.40 -0.32 -0.25 -0.18 -0.12 -0.07  0.02  0.08  0.14  0.17  0.21  0.30  1.60
 1.61  0.06 -0.06 -0.18 -0.28 -0.33 -0.39 -0.43 -0.46 -0.46 -0.45 -0.42 -0.35 -0.26 -0.10  0.08  0.15  0.06 -0.18 -0.42 -0.59 -0.70 -0.75 -0.76 -0.74 -0.71 -0.65 -0.61 -0.58 -0.53 -0.47 -0.36 -0.27 -0.23 -0.28 -0.38 -0.43 -0.44 -0.37 -0.29 -0.24 -0.20 -0.16 -0.11 -0.10 -0.07 -0.04  0.04  0.15  1.57
 1.58  0.06 -0.07 -0.17 -0.20 -0.25 -0.29 -0.32 -0.36 -0.37 -0.38 -0.35 -0.30 -0.19 -0.03  0.09  0.09 -0.05 -0.29 -0.48 -0.63 -0.71 -0.75 -0.78 -0.79 -0.78 -0.73 -0.67 -0.60 -0.56 -0.46 -0.35 -0.26 -0.23 -0.27 -0.31 -0.35 -0.37 -0.36 -0.32 -0.27 -0.25 -0.23 -0.20 -0.19 -0.18 -0.17 -0.09  0.07  1.61
 1.58  0.04 -0.10 -0.12 -0.11 -0.14 -0.16 -0.18 -0.21 -0.23 -0.25 -0.26 -0.21 -0.12  0.02  0.08  0.01 -0.18 -0.35 -0.49 -0.60 -0.66 -0.73 -0.79 -0.83 -0.86 -0.82 -0.75 -0.67 -0.57 -0.46 -0.34 -0.22 -0.15 -0.14 -0.16 -0.22 -0.25 -0.27 -0.29 -0.26 -0.23 -0.22 -0.21 -0.18 -0.17 -0.15 -0.13  0.03  1.63
 1.60 -0.02 -0.01  0.00  0.02  0.02  0.01  0.01 -0.03 -0.05 -0.08 -0.09 -0.07  0.02  0.07  0.06 -0.05 -0.22 -0.34 -0.43 -0.51 -0.61 -0.69 -0.79 -0.92 -0.97 -0.93 -0.82 -0.72 -0.59 -0.45 -0.29 -0.12 -0.01  0.07  0.04 -0.03 -0.11 -0.17 -0.17 -0.18 -0.18 -0.17 -0.13 -0.10 -0.07 -0.04  0.02  0.04  1.62
 1.61  1.59  1.60  1.58  1.60  1.63  1.61  1.59  1.62  1.64  1.57  1.60  1.63  1.60  1.58  1.57  1.62  1.61  1.57  1.57  1.58  1.60  1.60  1.58  1.58 -1.30  1.61  1.62  1.59  1.60  1.62  1.59  1.62  1.56  1.58  1.61  1.57  1.56  1.61  1.60  1.61  1.63  1.59  1.63  1.63  1.64  1.58  1.57  1.62  1.58
