meter,start,minutes,import_kwh,export_kwh
elm-12,2026-07-14 00:00,60,0.594,0.000
elm-12,2026-07-14 01:00,60,0.541,0.000
elm-12,2026-07-14 02:00,60,0.658,0.000
elm-12,2026-07-14 03:00,60,0.562,0.000
elm-12,2026-07-14 04:00,60,0.527,0.000
elm-12,2026-07-14 05:00,60,0.661,0.000
elm-12,2026-07-14 06:00,60,0.867,0.000
elm-12,2026-07-14 07:00,60,0.820,0.000
elm-12,2026-07-14 08:00,60,0.806,0.000
elm-12,2026-07-14 09:00,60,0.589,0.000
elm-12,2026-07-14 10:00,60,0.715,0.000
elm-12,2026-07-14 11:00,60,0.614,0.000
elm-12,2026-07-14 12:00,60,0.584,0.000
elm-12,2026-07-14 13:00,60,0.598,0.000
elm-12,2026-07-14 14:00,60,0.754,0.000
elm-12,2026-07-14 15:00,60,1.281,0.000
elm-12,2026-07-14 16:00,60,1.631,0.000
elm-12,2026-07-14 17:00,60,2.069,0.000
elm-12,2026-07-14 18:00,60,9.576,0.000
elm-12,2026-07-14 19:00,60,9.334,0.000
elm-12,2026-07-14 20:00,60,9.070,0.000
elm-12,2026-07-14 21:00,60,8.750,0.000
elm-12,2026-07-14 22:00,60,8.403,0.000
elm-12,2026-07-14 23:00,60,1.010,0.000
elm-12,2026-07-15 00:00,60,0.852,0.000
elm-12,2026-07-15 01:00,60,0.535,0.000
elm-12,2026-07-15 02:00,60,0.742,0.000
elm-12,2026-07-15 03:00,60,0.769,0.000
elm-12,2026-07-15 04:00,60,0.702,0.000
elm-12,2026-07-15 05:00,60,0.571,0.000
elm-12,2026-07-15 06:00,60,0.689,0.000
elm-12,2026-07-15 07:00,60,0.536,0.000
elm-12,2026-07-15 08:00,60,0.874,0.000
elm-12,2026-07-15 09:00,60,0.846,0.000
elm-12,2026-07-15 10:00,60,0.720,0.000
elm-12,2026-07-15 11:00,60,0.623,0.000
elm-12,2026-07-15 12:00,60,0.878,0.000
elm-12,2026-07-15 13:00,60,0.784,0.000
elm-12,2026-07-15 14:00,60,1.022,0.000
elm-12,2026-07-15 15:00,60,1.249,0.000
elm-12,2026-07-15 16:00,60,1.502,0.000
elm-12,2026-07-15 17:00,60,1.912,0.000
elm-12,2026-07-15 18:00,60,9.496,0.000
elm-12,2026-07-15 19:00,60,9.429,0.000
elm-12,2026-07-15 20:00,60,9.011,0.000
elm-12,2026-07-15 21:00,60,8.621,0.000
elm-12,2026-07-15 22:00,60,1.235,0.000
elm-12,2026-07-15 23:00,60,0.686,0.000
elm-14,2026-07-14 00:00,30,0.259,0.000
elm-14,2026-07-14 00:30,30,0.375,0.000
elm-14,2026-07-14 01:00,30,0.306,0.000
elm-14,2026-07-14 01:30,30,0.357,0.000
elm-14,2026-07-14 02:00,30,0.344,0.000
elm-14,2026-07-14 02:30,30,0.319,0.000
elm-14,2026-07-14 03:00,30,0.449,0.000
elm-14,2026-07-14 03:30,30,0.289,0.000
elm-14,2026-07-14 04:00,30,0.333,0.000
elm-14,2026-07-14 04:30,30,0.291,0.000
elm-14,2026-07-14 05:00,30,0.377,0.000
elm-14,2026-07-14 05:30,30,0.305,0.000
elm-14,2026-07-14 06:00,30,0.321,0.000
elm-14,2026-07-14 06:30,30,0.399,0.000
elm-14,2026-07-14 07:00,30,0.314,0.000
elm-14,2026-07-14 07:30,30,0.362,0.000
elm-14,2026-07-14 08:00,30,0.431,0.000
elm-14,2026-07-14 08:30,30,0.270,0.000
elm-14,2026-07-14 09:00,30,0.262,0.000
elm-14,2026-07-14 09:30,30,0.296,0.000
elm-14,2026-07-14 10:00,30,0.403,0.000
elm-14,2026-07-14 10:30,30,0.374,0.000
elm-14,2026-07-14 11:00,30,0.299,0.000
elm-14,2026-07-14 11:30,30,0.320,0.000
elm-14,2026-07-14 12:00,30,0.293,0.000
elm-14,2026-07-14 12:30,30,0.356,0.000
elm-14,2026-07-14 13:00,30,0.286,0.000
elm-14,2026-07-14 13:30,30,0.439,0.000
elm-14,2026-07-14 14:00,30,0.514,0.000
elm-14,2026-07-14 14:30,30,0.576,0.000
elm-14,2026-07-14 15:00,30,0.602,0.000
elm-14,2026-07-14 15:30,30,0.736,0.000
elm-14,2026-07-14 16:00,30,0.653,0.000
elm-14,2026-07-14 16:30,30,0.821,0.000
elm-14,2026-07-14 17:00,30,1.066,0.000
elm-14,2026-07-14 17:30,30,1.121,0.000
elm-14,2026-07-14 18:00,30,1.110,0.000
elm-14,2026-07-14 18:30,30,6.039,0.000
elm-14,2026-07-14 19:00,30,5.952,0.000
elm-14,2026-07-14 19:30,30,5.929,0.000
elm-14,2026-07-14 20:00,30,5.732,0.000
elm-14,2026-07-14 20:30,30,5.601,0.000
elm-14,2026-07-14 21:00,30,5.538,0.000
elm-14,2026-07-14 21:30,30,0.572,0.000
elm-14,2026-07-14 22:00,30,0.531,0.000
elm-14,2026-07-14 22:30,30,0.578,0.000
elm-14,2026-07-14 23:00,30,0.401,0.000
elm-14,2026-07-14 23:30,30,0.302,0.000
elm-14,2026-07-15 00:00,30,0.259,0.000
elm-14,2026-07-15 00:30,30,0.284,0.000
elm-14,2026-07-15 01:00,30,0.407,0.000
elm-14,2026-07-15 01:30,30,0.323,0.000
elm-14,2026-07-15 02:00,30,0.308,0.000
elm-14,2026-07-15 02:30,30,0.269,0.000
elm-14,2026-07-15 03:00,30,0.446,0.000
elm-14,2026-07-15 03:30,30,0.335,0.000
elm-14,2026-07-15 04:00,30,0.292,0.000
elm-14,2026-07-15 04:30,30,0.262,0.000
elm-14,2026-07-15 05:00,30,0.261,0.000
elm-14,2026-07-15 05:30,30,0.284,0.000
elm-14,2026-07-15 06:00,30,0.385,0.000
elm-14,2026-07-15 06:30,30,0.280,0.000
elm-14,2026-07-15 07:00,30,0.258,0.000
elm-14,2026-07-15 07:30,30,0.348,0.000
elm-14,2026-07-15 08:00,30,0.300,0.000
elm-14,2026-07-15 08:30,30,0.450,0.000
elm-14,2026-07-15 09:00,30,0.274,0.000
elm-14,2026-07-15 09:30,30,0.356,0.000
elm-14,2026-07-15 10:00,30,0.405,0.000
elm-14,2026-07-15 10:30,30,0.333,0.000
elm-14,2026-07-15 11:00,30,0.449,0.000
elm-14,2026-07-15 11:30,30,0.349,0.000
elm-14,2026-07-15 12:00,30,0.306,0.000
elm-14,2026-07-15 12:30,30,0.347,0.000
elm-14,2026-07-15 13:00,30,0.285,0.000
elm-14,2026-07-15 13:30,30,0.384,0.000
elm-14,2026-07-15 14:00,30,0.384,0.000
elm-14,2026-07-15 14:30,30,0.563,0.000
elm-14,2026-07-15 15:00,30,0.621,0.000
elm-14,2026-07-15 15:30,30,0.644,0.000
elm-14,2026-07-15 16:00,30,0.656,0.000
elm-14,2026-07-15 16:30,30,0.814,0.000
elm-14,2026-07-15 17:00,30,0.922,0.000
elm-14,2026-07-15 17:30,30,1.007,0.000
elm-14,2026-07-15 18:00,30,1.074,0.000
elm-14,2026-07-15 18:30,30,1.224,0.000
elm-14,2026-07-15 19:00,30,1.056,0.000
elm-14,2026-07-15 19:30,30,0.976,0.000
elm-14,2026-07-15 20:00,30,1.059,0.000
elm-14,2026-07-15 20:30,30,0.876,0.000
elm-14,2026-07-15 21:00,30,0.848,0.000
elm-14,2026-07-15 21:30,30,0.625,0.000
elm-14,2026-07-15 22:00,30,5.435,0.000
elm-14,2026-07-15 22:30,30,5.316,0.000
elm-14,2026-07-15 23:00,30,5.292,0.000
elm-14,2026-07-15 23:30,30,5.249,0.000
elm-16,2026-07-14 00:00,60,0.698,0.000
elm-16,2026-07-14 01:00,60,0.537,0.000
elm-16,2026-07-14 02:00,60,0.584,0.000
elm-16,2026-07-14 03:00,60,0.850,0.000
elm-16,2026-07-14 04:00,60,0.860,0.000
elm-16,2026-07-14 05:00,60,0.870,0.000
elm-16,2026-07-14 06:00,60,0.635,0.000
elm-16,2026-07-14 07:00,60,0.000,0.194
elm-16,2026-07-14 08:00,60,0.000,1.039
elm-16,2026-07-14 09:00,60,0.000,1.895
elm-16,2026-07-14 10:00,60,0.000,2.465
elm-16,2026-07-14 11:00,60,0.000,3.026
elm-16,2026-07-14 12:00,60,0.000,3.194
elm-16,2026-07-14 13:00,60,0.000,3.141
elm-16,2026-07-14 14:00,60,0.000,2.964
elm-16,2026-07-14 15:00,60,0.000,2.013
elm-16,2026-07-14 16:00,60,0.000,0.971
elm-16,2026-07-14 17:00,60,0.000,0.083
elm-16,2026-07-14 18:00,60,1.487,0.000
elm-16,2026-07-14 19:00,60,2.441,0.000
elm-16,2026-07-14 20:00,60,2.013,0.000
elm-16,2026-07-14 21:00,60,1.317,0.000
elm-16,2026-07-14 22:00,60,1.270,0.000
elm-16,2026-07-14 23:00,60,0.720,0.000
elm-16,2026-07-15 00:00,60,0.887,0.000
elm-16,2026-07-15 01:00,60,0.767,0.000
elm-16,2026-07-15 02:00,60,0.524,0.000
elm-16,2026-07-15 03:00,60,0.567,0.000
elm-16,2026-07-15 04:00,60,0.754,0.000
elm-16,2026-07-15 05:00,60,0.728,0.000
elm-16,2026-07-15 06:00,60,0.799,0.000
elm-16,2026-07-15 07:00,60,0.000,0.086
elm-16,2026-07-15 08:00,60,0.000,1.271
elm-16,2026-07-15 09:00,60,0.000,2.151
elm-16,2026-07-15 10:00,60,0.000,2.422
elm-16,2026-07-15 11:00,60,0.000,3.232
elm-16,2026-07-15 12:00,60,0.000,3.106
elm-16,2026-07-15 13:00,60,0.000,3.369
elm-16,2026-07-15 14:00,60,0.000,2.747
elm-16,2026-07-15 15:00,60,0.000,2.069
elm-16,2026-07-15 16:00,60,0.000,1.002
elm-16,2026-07-15 17:00,60,0.107,0.000
elm-16,2026-07-15 18:00,60,1.450,0.000
elm-16,2026-07-15 19:00,60,2.137,0.000
elm-16,2026-07-15 20:00,60,2.015,0.000
elm-16,2026-07-15 21:00,60,1.431,0.000
elm-16,2026-07-15 22:00,60,1.267,0.000
elm-16,2026-07-15 23:00,60,0.978,0.000
oak-3,2026-07-14 00:00,60,0.689,0.000
oak-3,2026-07-14 01:00,60,0.711,0.000
oak-3,2026-07-14 02:00,60,0.511,0.000
oak-3,2026-07-14 03:00,60,0.514,0.000
oak-3,2026-07-14 04:00,60,0.738,0.000
oak-3,2026-07-14 05:00,60,0.696,0.000
oak-3,2026-07-14 06:00,60,0.846,0.000
oak-3,2026-07-14 07:00,60,0.743,0.000
oak-3,2026-07-14 08:00,60,0.556,0.000
oak-3,2026-07-14 09:00,60,0.645,0.000
oak-3,2026-07-14 10:00,60,0.808,0.000
oak-3,2026-07-14 11:00,60,0.712,0.000
oak-3,2026-07-14 12:00,60,0.519,0.000
oak-3,2026-07-14 13:00,60,0.891,0.000
oak-3,2026-07-14 14:00,60,1.000,0.000
oak-3,2026-07-14 15:00,60,0.944,0.000
oak-3,2026-07-14 16:00,60,1.516,0.000
oak-3,2026-07-14 17:00,60,1.899,0.000
oak-3,2026-07-14 18:00,60,2.371,0.000
oak-3,2026-07-14 19:00,60,9.381,0.000
oak-3,2026-07-14 20:00,60,9.040,0.000
oak-3,2026-07-14 21:00,60,8.694,0.000
oak-3,2026-07-14 22:00,60,1.297,0.000
oak-3,2026-07-14 23:00,60,0.707,0.000
oak-3,2026-07-15 00:00,60,0.546,0.000
oak-3,2026-07-15 01:00,60,0.748,0.000
oak-3,2026-07-15 02:00,60,0.854,0.000
oak-3,2026-07-15 03:00,60,0.705,0.000
oak-3,2026-07-15 04:00,60,0.674,0.000
oak-3,2026-07-15 05:00,60,0.843,0.000
oak-3,2026-07-15 06:00,60,0.811,0.000
oak-3,2026-07-15 07:00,60,0.527,0.000
oak-3,2026-07-15 08:00,60,0.853,0.000
oak-3,2026-07-15 09:00,60,0.578,0.000
oak-3,2026-07-15 10:00,60,0.621,0.000
oak-3,2026-07-15 11:00,60,0.838,0.000
oak-3,2026-07-15 12:00,60,0.684,0.000
oak-3,2026-07-15 13:00,60,0.875,0.000
oak-3,2026-07-15 14:00,60,0.736,0.000
oak-3,2026-07-15 15:00,60,1.260,0.000
oak-3,2026-07-15 16:00,60,1.370,0.000
oak-3,2026-07-15 17:00,60,1.806,0.000
oak-3,2026-07-15 18:00,60,2.254,0.000
oak-3,2026-07-15 22:00,60,1.046,0.000
oak-3,2026-07-15 23:00,60,0.885,0.000
oak-5,2026-07-14 00:00,60,0.862,0.000
oak-5,2026-07-14 01:00,60,0.784,0.000
oak-5,2026-07-14 02:00,60,0.502,0.000
oak-5,2026-07-14 03:00,60,0.625,0.000
oak-5,2026-07-14 04:00,60,0.718,0.000
oak-5,2026-07-14 05:00,60,0.695,0.000
oak-5,2026-07-14 06:00,60,0.786,0.000
oak-5,2026-07-14 07:00,60,0.694,0.000
oak-5,2026-07-14 08:00,60,0.530,0.000
oak-5,2026-07-14 09:00,60,0.598,0.000
oak-5,2026-07-14 10:00,60,0.840,0.000
oak-5,2026-07-14 11:00,60,0.646,0.000
oak-5,2026-07-14 12:00,60,0.821,0.000
oak-5,2026-07-14 13:00,60,0.950,0.000
oak-5,2026-07-14 14:00,60,0.919,0.000
oak-5,2026-07-14 15:00,60,1.181,0.000
oak-5,2026-07-14 16:00,60,1.543,0.000
oak-5,2026-07-14 17:00,60,1.871,0.000
oak-5,2026-07-14 18:00,60,2.421,0.000
oak-5,2026-07-14 19:00,60,2.243,0.000
oak-5,2026-07-14 20:00,60,2.111,0.000
oak-5,2026-07-14 21:00,60,1.421,0.000
oak-5,2026-07-14 22:00,60,1.257,0.000
oak-5,2026-07-14 23:00,60,0.983,0.000
oak-5,2026-07-15 00:00,60,0.745,0.000
oak-5,2026-07-15 01:00,60,0.677,0.000
oak-5,2026-07-15 02:00,60,0.556,0.000
oak-5,2026-07-15 03:00,60,0.808,0.000
oak-5,2026-07-15 04:00,60,0.645,0.000
oak-5,2026-07-15 05:00,60,0.765,0.000
oak-5,2026-07-15 06:00,60,0.553,0.000
oak-5,2026-07-15 07:00,60,0.533,0.000
oak-5,2026-07-15 08:00,60,0.558,0.000
oak-5,2026-07-15 09:00,60,0.824,0.000
oak-5,2026-07-15 10:00,60,0.572,0.000
oak-5,2026-07-15 11:00,60,0.864,0.000
oak-5,2026-07-15 12:00,60,0.663,0.000
oak-5,2026-07-15 13:00,60,0.786,0.000
oak-5,2026-07-15 14:00,60,0.809,0.000
oak-5,2026-07-15 15:00,60,1.159,0.000
oak-5,2026-07-15 16:00,60,1.336,0.000
oak-5,2026-07-15 17:00,60,1.907,0.000
oak-5,2026-07-15 18:00,60,9.631,0.000
oak-5,2026-07-15 19:00,60,9.328,0.000
oak-5,2026-07-15 20:00,60,9.208,0.000
oak-5,2026-07-15 21:00,60,8.630,0.000
oak-5,2026-07-15 22:00,60,1.030,0.000
oak-5,2026-07-15 23:00,60,0.678,0.000
oak-7,2026-07-14 00:00,60,0.508,0.000
oak-7,2026-07-14 01:00,60,0.880,0.000
oak-7,2026-07-14 02:00,60,0.832,0.000
oak-7,2026-07-14 03:00,60,0.820,0.000
oak-7,2026-07-14 04:00,60,0.823,0.000
oak-7,2026-07-14 05:00,60,0.881,0.000
oak-7,2026-07-14 06:00,60,0.563,0.000
oak-7,2026-07-14 07:00,60,0.734,0.000
oak-7,2026-07-14 08:00,60,0.698,0.000
oak-7,2026-07-14 09:00,60,0.730,0.000
oak-7,2026-07-14 10:00,60,0.876,0.000
oak-7,2026-07-14 11:00,60,0.807,0.000
oak-7,2026-07-14 12:00,60,0.902,0.000
oak-7,2026-07-14 13:00,60,0.602,0.000
oak-7,2026-07-14 14:00,60,0.929,0.000
oak-7,2026-07-14 15:00,60,1.180,0.000
oak-7,2026-07-14 16:00,60,1.597,0.000
oak-7,2026-07-14 17:00,60,1.993,0.000
oak-7,2026-07-14 18:00,60,2.389,0.000
oak-7,2026-07-14 19:00,60,2.177,0.000
oak-7,2026-07-14 20:00,60,2.117,0.000
oak-7,2026-07-14 21:00,60,1.461,0.000
oak-7,2026-07-14 22:00,60,1.150,0.000
oak-7,2026-07-14 23:00,60,1.027,0.000
oak-7,2026-07-15 00:00,60,0.781,0.000
oak-7,2026-07-15 01:00,60,0.624,0.000
oak-7,2026-07-15 02:00,60,0.592,0.000
oak-7,2026-07-15 03:00,60,0.631,0.000
oak-7,2026-07-15 04:00,60,0.751,0.000
oak-7,2026-07-15 05:00,60,0.899,0.000
oak-7,2026-07-15 06:00,60,0.860,0.000
oak-7,2026-07-15 07:00,60,0.660,0.000
oak-7,2026-07-15 08:00,60,0.660,0.000
oak-7,2026-07-15 09:00,60,0.827,0.000
oak-7,2026-07-15 10:00,60,0.614,0.000
oak-7,2026-07-15 11:00,60,0.668,0.000
oak-7,2026-07-15 12:00,60,0.520,0.000
oak-7,2026-07-15 13:00,60,0.629,0.000
oak-7,2026-07-15 14:00,60,0.885,0.000
oak-7,2026-07-15 15:00,60,1.188,0.000
oak-7,2026-07-15 16:00,60,1.545,0.000
oak-7,2026-07-15 17:00,60,1.892,0.000
oak-7,2026-07-15 18:00,60,2.437,0.000
oak-7,2026-07-15 19:00,60,2.305,0.000
oak-7,2026-07-15 20:00,60,1.809,0.000
oak-7,2026-07-15 21:00,60,1.326,0.000
oak-7,2026-07-15 22:00,60,1.300,0.000
oak-7,2026-07-15 23:00,60,1.064,0.000
ash-1,2026-07-14 00:00,60,0.868,0.000
ash-1,2026-07-14 01:00,60,0.742,0.000
ash-1,2026-07-14 02:00,60,0.625,0.000
ash-1,2026-07-14 03:00,60,0.537,0.000
ash-1,2026-07-14 04:00,60,0.603,0.000
ash-1,2026-07-14 05:00,60,0.589,0.000
ash-1,2026-07-14 06:00,60,0.871,0.000
ash-1,2026-07-14 07:00,60,0.000,0.818
ash-1,2026-07-14 08:00,60,0.000,2.442
ash-1,2026-07-14 09:00,60,0.000,4.082
ash-1,2026-07-14 10:00,60,0.000,5.165
ash-1,2026-07-14 11:00,60,0.000,5.922
ash-1,2026-07-14 12:00,60,0.000,6.055
ash-1,2026-07-14 13:00,60,0.000,6.328
ash-1,2026-07-14 14:00,60,0.000,5.560
ash-1,2026-07-14 15:00,60,0.000,4.578
ash-1,2026-07-14 16:00,60,0.000,3.124
ash-1,2026-07-14 17:00,60,0.000,1.123
ash-1,2026-07-14 18:00,60,0.486,0.000
ash-1,2026-07-14 19:00,60,2.266,0.000
ash-1,2026-07-14 20:00,60,1.809,0.000
ash-1,2026-07-14 21:00,60,1.338,0.000
ash-1,2026-07-14 22:00,60,0.923,0.000
ash-1,2026-07-14 23:00,60,0.795,0.000
ash-1,2026-07-15 00:00,60,0.549,0.000
ash-1,2026-07-15 01:00,60,0.525,0.000
ash-1,2026-07-15 02:00,60,0.897,0.000
ash-1,2026-07-15 03:00,60,0.616,0.000
ash-1,2026-07-15 04:00,60,0.856,0.000
ash-1,2026-07-15 05:00,60,0.781,0.000
ash-1,2026-07-15 06:00,60,0.793,0.000
ash-1,2026-07-15 07:00,60,0.000,0.913
ash-1,2026-07-15 08:00,60,0.000,2.372
ash-1,2026-07-15 09:00,60,0.000,3.790
ash-1,2026-07-15 10:00,60,0.000,4.973
ash-1,2026-07-15 11:00,60,0.000,5.818
ash-1,2026-07-15 12:00,60,0.000,6.157
ash-1,2026-07-15 13:00,60,0.000,6.104
ash-1,2026-07-15 14:00,60,0.000,5.656
ash-1,2026-07-15 15:00,60,0.000,4.650
ash-1,2026-07-15 16:00,60,0.000,3.281
ash-1,2026-07-15 17:00,60,0.000,1.169
ash-1,2026-07-15 18:00,60,0.575,0.000
ash-1,2026-07-15 19:00,60,2.083,0.000
ash-1,2026-07-15 20:00,60,1.813,0.000
ash-1,2026-07-15 21:00,60,1.649,0.000
ash-1,2026-07-15 22:00,60,1.013,0.000
ash-1,2026-07-15 23:00,60,0.825,0.000
ash-2,2026-07-14 00:00,60,0.773,0.000
ash-2,2026-07-14 01:00,60,8.045,0.000
ash-2,2026-07-14 02:00,60,7.831,0.000
ash-2,2026-07-14 03:00,60,7.855,0.000
ash-2,2026-07-14 04:00,60,0.669,0.000
ash-2,2026-07-14 05:00,60,0.511,0.000
ash-2,2026-07-14 06:00,60,0.851,0.000
ash-2,2026-07-14 07:00,60,0.000,0.928
ash-2,2026-07-14 08:00,60,0.000,1.904
ash-2,2026-07-14 09:00,60,0.000,3.418
ash-2,2026-07-14 10:00,60,0.000,4.375
ash-2,2026-07-14 11:00,60,0.000,4.768
ash-2,2026-07-14 12:00,60,0.000,5.112
ash-2,2026-07-14 13:00,60,0.000,5.308
ash-2,2026-07-14 14:00,60,0.000,4.720
ash-2,2026-07-14 15:00,60,0.000,3.837
ash-2,2026-07-14 16:00,60,0.000,2.392
ash-2,2026-07-14 17:00,60,0.000,0.968
ash-2,2026-07-14 18:00,60,0.950,0.000
ash-2,2026-07-14 19:00,60,2.455,0.000
ash-2,2026-07-14 20:00,60,2.029,0.000
ash-2,2026-07-14 21:00,60,1.667,0.000
ash-2,2026-07-14 22:00,60,1.285,0.000
ash-2,2026-07-14 23:00,60,0.820,0.000
ash-2,2026-07-15 06:00,60,0.839,0.000
ash-2,2026-07-15 07:00,60,0.000,0.602
ash-2,2026-07-15 08:00,60,0.000,2.053
ash-2,2026-07-15 09:00,60,0.000,3.436
ash-2,2026-07-15 10:00,60,0.000,4.190
ash-2,2026-07-15 11:00,60,0.000,4.742
ash-2,2026-07-15 12:00,60,0.000,5.320
ash-2,2026-07-15 13:00,60,0.000,5.142
ash-2,2026-07-15 14:00,60,0.000,4.583
ash-2,2026-07-15 15:00,60,0.000,3.788
ash-2,2026-07-15 16:00,60,0.000,2.665
ash-2,2026-07-15 17:00,60,0.000,0.789
ash-2,2026-07-15 18:00,60,0.723,0.000
ash-2,2026-07-15 19:00,60,2.399,0.000
ash-2,2026-07-15 20:00,60,2.011,0.000
ash-2,2026-07-15 21:00,60,1.422,0.000
ash-2,2026-07-15 22:00,60,1.268,0.000
ash-2,2026-07-15 23:00,60,0.919,0.000
