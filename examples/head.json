{
  "legs": [
    { "base": [1772.7, 312.6, -3200], "cabin": [861.9, 1103.2, -1200], "shortest": 1850, "longest": 2850 },
    { "base": [-615.6, 1691.4, -3200], "cabin": [524.4, 1298.1, -1200], "shortest": 1850, "longest": 2850 },
    { "base": [-1157.0, 1378.9, -3200], "cabin": [-1386.4, 194.8, -1200], "shortest": 1850, "longest": 2850 },
    { "base": [-1157.0, -1378.9, -3200], "cabin": [-1386.4, -194.8, -1200], "shortest": 1850, "longest": 2850 },
    { "base": [-615.6, -1691.4, -3200], "cabin": [524.4, -1298.1, -1200], "shortest": 1850, "longest": 2850 },
    { "base": [1772.7, -312.6, -3200], "cabin": [861.9, -1103.2, -1200], "shortest": 1850, "longest": 2850 }
  ]
}
