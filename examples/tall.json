{
  "legs": [
    { "base": [1249.7, -461.7, -2647.3], "cabin": [351.0, -355.8, -687.5], "shortest": 1805.2, "longest": 2512.1 },
    { "base": [1249.7, 461.7, -2647.3], "cabin": [351.0, 355.8, -687.5], "shortest": 1805.2, "longest": 2512.1 },
    { "base": [-225.0, 1313.1, -2647.3], "cabin": [132.6, 481.9, -687.5], "shortest": 1805.1, "longest": 2512.1 },
    { "base": [-1024.7, 851.5, -2647.3], "cabin": [-483.7, 126.1, -687.5], "shortest": 1805.2, "longest": 2512.1 },
    { "base": [-1024.7, -851.5, -2647.3], "cabin": [-483.7, -126.1, -687.5], "shortest": 1805.2, "longest": 2512.1 },
    { "base": [-225.0, -1313.1, -2647.3], "cabin": [132.6, -481.9, -687.5], "shortest": 1805.1, "longest": 2512.1 }
  ]
}
