
1779772510 3432 12 2 2953
