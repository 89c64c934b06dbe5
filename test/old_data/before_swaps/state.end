
3033165880 3764 14 2 3095
