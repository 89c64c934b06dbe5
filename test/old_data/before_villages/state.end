
3313951746 3512 12 2 3027
