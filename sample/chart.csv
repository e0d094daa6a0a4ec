fat/snf,8.0,8.3,8.5,8.7,9.0
3.0,,28.60,29.20,29.80,30.70
3.5,29.90,30.80,31.40,32.00,32.90
3.8,31.20,32.10,32.70,32.30,34.20
4.1,32.50,33.40,34.00,34.60,35.50
4.5,34.30,35.20,,36.40,37.30
5.0,36.50,37.40,38.00,38.60,35.90
6.0,40.90,41.80,42.40,43.00,43.90
