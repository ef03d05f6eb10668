bond MONTHLY --rate 12.37 --pays monthly --matures 2030-01-30
bond QUARTERLY --rate 3.141593 --pays quarterly --matures 2024-04-30
bond SEMIANNUAL --rate 4.25 --pays semiannual --matures 2030-02-28
bond ANNUAL --rate 100 --pays annual --matures 2028-02-29
bond HALF-CENT --rate 1 --pays semiannual --matures 2024-03-15
bond UNHELD --rate 0 --pays annual --matures 2030-05-15
buy MONTHLY 1000 --settles 2023-12-30 --ref t1
buy SEMIANNUAL 1000000 --settles 2023-08-31 --ref t2
buy ANNUAL 1000000000000 --settles 2023-02-26 --ref t3
sell ANNUAL 1000000000000 --settles 2024-03-02 --ref t4
buy HALF-CENT 101 --settles 2023-09-15 --ref t5
buy QUARTERLY 7777.77 --settles 2023-10-20 --ref t6
accrue 2024-01-10
sell QUARTERLY 7777.77 --settles 2024-01-11 --ref t7
buy QUARTERLY 333.33 --settles 2024-01-31 --ref t8
sell SEMIANNUAL 250000 --settles 2024-03-10 --ref t9
buy MONTHLY 500 --settles 2024-05-07 --ref t10
accrue 2024-05-05
