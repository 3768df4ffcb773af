001 onepage format 1 recorded 2027-01-07                               980889b1
002 files 12 names a7115ac5874bc1fb                                    ec3675c0
003 tolerance 3 field 2 degree 0 groups 12                             bd4f354e
004 610c31ccbe 23a92ed9f8 0b0601081a 837dc95272 c7c3cb6876 cf90da2b70  276fb2d6
005 929a8dfb3b d3e4f8e53d e11300f58e 5aab3c7ba5 0e0b1a2095 6a26d87f24  0d712f57
006 end seal 5a280452847c3ab3                                          12744e05
