001 onepage format 1 recorded 2027-01-07                               980889b1
002 files 64 names 8d548600354ad8e8                                    7440813c
003 tolerance 2 field 4 degree 2 groups 20                             a596dea8
004 291cc4bde8 a1d81d97d6 9da9c38a85 f691d4bdd2 43bc4e215a 156914cef6  110f7897
005 d9ce19815c 2c3cfe2c69 df68729d81 e49368dc33 f5986392a9 a59c3b91b8  e14ca786
006 74cbec1676 e820d5643a 88dada97ff 7968de8b66 295d1d3d22 a850a73a70  516711fa
007 962a2cfbda f758892aa9                                              93d93c86
008 end seal 971165f2900be260                                          3f487ae0
