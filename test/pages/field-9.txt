001 onepage format 1 recorded 2027-01-07                               980889b1
002 files 1400 names a7f13870864e97fb                                  3adbe654
003 tolerance 3 field 9 degree 3 groups 83                             b01a43e8
004 5ada177958 65f2079e67 681b84b309 d6b4dce2f6 bb745c6862 b693d1c81e  bd91b874
005 19014ea884 b75315e27b 0965cb6a00 9fa0f87199 3ca06fd51e 28414f56c2  6962c9ce
006 d36eb55c24 7253390870 e586329742 6078fc964d 8f13dfa580 2c0729fe21  b89bfbea
007 cd0a456a10 ac1d96078e 5aa6322fd5 80c732cdba c132685cd2 2e823bcd0d  8fe7a271
008 748e5ca6ec 99cd53e9f9 f8b949a94c 9b9ada3368 39111209ce 05054119dd  03838856
009 3ae274c752 498ee29220 40cc702f14 84b6a1cfa2 10ce9b5ea2 16eaacc560  d8837c35
010 691063767d 7398a88561 86efc1aada 5c0c3c02ee 5388a6e0d8 50afede5dc  f07c13e2
011 62c21cd871 1e27caa099 669758e9d9 60a80c1d2b 84fdf7de14 5c4e666c58  baf495a5
012 2439f273dd f1abee2e61 f5a58cbdbd 1a23de2ecb 4b4a6b15d0 9870bdc710  037d596f
013 9787f12896 fde85a3912 1599b1035f d34f2de435 f353138071 7cf4f77764  4299a8f0
014 6f39e2d137 8432ee0d26 6950d8b3cf c508847f0a f98d2d4d89 a259e64697  0a39782b
015 6ccfa0e2ec 5a1804d3c8 24d7ae10ad 927c5534b0 fde3b5a1b4 6e4fe8224e  a7403091
016 394d056849 6942fbffcc fb65ba7505 8c528326b0 c240719957 050cebdd78  fa850f07
017 f906126b36 0b3e0c48e4 558523a48a 9fe4314e7e ab7aad84bf             68f9e953
018 end seal ed35ca59c4806638                                          60483d31
