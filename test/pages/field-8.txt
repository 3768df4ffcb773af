001 onepage format 1 recorded 2027-01-07                               980889b1
002 files 500 names f2f01f638afa8707                                   5d07365d
003 tolerance 3 field 8 degree 2 groups 56                             d1372dac
004 58c00dd363 e0e6434cfa 88f510c2e3 1e13c106d6 af72493588 c2c6cbe04a  0ed241b0
005 f6bf4ccf55 825a0279e5 0ab16c8cad 80d63326e7 dacfc1acab 1dc7ad37d2  624d1f7f
006 343531c33f dd4b39ce27 474619201d ef1bf3ff8e ef1fd5f95b cec5299a8c  4e5bd907
007 70d407949f 4c6ca9ecce 11a57a6c16 bf9c75ffff bf147b03a8 c0856ac411  e6c36e5a
008 dd2aea5c32 4c641a8813 d81c67eebb c3611918b1 ed61d38a91 41f05bbc3d  9d27cf57
009 682f476d81 6f738aa922 971d569c0c d984a68feb f300005c5a 60b43cb2d9  0f948f4c
010 460e9f4489 c995b2ec74 1f90ee2429 d8760cb8d2 bea30bb8a9 7ebe306986  da2958e9
011 ab3451a3a8 ef8ce4e34c 17d65761a0 5a22919dcc cea652850a b33fd91b89  cd3be571
012 fa9e8ffb35 438b7d3ea2 704f2fe6f7 1710b99560 caa0a1cd9a 75bd684613  83653017
013 57e359f46d 6e362c8ada                                              20240aa0
014 end seal 75d09ba129dd24a3                                          7d4d4653
