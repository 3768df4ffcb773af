001 onepage format 1 recorded 2027-01-07                               980889b1
002 files 100 names 1459885df325478f                                   c65a9593
003 tolerance 2 field 5 degree 2 groups 24                             c79c21f7
004 e2c3efb4a8 38fbfa5e43 8f0c40cbc7 c2f524df5b 395e6176d7 98d956f94b  b35c2011
005 cc8433088d 16e882ec60 02554b8ffb 288458b6b1 2c7398c6a4 7e0a5e9b8b  6d5f4484
006 cf87fff51d 4684e191fc e694d84b9c 6eb537dcd9 c7b725f4d3 5948d6c5a4  6024b323
007 7fbf390c5e 97ab439136 33ebb778c2 fe63e63f76 39069f8572 3bc973f73a  5f42e0e7
008 end seal 9b5f376498bf7b4c                                          af076576
