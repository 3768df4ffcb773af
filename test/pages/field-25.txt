001 onepage format 1 recorded 2027-01-07                               980889b1
002 files 15000 names 76784a0ed27d5251                                 0cfc4bb4
003 tolerance 10 field 25 degree 2 groups 524                          9359cb23
004 d07c394a1e 74bd59705a 4bc3cf4e30 3edbebf363 3cbe07fa03 dfa2c92c74  f5ada10f
005 701912e21c 7696ac547e 98c91fb1f5 f9c9f7d80f 1dfc572836 e8ed5208f6  f78cb583
006 039f189cde 1d483479f4 0dbd8ddb95 9763868362 1fa325ded2 15836750ab  9cf429ab
007 0ea9f2ee05 7e677f439f b6dcde4918 b9a12acd3b ee51dc68a7 3f3c5b787b  edbf23b5
008 af42285c1f 27bb4f60b4 e7bef69ad4 2151dfff11 6148ca5d73 ae580c2160  e3fda6f9
009 53241aebf7 05e9afddf2 a922e55aa4 af7f8b8ef1 bffdb21216 808c559451  e081126d
010 0ef099afb8 7f8a62d63c 1dd4db9b74 3cffa6109b a63eef1b05 27480bf0f9  8e295041
011 c15653cd15 da7d47f0c0 638262ebbb 4ad39e826b 1e8760b6d2 c36ab42325  dddbe6fc
012 ac1be78aed 8040169c99 58c33e5551 de121ef817 b8b787c0fb 42ef90e2f0  31aeb5f7
013 25334fc8a7 3127d76247 db66cd5d82 597f789104 84dee569f9 dad65def06  83484d62
014 496bfeb417 d5e40896df ac60b6c1bc 829a709bc7 688ce8a3e7 99252f97e8  5f92aa9f
015 5bd6145455 1ba1a8f095 a79cfab92c 7e510c174d 99b87d1419 e650fa3e56  05758265
016 da58469ba0 0d91504ab8 cf2c29a892 a759c14a0f d2c5b3eae9 e179fe0cf3  fa827dd2
017 15a68333e5 42cb75af20 a10fbbc594 82c5feef3f 90460f0a0d f123a36de1  871c92f3
018 76ca7226dc b7e2fe4317 6e7dec7f40 339689cfd4 cefb667f8d ad479c9c35  87b911af
019 b5502fdac5 8ac3d542eb 729bc5e31b 970d94b32c 9878acc973 b961dc61e8  d8a97ab5
020 5f9c70c05b c6c165eb8d 22eb6166eb b6c485262b 479f4995a0 38143522a9  e755e785
021 60b309d2ac 976beb99bf 8a8fd024a1 057035a220 5dd68f93be 831aeaf16f  e0f6c143
022 cfe4005e4c 7607a70529 349e461055 c33c93d273 d17d1b4cb1 680c9bd1bf  302082e5
023 a49c13675e c9d5c18836 a12df7f407 2a007036a3 847077baac 9ee1cf5142  016566eb
024 cf7c10de85 987cb76c97 0855aea2da bc1a4b1dbd 5885f6379c da51aa103f  ae36d0f7
025 be8309a9b0 edc8642f38 cfd7aab73d c5b489ccad 54b5df881e 8ec6acf6a6  512d226f
026 014d8183b6 b66ac06dc1 63d704b270 f9f8da51a1 44d35e8c0d 7b5eaf9365  0ba85397
027 7a1a7c695a 53c875c429 a9e23a30c3 69c5b0bef0 2ea5591a70 1db85469db  d72bae60
028 43ba5c09e9 26c6637beb d9a98fe4f0 b1d4d1f630 953ddbb24b b36fd9893b  5c4db1b0
029 6008667478 c73f0b29d0 51e7aa751d 9b52004d1f 8a37a19fec cc083faf58  52b97e2b
030 f1cb22e690 fdf27af34c b5dc1e453a 102577ddea 6aa6fe1b10 4ef21bd711  ae849e86
031 bbd1e825a5 87ab73a518 3db7b99d2f 4a5dc3bc1a 80df90a608 10be0a3d4c  9a5e69f5
032 5eb6ebb4ea 5989e8a389 fbc10da212 de19dec709 ddec4f9285 fd25a7a3a2  45e1c0de
033 9d7df1a0d2 d0792e781b db30fb6183 6926b0bd90 b35f88a91f 7635c0014e  7959b300
034 cd571aa5da b7b3f34805 89d7d4f532 75f34aeb6a d74292adb9 deafb66878  53848ae5
035 6774a47fef 3a3717303f 0d560939ad 1e15b12716 614a18d9f7 e0ffa5a126  0698fbc2
036 8e5d6b00b3 f3a7d842ab 0d79923df3 79c8bc43a8 1e79a8e13f ec5738209f  3d53c041
037 3c6ad9bacb 68e24e0ad3 7035796078 e53e104156 9e7d07c6de 70c89ce541  ed1f328b
038 b1877fa206 02724fb749 cbac49e146 230869c3ee 82d8567e04 939805dbb0  1029c226
039 a1232873df 6a6604390e fbe0b9f818 e2ee6aceb7 53b5996920 ecd1554eb8  661a431b
040 4faec25bae 4646d2cbfa 1e05ca72f0 83cddb21da 04eb25acf5 7e5696c2e5  127885ee
041 a5979624a9 413b37b638 57605665e5 cf1bf45528 6881b9b29b 3a049f3957  30766194
042 e58e8b23d6 90a9780cff a01412575d d4b2dd35b0 2147da6ea9 526a9dc5fd  fa0494dc
043 c3ce3a2510 91ee83db2e a6c2d66a52 03c73d1f56 f47b5cb16d 889905f399  19bc4735
044 7a432801d3 4361121304 dd31daca10 be21a15bad de87fdefff 4ee16b7798  88de5ebc
045 5a7bf35b47 12a2cf2eb0 db5de1e649 2568b8c9d1 0f2d639836 f56a87b86c  871d9761
046 37a0ece899 0a0eace2ac 2ad414bc94 e9752deded 8c7a028914 9e7e7136f1  28df5b97
047 cad27367ad 76010bc60e bea229e1d2 d19d097786 44ad9d501c 4fadeeeef9  5da93781
048 862402709d 61494bb67f 29d33fd866 7b3f2584dd 6c603e8acc 869e662a58  5534dcf0
049 b933155764 487e3f183e 0cb9bf25d6 82baf2f032 4659903308 aaabbdc4ab  ad3fb63d
050 417b91c667 5f0d9fe87d 59c272efc2 5762cdd64e b12e17055a ffc90e140f  04d613ed
051 4026036210 43df73af99 30b4116431 fe85dfd6dc 410fe4ce9a 18f9b77e7d  42208edc
052 7f5e312b85 8a4aba8a89 84098e609b a820c30e93 0b703cea2f a28be50fbe  38cbe0a2
053 2805f4ce38 8816809c41 87a91fa02c 8dd2b670a3 c7e54a1572 160e1aa212  e1d48c02
054 a39fac32b1 192e01c426 a0e2909322 3cc2ead143 1ac1e7712c a738b39bac  fa2fb493
055 32de00953e 8d040324c5 6d83c064bd bfa3871feb caf89ef298 9516a55a7d  cd36b728
056 4dcc364091 f7e2d1d5c6 ad562db675 5d810becf8 bb54eb9501 290e1030aa  a02e79d5
057 37412c1627 bbc2b79b58 7a7d99bbb7 e949775fee e15b6467e9 e8c3c86ca1  22ac97d5
058 429bb629d9 f2be4f2a4a 6c457635b7 81e8c3ccdb a10b0baf8b a9fa9ed771  7bad3504
059 9e87f74ffd 8df23e4d2d ef7df1929f ee0c4eceb0 39c03b5126 ad128ff66a  badc6979
060 3916d56527 f5302c1d17 23bcf335e8 eb48230a1b fe4c330af8 e8f1acfde1  849e9037
061 0f56665f43 fb541a0256 97d7dcc3ed bc6c5f18c9 e2bb32bf7e 53dbf39555  252c663d
062 b3af77aa89 b76ca23c24 a0232e7c6c 47a4bad339 d09cce45af 202082a465  eb1445d1
063 618294f14c 7b355bf1cd deeb72ed79 28ae257758 658b24ad1e 214d3a3c0a  57841efb
064 572b825ce9 b0ac297d80 cf23ed1b26 d6ccaa0422 79e8360c82 a768919e7a  ecece08b
065 939a7cb00f f5e9dfeaa8 322bc373da 7582484c82 3bcdfd1a47 4714e2c40d  612464d7
066 2efd9de605 97e4a00e7a b435b6016c 9c70e50490 2107e4365f ae2de95966  241cbc73
067 71a75376ea 6a666066b8 259e95b5c3 f3ca468097 e896dfd629 f9edc73c3d  c79bbd0b
068 0afb659f78 3daa275569 536408041f 871986c172 853c02807f 3cbc5b9872  55582072
069 82ee54cab7 22b84185f2 fa1520f2d1 f299a26682 81e06d1f4b 4e61a490b0  58cecf09
070 574e9a35b5 e8b17bb430 ce48a4b64c a857dfb688 7511c84142 b634040e8c  5eb3931c
071 80872ca85e 53f47b98d3 a3a76c8e00 d5534812c2 a5fbc9febf a3743ea109  5d6f27f9
072 cc9b1c0e7e 400ceab110 bd0a3bb016 35f6bee93c fa53902a83 219a173e5a  f96ed709
073 7b7d24ade8 2fd9d1d8a7 e3cde41114 57aaee9438 933dcb7df4 ea10963640  4bbca4d0
074 3ca43b41af 69f8344fec 63b2c2de11 f3663888aa 025ef8d31f 4640d39b40  c88b4caa
075 e0e2bac7d2 9becb1dd82 405bea72d3 2267ed896a ff0641887a 6c7660704c  fc90a2ca
076 adac6087d8 a191f67d04 ab95bfb5cb 5f2b02414c 72e0175b37 5943c2dad4  84b433bf
077 44ed5532b7 4807808ae4 6a9a87ff85 6daf6de231 5faac2a078 eda15647d3  529005c5
078 4e49b3206c 8528108471 e847cca0d3 ea88ce4df0 87f7ea78c3 a9bc8e4336  d5ceb856
079 1983ee412a 1f9f473bc5 d2f9ba72e8 9120ee0cb7 882cd25acf bc167c3a88  95bd7cae
080 dbc09b0cac 2dce61d92c ce8e291d00 d944ad502f 3364c1f854 38f8c87b75  ded5ef8a
081 6727b92559 d5cf120f94 640e749489 9fa2366a2d 197777159a 6431d29ee8  3c6ed975
082 1ebeccc212 70d7275d25 909db3684c 290240990d 5cb234758a 7ded30d17d  5b192ee5
083 608ed19659 eb64580eed 70d5e56d5b df2046baec e044393666 739b90c0fd  432804a4
084 20eb1c95eb f968b601c4 ce0c1aef23 24f6754eee 0e8403ab81 db8879be9a  00ebf221
085 88f8a6f236 cbab5c9b49 8b8d24936b 47fdc26ff0 8554f8ec29 c4f8fc8ef6  b48e13f2
086 800fa7e514 9da3cc5d34 2754ea0988 436e285d97 3a123ce521 de620c467a  a0b61426
087 96113e4232 11df4cad2b 476df9c9bd e0cb0a5749 aff8ea2f12 c7f11495e1  15e84a6e
088 89c17c5a65 aabaf91c47 fb437bb473 221e9e9311 caa5a066e1 3347020c1e  cb7df0cb
089 3d7d3caf07 f936e91a64 cd93b1fb20 42f12ad909 847536e5c5 edf28c4d82  5ea44451
090 4a95e07094 0cbf95cb82 33ae5b15fe 305c72508f 59ca47c034 29aff33825  ac7943c0
091 9c47199e64 bd44d61d67                                              7fbd3fcd
092 end seal 13c0f3080bd6b268                                          593b3f8e
