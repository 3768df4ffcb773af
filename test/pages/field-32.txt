001 onepage format 1 recorded 2027-01-07                               980889b1
002 files 1000 names ec2ed213805e1760                                  fb36a044
003 tolerance 9 field 32 degree 1 groups 320                           315c3304
004 80757775ff c7dd58193d 2f754541c0 0e2d0d903f cdb09b871d 4c3b9204b3  de3f1831
005 0522b3cbfc 0e41bae34e e07bbd5ea1 708084c1d6 3a8b18f844 9d93c20dd7  7acf8fd9
006 678c709237 4177353683 bbbe66deca f359d6e102 600febc8d0 38aca24f7f  90451eb2
007 656ae627c2 0898f5e84e ea676febb6 4484c7b233 defbac6d51 fb910d961e  008090db
008 168c141782 c47d1c2693 67c150c1c3 2534098a5d b5f7053ab8 bb8bef99a6  da135023
009 944160f2a0 0c95e444b4 690f9c23a0 06e3276980 d059d7af8b e08262535c  65bfd929
010 d230e4fc5c d6a4974a75 b66134fdf1 d661bfc6fb a105f5c010 81daea49bb  cf6ba002
011 862cf1eb29 e5e67fbb8b 8ce0343db8 a5c976c043 dc9306001b b49fd42cb2  b0bb145e
012 7698f36d2f 2b2f27d986 30fa8d9004 b80f6d8c9e 6a0f557c73 6afd28d947  5361eb1d
013 11c764e7e3 5bf87e1fef 38c8c1f673 2ec27cd957 e19c063f5e 62739ba61a  de8bd861
014 ecaab50863 a4e85e5148 db2c1b8fb3 2fde12d47d 868d89388a c9bf2fd8a8  4a82d92d
015 7465850dba a1d2e43001 53c442d1a3 824697ab2a 7558aa6841 7f9b186887  3d691373
016 c7a6744d74 879c1cf023 6360d8d2f2 18846ef277 8020feb3f1 474865c2de  6f49b3cf
017 e0cd2e1981 9ceb83e5e8 2099fee0c4 b4874017b0 124cbde466 61bdc81703  25d8daca
018 dbb79ec6c6 4955b6ae8a b598b71a73 fd0bdea68e c74602b375 5d39dcc496  de3c0ff2
019 da429452b5 b643ad77f8 b59814c151 ee629f0d87 4715686eb6 bc4d42eadd  8f6802ad
020 998ef7cd25 f4ef8a1f2c b06b1eba60 352d436223 0c41862df3 446ece9ad0  5d532a6b
021 8c4176eb9c 12c683ee51 333faa7fce a87e552db9 a23d0949df 30fc6abeff  ef78ff43
022 62627ffc45 717a659d3c 9d062dcb31 a12b3782d9 abc021eff4 690d9f981e  1a6e1b77
023 e73070a21d 30cd0f6e5b 49d458b172 866010223a 5ccc89dfc8 e19d3f99d5  2e77b4cc
024 95df1e176a 45cd546177 b638681f12 b36bb0e9a2 b99d9c5162 3ae8d2c8a8  50c1e0dc
025 a4cb8fdef2 802def0133 11c8d4a70b f0b6b75b28 8b5f937750 a6745eb68e  eefeb872
026 13beb61162 4cb64236fa eac4948b4d 951ae7b2d7 570709a841 580905a396  44b13b51
027 b23ab8aba9 60abce9b30 86997a4f91 265efd9118 c21223481a a9c386b4f7  c9c98da6
028 48c3747785 22bfbf5976 545219a930 6465eb56ac 9987729007 8dceb528da  5b5ad808
029 6509296655 34bb242e4f fc1614743c 90c513daf8 9b937e5c93 f3c61eb931  8ccaf554
030 4e9b91794b 73a79e2cd8 76f01b3ebb 94e4761bde cc00d084be 693935489f  38478ef8
031 44ad5444ca 5d8e0d52ab 899cc952cd f56be79140 2f66f7eb4f a60b4bff1f  315f4f62
032 9cd9182a5d 03b11012d3 b728cd8fdb f80e3b689c 27ec74f791 7e78e07a18  c7bde264
033 d1d4e968e0 c660bce2a0 8e4d52dedd 9bf368cae6 1b57d879c2 2cba49e5b1  56274315
034 4cefdd06b4 597ebe7bb4 bd8138378d 754e4a0ebc 55e5ddf359 88c6f281b0  424d1347
035 2822ac0749 cab093d4ad c080f37b78 d6acdd1ea0 94aa6c85cc bbd90d4224  f8a147e1
036 59b7c272b9 57422d7377 694bcb0cde 21e675ab7a fc0d981c1e 3e28748838  1ff23d39
037 5c1ae8936c 6fbfb7f81e 5eb3a4a2e8 c0d266d718 0e8c7f5746 f46de1c33d  e77c89f2
038 03475795bb eebd9fe83c 0678e9d62a ded4150088 c47f98fa76 b232271417  d4f91fbe
039 23e56a820d 9956dd7ea3 cbc3264829 a09f6bbd78 e138242cf9 913faa70b6  2b02feeb
040 a0cc65b990 2e3c4c5365 e901d567a7 0cb6138a51 8d24b7c34e e149fa45da  30f5e68a
041 c6c383a8d3 7644659002 bc8bf2c951 629db996d9 874d7374d9 ba734ff57c  ce397556
042 71b5276faa 26dd3d9d9e 61065e2bd3 955d4b641f 9f8749cf98 14f69f00a9  09baa75a
043 79eb53c516 b602d1d2d4 af641c56bc 05e7a5d859 9444ac91d6 d89523a21f  e0e47c5c
044 fae55daa26 78d3a73c1b abdb360b75 ae05fae174 4244db8506 8a7ae5ca74  f47721ac
045 4b69d312d9 10f7024472 a94e87bd12 dfea2a7094 611b7e17f8 7f5f8e9951  863c699a
046 ab0203e8b2 1f150a489c e1bbd3df84 bc5b530e6d 4309ccbed1 f523e6e07d  864546b6
047 f24a23f097 f8b218d7b1 8dc7c5f3bc 982b9df462 593c08c3cf 01e8b1d0f2  e14c6f08
048 0a77ae429a 9eb757ab60 3906a9d3dd e73a63900d 81808e9c75 71c6075c8f  841a1f93
049 289bcd0ab6 27db1150b5 2ef5816923 5298ec38ff 09233a51bc b325b4f0d0  5e4e1b98
050 82b5b71998 bf8e444431 77a226c2d9 f37995efb8 c063a499d7 8c868d039d  c125e7bb
051 f6903dbb56 0b1469908d 6d483d2788 b6c1bd0352 70e2dcddd2 3eec843938  4d6d8649
052 0bab4e7753 eef34183e2 800fc73d3f 4eed9bc709 e4fdf45f0a 3b9c78bce8  de5c8c3b
053 d58d8d8969 a7f8981968 ad6c1a1752 08e3280402 d779514c1d d8205be1df  b4913a54
054 7dcd28dced 841f150bb5 2de3131e47 15f7df6598 91a87c59bc 87ae52e865  7a808043
055 f72cd1ef59 ada0dcbd8f d78d6f3a09 d206e901f0 b75f64b532 80591c118a  5322432f
056 23a5a72891 ade871b4ad 4ca7d0210a b20b913ae7 ecb54072e3 2bfc7205c6  a726afb1
057 1046ec7b9f 12f6ca17c5                                              e0c987b7
058 end seal c2dda3684adb8221                                          af927410
