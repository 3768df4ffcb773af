001 onepage format 1 recorded 2027-01-07                               980889b1
002 files 16000 names eb87e6d0ae8ba065                                 40ded244
003 tolerance 8 field 27 degree 2 groups 454                           adcaa542
004 4bb97ba0af 871d3e5f02 f6174a215e 43b83be9ab 76a9dcd5d9 cc1f326183  c9d61ebf
005 f03f5484cc 139e3c512d 65fc0a5b27 0c9b37da1a 4436292499 42ccd570dc  71e8cabd
006 15e22c916e b87a8f8498 16d675017c 112600dc95 c543107ab4 5f86113cf1  6c232c6a
007 932351cc1f dc095a2ac4 ec32485b7c d712e9d439 6e516aa7ad dbb1184f12  5dae6708
008 cc2699ac4a 0c40f07616 aa24b50e78 48366ef418 e607bd92da 95e06b3042  c9dd7119
009 f9cf1b1c13 720755ae79 e57054851f 9091188cc3 c927da2180 32d6605d20  1b8944eb
010 4ccedd6eb3 638fdd8472 ff7ea5f7c4 c0934d0247 98839f4023 cbabb306a2  df82c26c
011 d33f70d3e9 f52ffe47b4 7dd84461eb 4e2a0e75b0 d13cd111d5 69712d343e  e371862e
012 25fad4e4ca 4dd973219f d39041b142 4590444d12 e19034eb46 b2d0a16d2b  d3a3dee9
013 d280c41bec 967af682c7 8d49f02709 7030f12e93 eafe79c4a4 95991bc4cf  e41f642c
014 e51d96aa4c 53427d2206 c82cd923d2 86af3f0f29 50462ab800 0fdeec3749  16655b3d
015 2819a4ef18 094e95646a 8c15b2cdde 01b2053750 664d3d5384 6baef634de  b110a8cd
016 6eecbe9352 466481a9d4 1ebe185838 16c4c321ee af3531a6d6 b6d52b9060  546ef9b4
017 ad21eeb88f a9810cbe78 5fed0629bd 35f47fa4ce 884e985963 cb87dfe8bb  56984726
018 4be2179ff7 ba5a5c9bd1 eb9e403f32 f770178b5e edc63fffca f1ccd4794a  3a84d793
019 d670f7d124 73789f65ea dae6e40bc8 a6485b3507 3fd418a752 fa1828a47e  8b4bf5e1
020 f0f36f808c 6a1c587d42 aa9c2dac7f d3aa2a187b 4238042b59 5d88c535a8  af86d436
021 729e8e5fd2 0780499101 91c010caf1 c9fbad425b 9f71d26080 20f8d33043  28833775
022 5628aa58d6 d6ddac4eea a737499237 7cd2c20771 0952763b27 3a7c3397df  38a22812
023 fa02436a68 490e1487e6 06217abd49 184b3db175 cc9d33e444 f0c2a58603  99709c2a
024 acb76f96ee 75779dc2f6 808006f5a7 433af4989a ed10331759 b068aaa214  c6222b7b
025 12b9bd6895 dde10a3da1 10ed25edb3 59ff41af79 37894b9697 477a67460d  028d4e55
026 6011395c82 8afd9c85f8 6a518058dd 80a765cf2e 94217d6657 53b2a31227  c44d57b2
027 d673af569e 79bb499f2b 5f061e26e1 c54e0475cc afcb629569 36d7577874  d1d37de7
028 5a01053bae 12d3079406 3c91e2000d 4b0f8e51fb 3dd43fc78a c620c28d1d  3160b287
029 68c62fa403 372413f4c5 85e5928b0b 27f9f6ae29 ccfd4c160a 722229a319  839ab9af
030 4f3ab2322b 9852053835 f90753eaa8 eda33ae076 b78113ab03 985c9d12ae  45ce1c9e
031 acce2de71e 216cf78bca 9a55a232b1 58d286bcdf 3fe2e50d67 552998d203  5cf6c62d
032 ac5ef5c4bb faa5031a4f 57d0ca1b50 060f7f583e bf1bbd5ebf 840f16e8af  6a2a971f
033 ccf6c44eae e3ed997bcc 0e0f46d3d2 725ad821f6 33421571c2 5d7b21ba5b  25ab50cc
034 244a0b75df def2c9782a c7f9580b75 9d117514df 73b0bb5db9 eed9e7c0f9  6b114fe7
035 f8a2d52388 97afd797ab ab5a8c2c27 b6a6ebf38f 3043d0cd33 1a97591415  b48bfe4a
036 1dad319864 745d452221 2498baf883 3d42681921 cc27c696b8 3c93a2d174  1ee55146
037 7ee50400da b3288cf4e3 5e68957067 1d3541f66c 2abe7f2554 d2de3c39ae  6efffa9b
038 7c23d31f16 4860d2e338 00c60c026d cf8c5e6f1d 116a23e9c1 5d9e35dbc8  5d36585a
039 63fb4c2491 c5966c962a be832a7f65 85c212de5c f3bbab72bf 582ccc5356  6a1e6a15
040 275df269e3 a9d209767e e1d0152d3e 4fc16abf61 2036c7afe7 36dcbd680b  609c4f4b
041 dc732477f4 4bca871357 74ca9d5063 686865d856 6c2dadd69f 49d7b30ccd  22579203
042 6a70a2bf92 7ebf91ac59 e45b5ca7ce 45092f0d7b 7dc144c29e 67643012b3  f1123e22
043 9fde3c9044 c069192969 0d203e5097 98a6e7ce4a 4f2aa89ee4 c5a6a3783e  89146443
044 8c4432be9b 82a4bad004 303c19eb7a 705ec38744 fdabfcc39f 14fc90c6d5  889877e8
045 6f4125b0f9 fb3db8fe2e 4240d7aafc dc9d6381eb 5bb1fb0b15 9c6275dab4  4cf59516
046 f41ef786c5 9d3f2b572f 3d0396e2b2 90e5fe8d13 2b317c9094 412cef645e  b6bd0d40
047 f296209de8 081ea1df59 b11a355ed8 aad32e3b4a 7c4cc54d7d 5985800673  b65de8eb
048 f1444d0620 bedee19012 045c5d12fe 1977a0f49f 6e63b38e41 2e1bc92f13  166a9c5a
049 eef9fbbe7b 5121af4617 246849ff02 6291de39cf f725d340a8 ee2179c026  75a21024
050 98ca2e9e05 91d6001156 a6c5a890be 839b20511c b125301060 a17f2df020  d7523e2c
051 4c9e31b8cd 87c9d56333 98bf158a3b 0d5c24ed62 0163c554fb 770504b59a  d5ebd561
052 590d552f3d 489b20eb4c 16758c124d 0ca3e0335d 68757acba1 f05bbb2dba  41332eff
053 c3b48a7665 6f8c3d0ef6 cf47b38faf 70d64d26b7 b565a1e98d 79702f0a18  284cdfbd
054 de6a158387 319ce77013 6ed4b9f1a0 07f7faaad5 82e0e178c8 0f141a5552  24fda515
055 e9987d6273 dc23885515 ecc4396304 342e30063c 4b7a61cdd6 d91f8891ee  a0f6eae8
056 440adb9ff5 82397fc738 54b4478732 ff266ad68e 6cc3defa8b 217f7ab481  c462cbca
057 b22162779a afe0791f86 2b9e0d3fb4 4e265c0130 e0a11a4601 3e832951a1  bc4a3a41
058 7e7598feea e99edfd496 30761639b6 213b8dfbcd 8280e97745 a85b9a8a9a  8680b9b7
059 62ed1ddbe1 b32cc679f6 a7c2a6d0eb 24c38ef22e bbf0157f28 d804927a0c  71aa4083
060 1ea16b7e6e 6a3f3b0d90 d6afd8d277 a7c61facce fd456d1bfd fafb3896fa  d0f6ba92
061 885a44b1f8 73685712b7 b177498ce0 44bb3667d7 9093fc5080 ec7d9273cd  1f0dcc5a
062 c4a437e60a 6a6ca447bc 6e23e655f7 6bb42e3dae 55a06c79a2 925406ca81  65ecbfd0
063 77ca2397f9 8af79e1c4c 98b507b241 aaa3a4ce97 7c8e96d642 4cd0b53afd  5d240cc2
064 2298c768ae 1691d8609f e9a47b7c8c 3f023b6186 23bc75b91b 9db1749cb6  da95b6cb
065 97d4cf69cf 2a1c1b725e c496453c44 a8032fb123 06f461f6ac 5dcdebadba  42578355
066 3c87926385 8b56dce0f7 edf008f7ea 984a8bf603 25f7ed6c2a d94ad90ac6  a233d83e
067 e9599efbd3 8c30c7533d 7af84633f2 4989361ae1 364a32d8e0 49c961ab15  d184e6b7
068 75bdff625d 24430f128f 47fe019cb9 595f18ba1f 5a17ce3d3e 14c95bf174  f3450861
069 f5cd67ce82 7dd74e4d8c 685b90dc96 71279f189b c9f000a9cc ae6b54423b  edfae5d1
070 0cd67d29cd 183bd3f4d6 5e5dfd373b 639a08a06f 33904e0266 9b2f44d36d  cb5514c7
071 883c704ab8 2ae1cc4aa8 d43fe9619c 7f5b444549 cdf3e6f838 7a423dc1de  1492b60f
072 f1f81cef89 bedcdd09c7 d06698e10c fbb1c9ba94 6897b521ef dfa3662cf0  7a5a6745
073 825a5ec3fc 80323e97be bc40dc16cc 3e242fbbf5 e020a43145 f4831a6e89  218aae71
074 908cca1f55 004c1186a9 319baac708 8b813d4c67 212507566e f025fe6b47  79070039
075 2b42daa1a3 25dd674f08 42441d7d77 b8c1c7b8a2 7b57c2f313 e1fc189640  d1da9f55
076 41a38db4ed 9d590abcef dca1ea0fd3 cc63c050b1 dbab3c9ebe c86530950d  e44af170
077 06e1636626 d166ba96f9 c37b9d606b 2f301d6896 608194b389 6805d9ab81  f613c6d5
078 f0263906bf 5f30f1ad0f 5150c4e194 6e1c660475 45bb60c62b 550b74274d  5a2fac16
079 c5af5bb9c5 f4c4fc5211 cb339e1269 7848fd0bcd                        20960d3b
080 end seal c897190aaa5ab317                                          d3d074b1
