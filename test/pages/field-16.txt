001 onepage format 1 recorded 2027-01-07                               980889b1
002 files 4000 names 2fa7f9d110b47423                                  af4efed3
003 tolerance 5 field 16 degree 2 groups 176                           240e3bf0
004 76757b41a9 f0785125ca 6787f473a4 5a3ebab8d8 7cd2d6e317 b3ff9fcc9a  b09f4395
005 78bafe0601 66303bdeba 55687db6ec 5fab8b404e 64ea225d24 e8aefcee40  e126ad24
006 fbdb69df24 92bb1a1a80 f36d7a31ac 17c3d3aa58 bbcebd1ed2 1e19d35684  9f34b279
007 3ec006aac1 141b020354 2aff3d7fd5 f50ed22fe6 2eed8ff0fc 75f1125394  ac4902bc
008 02a9f8e01d 3183dea3f3 b407c44984 6fbbe33f7d 1d5b7c9137 d8d246e3f8  1c0631ef
009 90269e0854 04f0fa9e57 4aa69b000e 74b62e1e23 388fdbbebf 0555140c12  36f59bea
010 f9b66daded 3e9922cb98 c7d23784a5 dd9b04054f 98f5bcc30e 46eb8b0002  08e37474
011 fe98be7ea3 914b4c17f4 cf944a5f4c bb2135aa99 e156ca88db 1e170467bf  25c4a017
012 8fea633977 839d562f91 d0933046ec 3195ec077a f008449894 48e0cac527  e2777c44
013 8e2b28e3d0 19a661f715 99707f254d 6f81411241 87eb821e93 1a41f40d5d  ab12874a
014 dcdea2d8f0 f5931926e4 3832958b79 28b82e61c8 da574d1825 af44bd0249  27bdcf81
015 29f09c5ab3 372401d533 b920b522f6 8136bc0113 0ba0c5d982 3cd13191c7  6bd073f6
016 84e64ece36 881ca723fe ec9109dcee 1e2b48393c f97f953304 e2a100e8e4  5dd09f3a
017 07b599eb95 6bd79d5720 6b94f6f49a 49ff3da8a2 02e039944b 6a431dac88  2f50d9dc
018 410766820f 7f8d837ad1 804b3e8f3c d5629ca1f6 a2b7ec65ec abca2c102f  8c349cbc
019 1fad9e3a83 cc97ce1e4c 40b8583959 c11c186f49 4720ba1e84 1830259e70  fc066425
020 4ea202b424 3830c61b35 af4f930466 5375825481 93fca5df2d 3e1e1250cb  46e1d2e5
021 e6f91b04d9 cad7d9ce77 adbadb9172 73b1bc3bbf c3165dd803 68bf5df586  e879a120
022 f63da1b1f7 7e959fa555 69f622994d 9b57e389c6 b11f0cba7f 3addc2626a  787bba60
023 78fae6de25 ad1af0b5cf 6a1e1a12df 91943f5c4a 6bef6ef638 261787abe9  ec9d95ff
024 91329214d5 379fb0def5 614eb7606a a1ea045354 661bbc00ce 1b3eab2a5a  36b17000
025 99146748d6 4ea16262f4 237bdb9879 bf0baf2fe6 55542ca6e3 7bc1ae8b13  da00925d
026 038bfd6917 83439c8fc3 12ba5c3972 036cf481fc 08a7479ccf 8969201eab  04cf565c
027 7a0489a682 563b858654 80bdf248da 2bde08545b 33ff8975d6 4166da96a9  873e9a0a
028 9f9ebaca48 b1f0ef66cf 99188434f9 cb31008d87 1c98e18abf 403db06680  76200215
029 b5afb1a4b3 846de36d23 160d9ee645 f6fcf22dba c83344b3a8 9ebcee70aa  e7f687af
030 5a16092830 613a4bc74b 6d71c00ef3 eb5cf71336 a73775e3e1 dc02aa3bc6  1d911132
031 2fa9291d69 6d4e349388 820b5d429c 957975ab35 9fd0f6f809 8f340d4dcb  187ea434
032 b5627cef01 48b4c2ec85 88b4635675 79ee33e8ab 56491f30a5 03db9b9eb6  f3450b18
033 2cab1bc331 e6a2238f32                                              577cfb77
034 end seal 2b2a10e9bac9aa05                                          ef491e12
