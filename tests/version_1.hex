89525252018b020000000000004d540000000000000001020304090a0b0c0d1011121314191a1b1c1d0f0f0700070001
0107000101fb0107000101fb01f502feff0100000000000000000000000000faff010000000000fcff01000000000050
092cb0c0020b2cb0c0020b2cb0c0020b2c30aaff010000000000ccff010000000000f0ff0100000000005009cc82ee69
e0c14830128c0423c14830128c0423c1483012aaaa010000000000cccc010000000000f0f001000000000000ff010000
0000005009cc82ee69e0c148c00f9cb262c5545dc98a9a01aaaa000000000000cccc000000000000f0f0000000000000
00ff00000000000000000100000000005009cc82ee69e0c148c00f9cb262c5545dc98a1a07000700010107000101fb01
07000101fb01f502feff0100000000000000000000000000faff010000000000fcff01000000000050092cb0c0020b2c
b0c0020b2cb0c0020b2c30aaff010000000000ccff010000000000f0ff0100000000005009cc82ee69e0c14830128c04
23c14830128c0423c1483012aaaa010000000000cccc010000000000f0f001000000000000ff0100000000005009cc82
ee69e0c148c00f9cb262c5545dc98a9a01aaaa000000000000cccc000000000000f0f000000000000000ff0000000000
0000000100000000005009cc82ee69e0c148c00f9cb262c5545dc98a1a49922449922449922449922449922449922449
922449922449922449922449922449922449922449922449922449922449922449922449922449922449922449922449
922449922449922449922449922449922449922449922449922449922449922449922449922449922449922449922449
92244992244992244992244992244992244992244992048519a24b
