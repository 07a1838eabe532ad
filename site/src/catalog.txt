##../.### ####/..#. ...#/####: .bbbb.../aa.bcccc/.aaac... .bbbb.../aab.cccc/.aaac... .b.../bbbb./.cccc/.aa.c/..aaa
.##/### .##/.#./##. .#/.#/.#/##: b.....c/bbbcccc/..baa../..aaa.. .c./.c./.c./ccb/bbb/baa/aaa cc.bb/.c.b./.cbb./.caa./.aaa.
.##/###/..# #./##/#./#. ##./.##: .aab./aaabb/.cab./.ccb./..c.. ...b./.aabb/aaab./ccab./.cc.. .aa.../aaa.../..a.../.bbbbc/..b.cc/....c.
#.../####/...# #../###/.#. ###/..#: ....b/ccbbb/ca.b./caaaa/....a .....c/.bbccc/bba.../.baaaa/.....a .ba..cc/bbaaaac/.bb..ac
..#./..##/###. ##./.#./.## ####/..#.: ..a./..aa/aaa./.bb./.bc./bbc./..cc/..c. ..a.../..aa../aaa.c./.bcccc/.bbb../...b.. ..a.../..aac./aaa.c./.b..cc/.bbbc./...b..
#./#./##/.#/.# ##/#./#./#. .#./.##/##.: .c.a./.cca./cc.aa/b...a/bbbba .c.a./.cca./cc.aa/bbbba/b...a .a./.a./baa/b.a/b.a/bbc/ccc/.c.
.###/###. #./#./##/.# ##./.##: .b..../bb..../bcc.../b.cc../...aaa/..aaa. .b..../bb..../bc..../bcc.../..caaa/..aaa.
...#/####/.#.. #../###/.#. .#/##/#.: ..c../.bcc./bbbca/baaaa/..a.. ....a./.aaaa./cca.bb/.ccbb./....b.
#../#../#../### .###/##.. ##./.#./.##: ..c..a../..ccca../..bbca../bbb..aaa abbb../a..bbc/a..ccc/aaac..
####/.#../.#.. .#./###/#.. .#/##/##: aaaabb/.acbb./.accb./..cc.. .baaaa./bb.accc/.bbacc.
.#../.#../#### ##/.#/.#/.# .#../####/..#.: ....b./.bbbb./.a..c./.a.cc./aaaacc/....c. .c..b/ccccb/.ac.b/.a.bb/aaaa.
##./.##/.#./.#. ####/...# .#../###./..##: aa.c../.aacc./.a..cc/.a..c./..bbbb/.....b ...b.../...bbbb/....c../aa..cc./.aacc../.a.c.../.a.....
.#/##/.#/## ##../#### #./##/.#: b...a/bccaa/bbcca/bb.aa
..#/.##/##./.#. ..#/.##/##./#.. .#/.#/##: ..bb/.bb./bba./.aa./aac./.ac./..cc
...#/..##/###. ###/#../#../#.. ##./###: ...ab.../..aab.../aaa.bbbb/..ccc.../...cc...
#./#./##/## ..#./####/...# .#./###/..#: ..a../..a../.baa./.baa./.bbc./bbccc/..c..
##.../.#### .#../####/..#. ###/##./.#.: .b..c./bbbbcc/aabccc/.aaaa.
.##/##./#../#.. #../#../###/..# ###./.###: ..ccc./.aaccc/aa.b../abbb../ab..../.b....
...#/...#/#### #.../####/.#.. ##.../.#### ..#./####/.#..: .c..d./ccdddd/c.bd.a/cbbbba/cbaaaa .b....d./.bbbbdd./ccb..add/.ccccad./..aaaa.. .c..a./cc..a./caaaa./cd..bb/cddbb./dd..b./.d..b.
.#../####/..#. ..#./####/#... .#/##/##/#. ####/..##: .ccc.../cccb.../.bbbb../.b.dddd/....add/...aaaa/.....a. .b...../bbddc../.bddcc./.bbdcc./...dac./...aaaa/.....a. .ccc../bbccc./.bdddd/.bbadd/.baaaa/....a.
##../#### .#../####/#... .#../####/..#. .#../###./..##: ...c.../.ccccb./aacbbbb/aaaaddb/..ddd../...d... .b..../.baa../bbaaaa/dbb.c./ddcccc/.ddc../.d....
.##/###/#.. .##/##./.#./.#. #.#./#### .#../####/..#.: .b../.bcc/.bbc/bbcc/..dc/dddd/.daa/.aaa/.a.. c.../ccd./cdd./ccdd/.bd./bbbb/baa./aaa./a...
#../###/.## .#./###/#../#.. ##../.###/..#. #./##/##/.#: ..c../.ccd./cc.dd/ac.dd/aaabd/.aab./.bbb./..b..
####/#.#. ####/..#./..#. .#./.#./.##/##. ###./#.##: ...b.../...b.../.cbbbb./.caaaa./ccadadd/.ccddd.
