truck,time,lat,lon,blade
Plow 1,2027-01-07T04:00:00Z,46.789986,-92.100262,down
Plow 1,2027-01-07T04:00:02Z,46.789985,-92.100107,down
Plow 1,2027-01-07T04:00:04Z,46.789985,-92.099944,down
Plow 1,2027-01-07T04:00:06Z,46.789982,-92.099784,down
Plow 1,2027-01-07T04:00:08Z,46.789982,-92.099633,down
Plow 1,2027-01-07T04:00:10Z,46.789984,-92.099479,down
Plow 1,2027-01-07T04:00:12Z,46.789985,-92.099318,down
Plow 1,2027-01-07T04:00:14Z,46.789990,-92.099160,down
Plow 1,2027-01-07T04:00:16Z,46.789980,-92.099001,down
Plow 1,2027-01-07T04:00:18Z,46.789983,-92.098847,down
Plow 1,2027-01-07T04:00:20Z,46.789988,-92.098692,down
Plow 1,2027-01-07T04:00:22Z,46.789979,-92.098534,down
Plow 1,2027-01-07T04:00:24Z,46.789983,-92.098375,down
Plow 1,2027-01-07T04:00:26Z,46.789982,-92.098224,down
Plow 1,2027-01-07T04:00:28Z,46.789984,-92.098064,down
Plow 1,2027-01-07T04:00:30Z,46.789985,-92.097906,down
Plow 1,2027-01-07T04:00:32Z,46.789982,-92.097740,down
Plow 1,2027-01-07T04:00:34Z,46.789984,-92.097594,down
Plow 1,2027-01-07T04:00:36Z,46.789982,-92.097429,down
Plow 1,2027-01-07T04:00:38Z,46.789981,-92.097270,down
Plow 1,2027-01-07T04:00:40Z,46.789984,-92.097123,up
Plow 1,2027-01-07T04:00:42Z,46.790014,-92.097234,down
Plow 1,2027-01-07T04:00:44Z,46.790018,-92.097386,down
Plow 1,2027-01-07T04:00:46Z,46.790015,-92.097544,down
Plow 1,2027-01-07T04:00:48Z,46.790017,-92.097696,down
Plow 1,2027-01-07T04:00:50Z,46.790019,-92.097860,down
Plow 1,2027-01-07T04:00:52Z,46.790016,-92.098020,down
Plow 1,2027-01-07T04:00:54Z,46.790016,-92.098170,down
Plow 1,2027-01-07T04:00:56Z,46.790017,-92.098332,down
Plow 1,2027-01-07T04:00:58Z,46.790014,-92.098490,down
Plow 1,2027-01-07T04:01:00Z,46.790019,-92.098649,down
Plow 1,2027-01-07T04:01:02Z,46.790019,-92.098804,down
Plow 1,2027-01-07T04:01:04Z,46.790015,-92.098957,down
Plow 1,2027-01-07T04:01:06Z,46.790017,-92.099113,down
Plow 1,2027-01-07T04:01:08Z,46.790012,-92.099273,down
Plow 1,2027-01-07T04:01:10Z,46.790018,-92.099430,down
Plow 1,2027-01-07T04:01:12Z,46.790018,-92.099586,down
Plow 1,2027-01-07T04:01:14Z,46.790017,-92.099739,down
Plow 1,2027-01-07T04:01:16Z,46.790012,-92.099894,down
Plow 1,2027-01-07T04:01:18Z,46.790009,-92.100060,down
Plow 1,2027-01-07T04:01:20Z,46.790016,-92.100213,down
Plow 1,2027-01-07T04:01:22Z,46.789978,-92.100157,up
Plow 1,2027-01-07T04:01:24Z,46.789932,-92.100034,up
Plow 1,2027-01-07T04:01:26Z,46.789977,-92.099982,down
Plow 1,2027-01-07T04:01:28Z,46.790090,-92.099978,down
Plow 1,2027-01-07T04:01:30Z,46.790196,-92.099979,down
Plow 1,2027-01-07T04:01:32Z,46.790309,-92.092127,down
Plow 1,2027-01-07T04:01:34Z,46.790412,-92.099977,down
Plow 1,2027-01-07T04:01:36Z,46.790520,-92.099975,down
Plow 1,2027-01-07T04:01:38Z,46.790625,-92.099976,down
Plow 1,2027-01-07T04:01:40Z,46.790737,-92.099977,down
Plow 1,2027-01-07T04:01:42Z,46.790843,-92.099973,down
Plow 1,2027-01-07T04:01:44Z,46.790952,-92.099977,down
Plow 1,2027-01-07T04:01:46Z,46.791060,-92.099975,down
Plow 1,2027-01-07T04:01:48Z,46.791166,-92.099978,down
Plow 1,2027-01-07T04:01:50Z,46.791276,-92.099973,down
Plow 1,2027-01-07T04:01:52Z,46.791368,-92.099997,up
Plow 1,2027-01-07T04:01:54Z,46.791303,-92.100126,up
Plow 1,2027-01-07T04:01:56Z,46.791241,-92.100261,down
Plow 1,2027-01-07T04:01:58Z,46.791243,-92.100100,down
Plow 1,2027-01-07T04:02:00Z,46.791246,-92.099947,down
Plow 1,2027-01-07T04:02:02Z,46.791244,-92.099786,down
Plow 1,2027-01-07T04:02:04Z,46.791249,-92.099633,down
Plow 1,2027-01-07T04:02:06Z,46.791241,-92.099473,down
Plow 1,2027-01-07T04:02:08Z,46.791244,-92.099315,down
Plow 1,2027-01-07T04:02:10Z,46.791246,-92.099161,down
Plow 1,2027-01-07T04:02:12Z,46.791249,-92.099003,down
Plow 1,2027-01-07T04:02:14Z,46.791244,-92.098846,down
Plow 1,2027-01-07T04:02:16Z,46.791242,-92.098685,down
Plow 1,2027-01-07T04:02:18Z,46.791244,-92.098529,up
Plow 1,2027-01-07T04:02:20Z,46.791241,-92.098371,up
Plow 1,2027-01-07T04:02:22Z,46.791239,-92.098217,up
Plow 1,2027-01-07T04:02:24Z,46.791244,-92.098063,up
Plow 1,2027-01-07T04:02:26Z,46.791249,-92.097902,up
Plow 1,2027-01-07T04:02:28Z,46.791240,-92.097740,up
Plow 1,2027-01-07T04:02:30Z,46.791247,-92.097593,up
Plow 1,2027-01-07T04:02:32Z,46.791240,-92.097431,up
Plow 1,2027-01-07T04:02:34Z,46.791241,-92.097274,up
Plow 1,2027-01-07T04:02:36Z,46.791241,-92.097122,up
Plow 1,2027-01-07T04:02:38Z,46.791281,-92.097232,down
Plow 1,2027-01-07T04:02:40Z,46.791275,-92.097386,down
Plow 1,2027-01-07T04:02:42Z,46.791274,-92.097535,down
Plow 1,2027-01-07T04:02:44Z,46.791274,-92.097703,down
Plow 1,2027-01-07T04:02:46Z,46.791274,-92.097858,down
Plow 1,2027-01-07T04:02:48Z,46.791274,-92.098011,down
Plow 1,2027-01-07T04:02:50Z,46.791276,-92.098172,down
Plow 1,2027-01-07T04:02:52Z,46.791272,-92.098334,down
Plow 1,2027-01-07T04:02:54Z,46.791269,-92.098488,down
Plow 1,2027-01-07T04:02:56Z,46.791275,-92.098645,down
Plow 1,2027-01-07T04:02:58Z,46.791275,-92.098802,down
Plow 1,2027-01-07T04:03:00Z,46.791274,-92.098958,down
Plow 1,2027-01-07T04:03:02Z,46.791271,-92.099114,down
Plow 1,2027-01-07T04:03:04Z,46.791273,-92.099270,down
Plow 1,2027-01-07T04:03:06Z,46.791274,-92.091572,down
Plow 1,2027-01-07T04:03:08Z,46.791273,-92.099590,down
Plow 1,2027-01-07T04:03:10Z,46.791272,-92.099740,down
Plow 1,2027-01-07T04:03:12Z,46.791276,-92.099907,down
Plow 1,2027-01-07T04:03:14Z,46.791275,-92.100059,down
Plow 1,2027-01-07T04:03:16Z,46.791273,-92.100221,down
Plow 1,2027-01-07T04:03:18Z,46.791310,-92.100161,up
Plow 1,2027-01-07T04:03:20Z,46.791368,-92.100025,up
Plow 1,2027-01-07T04:03:22Z,46.791260,-92.100022,down
Plow 1,2027-01-07T04:03:24Z,46.791155,-92.100015,down
Plow 1,2027-01-07T04:03:26Z,46.791046,-92.100022,down
Plow 1,2027-01-07T04:03:28Z,46.790938,-92.100027,down
Plow 1,2027-01-07T04:03:30Z,46.790829,-92.100022,down
Plow 1,2027-01-07T04:03:32Z,46.790726,-92.100022,down
Plow 1,2027-01-07T04:03:34Z,46.790615,-92.100021,down
Plow 1,2027-01-07T04:03:36Z,46.790510,-92.100019,down
Plow 1,2027-01-07T04:03:38Z,46.790397,-92.100019,down
Plow 1,2027-01-07T04:03:40Z,46.790293,-92.100030,down
Plow 1,2027-01-07T04:03:42Z,46.790182,-92.100023,down
Plow 1,2027-01-07T04:03:44Z,46.790074,-92.100021,down
Plow 1,2027-01-07T04:03:46Z,46.789972,-92.100025,down
Plow 2,2027-01-07T04:10:00Z,46.790616,-92.100268,down
Plow 2,2027-01-07T04:10:02Z,46.790619,-92.100101,down
Plow 2,2027-01-07T04:10:04Z,46.790615,-92.099947,down
Plow 2,2027-01-07T04:10:06Z,46.790614,-92.099794,down
Plow 2,2027-01-07T04:10:08Z,46.790612,-92.099642,down
Plow 2,2027-01-07T04:10:10Z,46.790614,-92.099476,down
Plow 2,2027-01-07T04:10:12Z,46.790617,-92.099321,down
Plow 2,2027-01-07T04:10:14Z,46.790614,-92.099168,down
Plow 2,2027-01-07T04:10:16Z,46.790614,-92.099006,down
Plow 2,2027-01-07T04:10:18Z,46.790619,-92.098847,down
Plow 2,2027-01-07T04:10:20Z,46.790618,-92.098695,down
Plow 2,2027-01-07T04:10:22Z,46.790614,-92.098528,down
Plow 2,2027-01-07T04:10:24Z,46.790611,-92.098378,down
Plow 2,2027-01-07T04:10:26Z,46.790619,-92.098222,down
Plow 2,2027-01-07T04:10:28Z,46.790615,-92.098070,down
Plow 2,2027-01-07T04:10:30Z,46.790619,-92.097907,down
Plow 2,2027-01-07T04:10:32Z,46.790610,-92.097746,down
Plow 2,2027-01-07T04:10:34Z,46.790614,-92.097592,down
Plow 2,2027-01-07T04:10:36Z,46.790611,-92.097433,down
Plow 2,2027-01-07T04:10:38Z,46.790613,-92.097277,down
Plow 2,2027-01-07T04:10:40Z,46.790615,-92.097117,down
Plow 2,2027-01-07T04:10:42Z,46.790622,-92.096962,down
Plow 2,2027-01-07T04:10:44Z,46.790659,-92.096814,down
Plow 2,2027-01-07T04:10:46Z,46.790727,-92.096700,down
Plow 2,2027-01-07T04:10:48Z,46.790818,-92.096615,down
Plow 2,2027-01-07T04:10:50Z,46.790926,-92.096585,down
Plow 2,2027-01-07T04:10:52Z,46.791033,-92.096589,down
Plow 2,2027-01-07T04:10:54Z,46.791129,-92.096657,down
Plow 2,2027-01-07T04:10:56Z,46.791206,-92.096761,down
Plow 2,2027-01-07T04:10:58Z,46.791255,-92.096892,down
Plow 2,2027-01-07T04:11:00Z,46.791270,-92.097051,down
Plow 2,2027-01-07T04:11:02Z,46.791275,-92.097209,down
Plow 2,2027-01-07T04:11:04Z,46.791274,-92.097372,down
Plow 2,2027-01-07T04:11:06Z,46.791279,-92.097511,up
Plow 2,2027-01-07T04:11:08Z,46.791330,-92.097403,down
Plow 2,2027-01-07T04:11:10Z,46.791232,-92.097399,down
Plow 2,2027-01-07T04:11:12Z,46.791117,-92.097407,down
Plow 2,2027-01-07T04:11:14Z,46.791010,-92.097409,down
Plow 2,2027-01-07T04:11:16Z,46.790911,-92.097407,down
Plow 2,2027-01-07T04:11:18Z,46.790799,-92.097408,down
Plow 2,2027-01-07T04:11:20Z,46.790687,-92.097399,down
Plow 2,2027-01-07T04:11:22Z,46.790583,-92.097405,down
Plow 2,2027-01-07T04:11:24Z,46.790477,-92.097406,down
Plow 2,2027-01-07T04:11:26Z,46.790366,-92.097395,down
Plow 2,2027-01-07T04:11:28Z,46.790259,-92.097407,down
Plow 2,2027-01-07T04:11:30Z,46.790148,-92.097402,down
Plow 2,2027-01-07T04:11:32Z,46.790042,-92.089547,down
Plow 2,2027-01-07T04:11:34Z,46.789937,-92.097402,down
Plow 2,2027-01-07T04:11:36Z,46.789923,-92.097360,down
Plow 2,2027-01-07T04:11:38Z,46.790040,-92.097364,down
Plow 2,2027-01-07T04:11:40Z,46.790141,-92.097359,down
Plow 2,2027-01-07T04:11:42Z,46.790253,-92.097348,down
Plow 2,2027-01-07T04:11:44Z,46.790358,-92.097349,down
Plow 2,2027-01-07T04:11:46Z,46.790465,-92.097361,down
Plow 2,2027-01-07T04:11:48Z,46.790575,-92.097363,up
Plow 2,2027-01-07T04:11:50Z,46.790652,-92.097431,down
Plow 2,2027-01-07T04:11:52Z,46.790642,-92.097585,down
Plow 2,2027-01-07T04:11:54Z,46.790647,-92.097745,down
Plow 2,2027-01-07T04:11:56Z,46.790652,-92.097907,down
Plow 2,2027-01-07T04:11:58Z,46.790650,-92.098058,down
Plow 2,2027-01-07T04:12:00Z,46.790642,-92.098221,down
Plow 2,2027-01-07T04:12:02Z,46.790645,-92.098373,down
Plow 2,2027-01-07T04:12:04Z,46.790645,-92.098535,down
Plow 2,2027-01-07T04:12:06Z,46.790646,-92.098689,down
Plow 2,2027-01-07T04:12:08Z,46.790543,-92.098714,up
Plow 2,2027-01-07T04:12:10Z,46.790436,-92.098702,up
Plow 2,2027-01-07T04:12:12Z,46.790331,-92.098715,up
Plow 2,2027-01-07T04:12:14Z,46.790213,-92.098715,up
Plow 2,2027-01-07T04:12:16Z,46.790104,-92.098719,up
Plow 2,2027-01-07T04:12:18Z,46.789999,-92.098709,up
