aircraft,flight,time,lat,lon,alt_m,east_mps,north_mps,up_mps,airspeed_mps
RW-01,101,2027-01-05T08:00:00Z,-2.07400,29.79000,1800,-17.9,-22.7,2.5,28.0
RW-01,101,2027-01-05T08:00:05Z,-2.07508,29.78934,1812,-12.2,-24.7,2.5,28.0
RW-01,101,2027-01-05T08:00:10Z,-2.07619,29.78879,1825,-12.3,-24.6,2.5,28.2
RW-01,101,2027-01-05T08:00:15Z,-2.07728,29.78824,1838,-12.0,-24.1,2.5,27.6
RW-01,101,2027-01-05T08:00:20Z,-2.07838,29.78770,1850,-12.3,-24.6,2.5,27.9
RW-01,101,2027-01-05T08:00:25Z,-2.07948,29.78715,1862,-12.2,-24.7,2.5,27.8
RW-01,101,2027-01-05T08:00:30Z,-2.08059,29.78659,1875,-12.4,-24.7,2.5,27.7
RW-01,101,2027-01-05T08:00:35Z,-2.08172,29.78604,1888,-12.7,-25.2,2.5,28.6
RW-01,101,2027-01-05T08:00:40Z,-2.08284,29.78548,1900,-12.2,-25.0,2.5,27.9
RW-01,101,2027-01-05T08:00:45Z,-2.08397,29.78493,1912,-12.2,-25.1,2.5,28.4
RW-01,101,2027-01-05T08:00:50Z,-2.08507,29.78438,1925,-11.5,-24.4,2.5,27.8
RW-01,101,2027-01-05T08:00:55Z,-2.08616,29.78384,1938,-12.5,-24.2,2.5,27.7
RW-01,101,2027-01-05T08:01:00Z,-2.08724,29.78330,1950,-11.8,-23.9,0,28.5
RW-01,101,2027-01-05T08:01:05Z,-2.08833,29.78276,1950,-12.1,-24.5,0,27.9
RW-01,101,2027-01-05T08:01:10Z,-2.08943,29.78223,1950,-11.9,-24.3,0,28.1
RW-01,101,2027-01-05T08:01:15Z,-2.09052,29.78169,1950,-11.7,-24.3,0,28.0
RW-01,101,2027-01-05T08:01:20Z,-2.09159,29.78117,1950,-12.2,-23.2,0,28.2
RW-01,101,2027-01-05T08:01:25Z,-2.09264,29.78063,1950,-12.1,-23.4,0,28.0
RW-01,101,2027-01-05T08:01:30Z,-2.09370,29.78010,1950,-12.0,-23.9,0,28.3
RW-01,101,2027-01-05T08:01:35Z,-2.09479,29.77956,1950,-11.9,-24.4,0,28.0
RW-01,101,2027-01-05T08:01:40Z,-2.09588,29.77902,1950,-12.0,-24.3,0,28.3
RW-01,101,2027-01-05T08:01:45Z,-2.09698,29.77848,1950,-12.2,-24.8,0,28.1
RW-01,101,2027-01-05T08:01:50Z,-2.09809,29.77792,1950,-12.5,-25.1,0,27.9
RW-01,101,2027-01-05T08:01:55Z,-2.09922,29.77736,1950,-12.8,-25.1,0,27.6
RW-01,101,2027-01-05T08:02:00Z,-2.10035,29.77679,1950,-12.4,-24.9,0,28.2
RW-01,101,2027-01-05T08:02:05Z,-2.10148,29.77622,1950,-12.4,-25.2,0,27.9
RW-01,101,2027-01-05T08:02:10Z,-2.10259,29.77568,1950,-12.0,-25.1,0,27.7
RW-01,101,2027-01-05T08:02:15Z,-2.10370,29.77514,1950,-12.3,-24.3,0,28.2
RW-01,101,2027-01-05T08:02:20Z,-2.10480,29.77459,1950,-12.4,-24.4,0,28.1
RW-01,101,2027-01-05T08:02:25Z,-2.10592,29.77403,1950,-12.4,-24.5,0,27.2
RW-01,101,2027-01-05T08:02:30Z,-2.10703,29.77347,1950,-12.6,-24.6,0,27.9
RW-01,101,2027-01-05T08:02:35Z,-2.10816,29.77291,1950,-12.5,-25.8,0,27.7
RW-01,101,2027-01-05T08:02:40Z,-2.10934,29.77246,1950,-0.2,-26.6,0,27.7
RW-01,101,2027-01-05T08:02:45Z,-2.11045,29.77272,1950,9.3,-22.9,0,28.0
RW-01,101,2027-01-05T08:02:50Z,-2.11147,29.77315,1950,9.9,-22.7,0,28.5
RW-01,101,2027-01-05T08:02:55Z,-2.11248,29.77360,1950,10.1,-21.7,0,27.8
RW-01,101,2027-01-05T08:03:00Z,-2.11349,29.77403,1950,9.8,-22.3,0,28.4
RW-01,101,2027-01-05T08:03:05Z,-2.11448,29.77448,1950,9.9,-22.3,0,28.0
RW-01,101,2027-01-05T08:03:10Z,-2.11549,29.77492,1950,10.1,-22.2,0,27.7
RW-01,101,2027-01-05T08:03:15Z,-2.11650,29.77536,1950,9.2,-22.6,0,28.3
RW-01,101,2027-01-05T08:03:20Z,-2.11748,29.77579,1950,9.8,-21.9,0,28.1
RW-01,101,2027-01-05T08:03:25Z,-2.11847,29.77622,1950,9.4,-22.0,0,27.8
RW-01,101,2027-01-05T08:03:30Z,-2.11946,29.77664,1950,9.5,-22.2,0,27.9
RW-01,101,2027-01-05T08:03:35Z,-2.12045,29.77709,1950,9.5,-21.9,0,28.1
RW-01,101,2027-01-05T08:03:40Z,-2.12143,29.77752,1950,9.7,-22.0,0,27.9
RW-01,101,2027-01-05T08:03:45Z,-2.12244,29.77796,1950,9.8,-23.0,0,27.9
RW-01,101,2027-01-05T08:03:50Z,-2.12346,29.77841,1950,9.7,-22.2,0,27.6
RW-01,101,2027-01-05T08:03:55Z,-2.12446,29.77886,1950,9.4,-22.5,0,28.3
RW-01,101,2027-01-05T08:04:00Z,-2.12546,29.77929,1950,9.3,-22.3,0,28.2
RW-01,101,2027-01-05T08:04:05Z,-2.12645,29.77972,1950,9.5,-21.8,0,28.5
RW-01,101,2027-01-05T08:04:10Z,-2.12745,29.78016,1950,9.6,-22.5,0,28.2
RW-01,101,2027-01-05T08:04:15Z,-2.12846,29.78059,1950,9.9,-22.3,0,28.0
RW-01,101,2027-01-05T08:04:20Z,-2.12948,29.78103,1950,9.5,-22.7,0,27.6
RW-01,101,2027-01-05T08:04:25Z,-2.13048,29.78147,1950,9.5,-22.4,0,27.8
RW-01,101,2027-01-05T08:04:30Z,-2.13148,29.78190,1950,9.5,-22.1,0,28.2
RW-01,101,2027-01-05T08:04:35Z,-2.13246,29.78233,1950,9.3,-21.5,0,28.0
RW-01,101,2027-01-05T08:04:40Z,-2.13343,29.78275,1950,9.4,-21.7,0,27.9
RW-01,101,2027-01-05T08:04:45Z,-2.13442,29.78318,1950,9.5,-21.9,0,27.9
RW-01,101,2027-01-05T08:04:50Z,-2.13540,29.78362,1950,9.4,-21.3,0,28.4
RW-01,101,2027-01-05T08:04:55Z,-2.13636,29.78403,1950,9.4,-21.6,0,27.6
RW-01,101,2027-01-05T08:05:00Z,-2.13733,29.78446,1950,9.5,-21.7,0,28.2
RW-01,101,2027-01-05T08:05:05Z,-2.13828,29.78488,1950,9.2,-21.1,0,27.8
RW-01,101,2027-01-05T08:05:10Z,-2.13924,29.78530,1950,9.2,-21.4,0,27.9
RW-01,101,2027-01-05T08:05:15Z,-2.14020,29.78573,1950,9.7,-21.7,0,27.8
RW-01,101,2027-01-05T08:05:20Z,-2.14118,29.78615,1950,9.2,-21.8,0,27.7
RW-01,101,2027-01-05T08:05:25Z,-2.14216,29.78658,1950,9.5,-21.6,0,28.2
RW-01,101,2027-01-05T08:05:30Z,-2.14313,29.78699,1950,9.7,-21.4,0,27.7
RW-01,101,2027-01-05T08:05:35Z,-2.14410,29.78743,1950,9.7,-22.1,0,28.3
RW-01,101,2027-01-05T08:05:40Z,-2.14510,29.78787,1950,9.8,-22.4,0,27.7
RW-01,101,2027-01-05T08:05:45Z,-2.14611,29.78832,1950,9.2,-22.7,0,28.6
RW-01,101,2027-01-05T08:05:50Z,-2.14713,29.78876,1950,9.6,-23.2,0,28.2
RW-01,101,2027-01-05T08:05:55Z,-2.14816,29.78920,1950,9.8,-22.6,0,27.7
RW-01,101,2027-01-05T08:06:00Z,-2.14923,29.78959,1950,2.0,-26.2,0,28.0
RW-01,101,2027-01-05T08:06:05Z,-2.15043,29.78942,1950,-12.3,-25.7,0,27.2
RW-01,101,2027-01-05T08:06:10Z,-2.15145,29.78860,1950,-25.7,-17.6,0,27.8
RW-01,101,2027-01-05T08:06:15Z,-2.15201,29.78731,1950,-31.7,-4.3,0,28.2
RW-01,101,2027-01-05T08:06:20Z,-2.15193,29.78585,1950,-31.8,10.2,0,28.1
RW-01,101,2027-01-05T08:06:25Z,-2.15123,29.78453,1950,-24.3,22.6,0,28.3
RW-01,101,2027-01-05T08:06:30Z,-2.15006,29.78366,1950,-11.6,29.4,0,27.8
RW-01,101,2027-01-05T08:06:35Z,-2.14871,29.78338,1950,3.0,29.1,0,27.8
RW-01,101,2027-01-05T08:06:40Z,-2.14750,29.78378,1950,16.0,22.0,0,27.9
RW-01,101,2027-01-05T08:06:45Z,-2.14672,29.78466,1950,22.8,9.1,0,27.4
RW-01,101,2027-01-05T08:06:50Z,-2.14657,29.78571,1950,22.1,-5.3,0,28.1
RW-01,101,2027-01-05T08:06:55Z,-2.14705,29.78659,1950,14.0,-17.4,0,28.3
RW-01,101,2027-01-05T08:07:00Z,-2.14798,29.78702,1950,1.6,-24.1,0,28.3
RW-01,101,2027-01-05T08:07:05Z,-2.14908,29.78682,1950,-13.6,-24.2,0,28.6
RW-01,101,2027-01-05T08:07:10Z,-2.15005,29.78597,1950,-26.3,-16.6,0,28.0
RW-01,101,2027-01-05T08:07:15Z,-2.15057,29.78465,1950,-32.5,-3.6,0,27.6
RW-01,101,2027-01-05T08:07:20Z,-2.15045,29.78317,1950,-30.7,14.7,0,28.0
RW-01,101,2027-01-05T08:07:25Z,-2.14950,29.78200,1950,-16.1,28.6,0,27.9
RW-01,101,2027-01-05T08:07:30Z,-2.14816,29.78150,1950,-8.4,31.1,0,28.0
RW-01,101,2027-01-05T08:07:35Z,-2.14675,29.78114,1950,-7.7,31.4,0,28.0
RW-01,101,2027-01-05T08:07:40Z,-2.14534,29.78079,1950,-7.7,31.1,0,27.9
RW-01,101,2027-01-05T08:07:45Z,-2.14396,29.78045,1950,-7.8,29.7,0,28.1
RW-01,101,2027-01-05T08:07:50Z,-2.14263,29.78010,1950,-7.2,29.2,0,27.8
RW-01,101,2027-01-05T08:07:55Z,-2.14131,29.77978,1950,-7.4,29.4,0,28.1
RW-01,101,2027-01-05T08:08:00Z,-2.13998,29.77945,1950,-7.5,29.7,0,27.7
RW-01,101,2027-01-05T08:08:05Z,-2.13864,29.77911,1950,-7.7,30.5,0,28.0
RW-01,101,2027-01-05T08:08:10Z,-2.13727,29.77877,1950,-7.4,30.3,0,28.3
RW-01,101,2027-01-05T08:08:15Z,-2.13590,29.77843,1950,-7.6,30.6,0,28.0
RW-01,101,2027-01-05T08:08:20Z,-2.13453,29.77809,1950,-7.4,30.2,0,28.2
RW-01,101,2027-01-05T08:08:25Z,-2.13317,29.77776,1950,-7.9,30.4,0,28.5
RW-01,101,2027-01-05T08:08:30Z,-2.13179,29.77741,1950,-7.5,31.1,0,28.0
RW-01,101,2027-01-05T08:08:35Z,-2.13040,29.77706,1950,-7.4,31.1,0,27.5
RW-01,101,2027-01-05T08:08:40Z,-2.12900,29.77672,1950,-7.5,31.1,0,28.2
RW-01,101,2027-01-05T08:08:45Z,-2.12760,29.77638,1950,-7.2,30.7,0,27.8
RW-01,101,2027-01-05T08:08:50Z,-2.12621,29.77604,1950,-7.7,31.1,0,27.9
RW-01,101,2027-01-05T08:08:55Z,-2.12483,29.77569,1950,-7.6,30.7,0,28.0
RW-01,101,2027-01-05T08:09:00Z,-2.12345,29.77535,1950,-7.8,30.1,0,27.7
RW-01,101,2027-01-05T08:09:05Z,-2.12209,29.77501,1950,-7.8,30.3,0,27.8
RW-01,101,2027-01-05T08:09:10Z,-2.12074,29.77467,1950,-7.6,30.0,0,27.1
RW-01,101,2027-01-05T08:09:15Z,-2.11939,29.77433,1950,-7.4,30.2,0,28.3
RW-01,101,2027-01-05T08:09:20Z,-2.11802,29.77399,1950,-7.7,30.4,0,27.7
RW-01,101,2027-01-05T08:09:25Z,-2.11666,29.77366,1950,-7.5,30.2,0,27.7
RW-01,101,2027-01-05T08:09:30Z,-2.11529,29.77333,1950,-7.8,30.4,0,28.0
RW-01,101,2027-01-05T08:09:35Z,-2.11393,29.77298,1950,-7.7,31.0,0,27.9
RW-01,101,2027-01-05T08:09:40Z,-2.11254,29.77264,1950,-7.5,30.6,0,28.1
RW-01,101,2027-01-05T08:09:45Z,-2.11116,29.77228,1950,-4.0,30.8,0,28.2
RW-01,101,2027-01-05T08:09:50Z,-2.10987,29.77244,1950,10.8,25.0,0,28.0
RW-01,101,2027-01-05T08:09:55Z,-2.10877,29.77295,1950,11.8,24.5,0,27.7
RW-01,101,2027-01-05T08:10:00Z,-2.10766,29.77349,1950,12.0,24.6,0,28.0
RW-01,101,2027-01-05T08:10:05Z,-2.10656,29.77403,1950,11.6,24.3,0,27.3
RW-01,101,2027-01-05T08:10:10Z,-2.10548,29.77456,1950,11.8,23.4,0,28.0
RW-01,101,2027-01-05T08:10:15Z,-2.10444,29.77507,1950,11.3,22.9,0,28.4
RW-01,101,2027-01-05T08:10:20Z,-2.10342,29.77558,1950,11.2,23.1,0,27.9
RW-01,101,2027-01-05T08:10:25Z,-2.10239,29.77609,1950,11.4,22.9,0,27.9
RW-01,101,2027-01-05T08:10:30Z,-2.10135,29.77660,1950,11.4,23.4,0,27.9
RW-01,101,2027-01-05T08:10:35Z,-2.10030,29.77710,1950,11.2,23.2,0,27.5
RW-01,101,2027-01-05T08:10:40Z,-2.09927,29.77760,1950,11.2,23.0,0,28.0
RW-01,101,2027-01-05T08:10:45Z,-2.09824,29.77811,1950,11.5,22.7,0,27.6
RW-01,101,2027-01-05T08:10:50Z,-2.09721,29.77862,1950,11.7,23.1,0,27.9
RW-01,101,2027-01-05T08:10:55Z,-2.09617,29.77914,1950,11.4,23.5,0,27.8
RW-01,101,2027-01-05T08:11:00Z,-2.09511,29.77966,1950,12.1,23.7,0,27.9
RW-01,101,2027-01-05T08:11:05Z,-2.09403,29.78018,1950,11.6,23.9,0,28.2
RW-01,101,2027-01-05T08:11:10Z,-2.09296,29.78070,1950,11.6,23.7,0,28.6
RW-01,101,2027-01-05T08:11:15Z,-2.09188,29.78123,1950,11.5,24.4,0,28.6
RW-01,101,2027-01-05T08:11:20Z,-2.09080,29.78176,1950,11.8,23.2,0,27.6
RW-01,101,2027-01-05T08:11:25Z,-2.08975,29.78229,1950,11.5,23.4,0,28.4
RW-01,101,2027-01-05T08:11:30Z,-2.08868,29.78282,1950,12.1,24.2,0,28.4
RW-01,101,2027-01-05T08:11:35Z,-2.08758,29.78335,1950,12.0,24.5,0,28.5
RW-01,101,2027-01-05T08:11:40Z,-2.08647,29.78389,1950,11.8,24.5,0,28.0
RW-01,101,2027-01-05T08:11:45Z,-2.08537,29.78443,1950,12.1,24.2,0,27.6
RW-01,101,2027-01-05T08:11:50Z,-2.08428,29.78496,1950,11.8,24.6,0,28.4
RW-01,101,2027-01-05T08:11:55Z,-2.08318,29.78550,1950,11.6,24.2,0,28.0
RW-01,101,2027-01-05T08:12:00Z,-2.08211,29.78603,1950,11.7,23.8,0,28.1
RW-01,101,2027-01-05T08:12:05Z,-2.08106,29.78654,1950,11.6,23.4,0,27.8
RW-01,101,2027-01-05T08:12:10Z,-2.08000,29.78706,1950,11.3,23.6,0,28.3
RW-01,101,2027-01-05T08:12:15Z,-2.07892,29.78759,1950,11.5,24.0,0,28.1
RW-01,101,2027-01-05T08:12:20Z,-2.07784,29.78811,1950,11.6,23.9,0,28.5
RW-01,101,2027-01-05T08:12:25Z,-2.07677,29.78863,1950,11.7,23.9,0,28.0
RW-01,101,2027-01-05T08:12:30Z,-2.07570,29.78917,1950,11.7,24.0,0,28.3
RW-02,102,2027-01-05T08:07:00Z,-2.07400,29.79000,1800,18.0,16.7,2.5,30.3
RW-02,102,2027-01-05T08:07:05Z,-2.07339,29.79088,1812,20.3,12.2,2.5,30.3
RW-02,102,2027-01-05T08:07:10Z,-2.07284,29.79180,1825,20.5,12.6,2.5,30.4
RW-02,102,2027-01-05T08:07:15Z,-2.07228,29.79273,1838,20.6,11.9,2.5,30.2
RW-02,102,2027-01-05T08:07:20Z,-2.07173,29.79365,1850,20.7,12.3,2.5,30.1
RW-02,102,2027-01-05T08:07:25Z,-2.07119,29.79457,1862,20.0,12.0,2.5,30.6
RW-02,102,2027-01-05T08:07:30Z,-2.07065,29.79547,1875,19.8,12.3,2.5,30.3
RW-02,102,2027-01-05T08:07:35Z,-2.07011,29.79635,1888,19.5,12.5,2.5,30.3
RW-02,102,2027-01-05T08:07:40Z,-2.06957,29.79724,1900,19.8,11.9,2.5,30.4
RW-02,102,2027-01-05T08:07:45Z,-2.06904,29.79813,1912,19.7,11.9,2.5,30.1
RW-02,102,2027-01-05T08:07:50Z,-2.06850,29.79901,1925,19.3,11.8,2.5,30.6
RW-02,102,2027-01-05T08:07:55Z,-2.06798,29.79990,1938,19.8,11.7,2.5,30.4
RW-02,102,2027-01-05T08:08:00Z,-2.06745,29.80079,1950,20.3,12.0,0,30.0
RW-02,102,2027-01-05T08:08:05Z,-2.06690,29.80171,1950,19.9,12.1,0,30.6
RW-02,102,2027-01-05T08:08:10Z,-2.06636,29.80262,1950,20.5,12.1,0,30.5
RW-02,102,2027-01-05T08:08:15Z,-2.06581,29.80354,1950,20.3,12.0,0,30.3
RW-02,102,2027-01-05T08:08:20Z,-2.06527,29.80445,1950,20.3,12.4,0,30.7
RW-02,102,2027-01-05T08:08:25Z,-2.06472,29.80537,1950,20.3,12.5,0,30.4
RW-02,102,2027-01-05T08:08:30Z,-2.06418,29.80628,1950,20.4,11.9,0,30.4
RW-02,102,2027-01-05T08:08:35Z,-2.06363,29.80719,1950,20.3,12.2,0,30.5
RW-02,102,2027-01-05T08:08:40Z,-2.06310,29.80810,1950,19.8,11.9,0,30.2
RW-02,102,2027-01-05T08:08:45Z,-2.06256,29.80900,1950,20.3,12.2,0,30.3
RW-02,102,2027-01-05T08:08:50Z,-2.06202,29.80991,1950,19.7,12.2,0,30.1
RW-02,102,2027-01-05T08:08:55Z,-2.06148,29.81080,1950,20.0,12.2,0,29.9
RW-02,102,2027-01-05T08:09:00Z,-2.06093,29.81169,1950,20.0,12.2,0,30.4
RW-02,102,2027-01-05T08:09:05Z,-2.06040,29.81260,1950,20.5,11.9,0,30.4
RW-02,102,2027-01-05T08:09:10Z,-2.05985,29.81352,1950,20.4,12.0,0,30.0
RW-02,102,2027-01-05T08:09:15Z,-2.05930,29.81445,1950,20.7,12.7,0,29.8
RW-02,102,2027-01-05T08:09:20Z,-2.05874,29.81539,1950,20.9,12.4,0,30.7
RW-02,102,2027-01-05T08:09:25Z,-2.05817,29.81634,1950,21.0,12.3,0,29.9
RW-02,102,2027-01-05T08:09:30Z,-2.05761,29.81729,1950,21.3,12.8,0,30.1
RW-02,102,2027-01-05T08:09:35Z,-2.05704,29.81824,1950,20.9,12.6,0,30.5
RW-02,102,2027-01-05T08:09:40Z,-2.05646,29.81917,1950,20.9,12.5,0,30.1
RW-02,102,2027-01-05T08:09:45Z,-2.05590,29.82011,1950,21.2,12.4,0,29.7
RW-02,102,2027-01-05T08:09:50Z,-2.05535,29.82106,1950,20.9,12.9,0,30.0
RW-02,102,2027-01-05T08:09:55Z,-2.05478,29.82201,1950,21.2,12.8,0,30.0
RW-02,102,2027-01-05T08:10:00Z,-2.05421,29.82295,1950,20.9,12.5,0,30.1
RW-02,102,2027-01-05T08:10:05Z,-2.05365,29.82389,1950,21.2,12.9,0,30.1
RW-02,102,2027-01-05T08:10:10Z,-2.05309,29.82484,1950,21.1,12.6,0,30.4
RW-02,102,2027-01-05T08:10:15Z,-2.05252,29.82579,1950,20.7,12.4,0,30.4
RW-02,102,2027-01-05T08:10:20Z,-2.05197,29.82670,1950,19.9,12.1,0,30.1
RW-02,102,2027-01-05T08:10:25Z,-2.05143,29.82761,1950,20.0,11.7,0,30.5
RW-02,102,2027-01-05T08:10:30Z,-2.05090,29.82850,1950,20.0,11.8,0,30.3
RW-02,102,2027-01-05T08:10:35Z,-2.05058,29.82944,1950,21.0,-4.6,0,30.1
RW-02,102,2027-01-05T08:10:40Z,-2.05104,29.83029,1950,17.7,-13.0,0,30.1
RW-02,102,2027-01-05T08:10:45Z,-2.05163,29.83109,1950,17.5,-13.3,0,29.8
RW-02,102,2027-01-05T08:10:50Z,-2.05222,29.83187,1950,17.1,-13.1,0,30.0
RW-02,102,2027-01-05T08:10:55Z,-2.05280,29.83263,1950,17.1,-12.7,0,30.6
RW-02,102,2027-01-05T08:11:00Z,-2.05338,29.83341,1950,17.6,-13.0,0,30.1
RW-02,102,2027-01-05T08:11:05Z,-2.05398,29.83420,1950,17.9,-13.8,0,30.2
RW-02,102,2027-01-05T08:11:10Z,-2.05459,29.83501,1950,18.0,-13.8,0,30.8
RW-02,102,2027-01-05T08:11:15Z,-2.05522,29.83584,1950,18.7,-14.2,0,30.0
RW-02,102,2027-01-05T08:11:20Z,-2.05585,29.83668,1950,18.6,-14.1,0,30.7
RW-02,102,2027-01-05T08:11:25Z,-2.05647,29.83750,1950,17.7,-13.3,0,29.8
RW-02,102,2027-01-05T08:11:30Z,-2.05709,29.83831,1950,18.1,-13.9,0,30.8
RW-02,102,2027-01-05T08:11:35Z,-2.05771,29.83914,1950,18.7,-14.0,0,30.3
RW-02,102,2027-01-05T08:11:40Z,-2.05834,29.83996,1950,18.3,-13.7,0,30.5
RW-02,102,2027-01-05T08:11:45Z,-2.05895,29.84078,1950,18.2,-13.6,0,29.8
RW-02,102,2027-01-05T08:11:50Z,-2.05957,29.84160,1950,18.0,-13.8,0,30.3
RW-02,102,2027-01-05T08:11:55Z,-2.06018,29.84240,1950,18.0,-13.2,0,29.9
RW-02,102,2027-01-05T08:12:00Z,-2.06078,29.84319,1950,17.7,-13.2,0,30.6
RW-02,102,2027-01-05T08:12:05Z,-2.06138,29.84398,1950,17.8,-13.5,0,30.7
RW-02,102,2027-01-05T08:12:10Z,-2.06199,29.84479,1950,17.8,-13.2,0,30.6
RW-02,102,2027-01-05T08:12:15Z,-2.06259,29.84558,1950,17.6,-13.5,0,30.1
RW-02,102,2027-01-05T08:12:20Z,-2.06319,29.84636,1950,17.1,-12.8,0,30.0
RW-02,102,2027-01-05T08:12:25Z,-2.06378,29.84714,1950,17.3,-12.8,0,30.4
RW-02,102,2027-01-05T08:12:30Z,-2.06437,29.84792,1950,17.4,-13.3,0,30.2
RW-02,102,2027-01-05T08:12:35Z,-2.06495,29.84870,1950,17.5,-13.1,0,30.0
RW-02,102,2027-01-05T08:12:40Z,-2.06554,29.84948,1950,17.5,-13.7,0,30.2
RW-02,102,2027-01-05T08:12:45Z,-2.06614,29.85028,1950,18.0,-13.8,0,30.4
RW-02,102,2027-01-05T08:12:50Z,-2.06676,29.85110,1950,18.3,-14.1,0,30.0
RW-02,102,2027-01-05T08:12:55Z,-2.06739,29.85194,1950,18.6,-13.7,0,30.6
RW-02,102,2027-01-05T08:13:00Z,-2.06800,29.85277,1950,18.3,-13.6,0,29.7
RW-02,102,2027-01-05T08:13:05Z,-2.06863,29.85359,1950,18.1,-14.2,0,30.7
RW-02,102,2027-01-05T08:13:10Z,-2.06926,29.85442,1950,18.3,-14.2,0,29.8
RW-02,102,2027-01-05T08:13:15Z,-2.06989,29.85525,1950,18.4,-13.8,0,30.7
RW-02,102,2027-01-05T08:13:20Z,-2.07051,29.85606,1950,18.0,-13.7,0,30.4
RW-02,102,2027-01-05T08:13:25Z,-2.07113,29.85688,1950,17.9,-14.1,0,30.3
RW-02,102,2027-01-05T08:13:30Z,-2.07175,29.85770,1950,18.0,-14.0,0,29.8
RW-02,102,2027-01-05T08:13:35Z,-2.07237,29.85851,1950,17.9,-13.4,0,30.4
RW-02,102,2027-01-05T08:13:40Z,-2.07298,29.85931,1950,17.8,-13.3,0,30.4
RW-02,102,2027-01-05T08:13:45Z,-2.07355,29.86009,1950,17.3,-12.8,0,30.2
RW-02,102,2027-01-05T08:13:50Z,-2.07412,29.86086,1950,16.8,-13.1,0,30.2
RW-02,102,2027-01-05T08:13:55Z,-2.07490,29.86146,1950,6.4,-22.6,0,30.1
RW-02,102,2027-01-05T08:14:00Z,-2.07600,29.86149,1950,-8.1,-25.4,0,30.6
RW-02,102,2027-01-05T08:14:05Z,-2.07710,29.86086,1950,-21.6,-20.9,0,30.4
RW-02,102,2027-01-05T08:14:10Z,-2.07785,29.85970,1950,-30.9,-9.9,0,29.8
RW-02,102,2027-01-05T08:14:15Z,-2.07804,29.85823,1950,-33.8,4.9,0,29.9
RW-02,102,2027-01-05T08:14:20Z,-2.07757,29.85679,1950,-28.6,18.7,0,30.0
RW-02,102,2027-01-05T08:14:25Z,-2.07655,29.85569,1950,-17.3,27.3,0,30.4
RW-02,102,2027-01-05T08:14:30Z,-2.07527,29.85514,1950,-3.6,28.9,0,30.4
RW-02,102,2027-01-05T08:14:35Z,-2.07403,29.85524,1950,10.1,24.1,0,30.4
RW-02,102,2027-01-05T08:14:40Z,-2.07313,29.85587,1950,18.9,13.5,0,30.5
RW-02,102,2027-01-05T08:14:45Z,-2.07279,29.85679,1950,21.6,-1.2,0,30.2
RW-02,102,2027-01-05T08:14:50Z,-2.07309,29.85770,1950,16.4,-14.6,0,30.1
RW-02,102,2027-01-05T08:14:55Z,-2.07394,29.85826,1950,5.3,-24.2,0,30.3
RW-02,102,2027-01-05T08:15:00Z,-2.07510,29.85824,1950,-9.1,-26.5,0,29.9
RW-02,102,2027-01-05T08:15:05Z,-2.07621,29.85757,1950,-23.0,-20.6,0,30.2
RW-02,102,2027-01-05T08:15:10Z,-2.07695,29.85635,1950,-31.9,-9.5,0,30.7
RW-02,102,2027-01-05T08:15:15Z,-2.07701,29.85484,1950,-33.1,11.3,0,30.3
RW-02,102,2027-01-05T08:15:20Z,-2.07619,29.85354,1950,-23.7,24.4,0,30.2
RW-02,102,2027-01-05T08:15:25Z,-2.07507,29.85250,1950,-22.7,25.1,0,30.4
RW-02,102,2027-01-05T08:15:30Z,-2.07395,29.85147,1950,-22.5,25.3,0,30.2
RW-02,102,2027-01-05T08:15:35Z,-2.07281,29.85045,1950,-23.1,25.3,0,30.1
RW-02,102,2027-01-05T08:15:40Z,-2.07168,29.84944,1950,-21.9,24.8,0,30.5
RW-02,102,2027-01-05T08:15:45Z,-2.07058,29.84844,1950,-21.9,24.2,0,30.0
RW-02,102,2027-01-05T08:15:50Z,-2.06948,29.84746,1950,-22.2,24.9,0,30.2
RW-02,102,2027-01-05T08:15:55Z,-2.06837,29.84647,1950,-22.3,25.2,0,30.4
RW-02,102,2027-01-05T08:16:00Z,-2.06725,29.84547,1950,-22.6,25.2,0,30.5
RW-02,102,2027-01-05T08:16:05Z,-2.06612,29.84445,1950,-22.4,24.5,0,30.4
RW-02,102,2027-01-05T08:16:10Z,-2.06501,29.84345,1950,-22.1,24.9,0,29.9
RW-02,102,2027-01-05T08:16:15Z,-2.06391,29.84245,1950,-22.2,24.8,0,30.1
RW-02,102,2027-01-05T08:16:20Z,-2.06279,29.84145,1950,-22.3,25.2,0,29.7
RW-02,102,2027-01-05T08:16:25Z,-2.06167,29.84045,1950,-22.0,24.9,0,30.2
RW-02,102,2027-01-05T08:16:30Z,-2.06055,29.83945,1950,-22.3,25.0,0,30.3
RW-02,102,2027-01-05T08:16:35Z,-2.05942,29.83844,1950,-22.5,25.2,0,30.3
RW-02,102,2027-01-05T08:16:40Z,-2.05830,29.83743,1950,-22.4,24.4,0,30.2
RW-02,102,2027-01-05T08:16:45Z,-2.05720,29.83644,1950,-21.6,24.4,0,30.3
RW-02,102,2027-01-05T08:16:50Z,-2.05612,29.83547,1950,-21.5,23.8,0,30.3
RW-02,102,2027-01-05T08:16:55Z,-2.05504,29.83450,1950,-21.5,24.0,0,30.1
RW-02,102,2027-01-05T08:17:00Z,-2.05397,29.83355,1950,-21.2,23.8,0,30.0
RW-02,102,2027-01-05T08:17:05Z,-2.05290,29.83259,1950,-21.5,24.1,0,30.0
RW-02,102,2027-01-05T08:17:10Z,-2.05181,29.83163,1950,-21.8,24.1,0,30.8
RW-02,102,2027-01-05T08:17:15Z,-2.05073,29.83064,1950,-25.3,21.6,0,30.4
RW-02,102,2027-01-05T08:17:20Z,-2.05008,29.82932,1950,-33.3,2.8,0,30.0
RW-02,102,2027-01-05T08:17:25Z,-2.05033,29.82788,1950,-28.6,-14.7,0,30.5
RW-02,102,2027-01-05T08:17:30Z,-2.05105,29.82662,1950,-27.0,-16.9,0,30.0
RW-02,102,2027-01-05T08:17:35Z,-2.05180,29.82540,1950,-27.2,-16.9,0,30.5
RW-02,102,2027-01-05T08:17:40Z,-2.05255,29.82418,1950,-26.7,-16.5,0,30.0
RW-02,102,2027-01-05T08:17:45Z,-2.05330,29.82297,1950,-27.0,-16.5,0,29.9
RW-02,102,2027-01-05T08:17:50Z,-2.05406,29.82177,1950,-26.5,-17.1,0,29.8
RW-02,102,2027-01-05T08:17:55Z,-2.05481,29.82057,1950,-26.3,-16.6,0,30.4
RW-02,102,2027-01-05T08:18:00Z,-2.05556,29.81938,1950,-26.6,-17.0,0,30.4
RW-02,102,2027-01-05T08:18:05Z,-2.05631,29.81818,1950,-26.2,-16.8,0,30.5
RW-02,102,2027-01-05T08:18:10Z,-2.05705,29.81700,1950,-26.5,-16.3,0,29.8
RW-02,102,2027-01-05T08:18:15Z,-2.05779,29.81581,1950,-26.2,-16.6,0,30.4
RW-02,102,2027-01-05T08:18:20Z,-2.05855,29.81463,1950,-26.3,-16.2,0,30.4
RW-02,102,2027-01-05T08:18:25Z,-2.05928,29.81345,1950,-26.4,-15.7,0,30.1
RW-02,102,2027-01-05T08:18:30Z,-2.06001,29.81227,1950,-26.0,-16.9,0,29.8
RW-02,102,2027-01-05T08:18:35Z,-2.06076,29.81109,1950,-26.3,-16.9,0,30.0
RW-02,102,2027-01-05T08:18:40Z,-2.06152,29.80991,1950,-26.4,-16.7,0,30.0
RW-02,102,2027-01-05T08:18:45Z,-2.06226,29.80871,1950,-27.0,-16.6,0,30.4
RW-02,102,2027-01-05T08:18:50Z,-2.06302,29.80751,1950,-27.1,-16.9,0,30.2
RW-02,102,2027-01-05T08:18:55Z,-2.06379,29.80629,1950,-27.6,-17.2,0,29.8
RW-02,102,2027-01-05T08:19:00Z,-2.06456,29.80506,1950,-27.3,-17.1,0,29.7
RW-02,102,2027-01-05T08:19:05Z,-2.06532,29.80383,1950,-26.7,-16.9,0,29.8
RW-02,102,2027-01-05T08:19:10Z,-2.06607,29.80263,1950,-26.3,-16.2,0,30.0
RW-02,102,2027-01-05T08:19:15Z,-2.06680,29.80144,1950,-26.1,-16.4,0,30.2
RW-02,102,2027-01-05T08:19:20Z,-2.06755,29.80027,1950,-25.7,-16.4,0,30.9
RW-02,102,2027-01-05T08:19:25Z,-2.06829,29.79910,1950,-26.3,-16.3,0,30.4
RW-02,102,2027-01-05T08:19:30Z,-2.06903,29.79791,1950,-26.3,-16.9,0,29.8
RW-02,102,2027-01-05T08:19:35Z,-2.06978,29.79672,1950,-26.4,-16.0,0,30.4
RW-02,102,2027-01-05T08:19:40Z,-2.07052,29.79553,1950,-26.7,-17.0,0,30.1
RW-02,102,2027-01-05T08:19:45Z,-2.07126,29.79433,1950,-26.3,-16.8,0,30.4
RW-02,102,2027-01-05T08:19:50Z,-2.07201,29.79314,1950,-26.4,-17.0,0,30.4
RW-02,102,2027-01-05T08:19:55Z,-2.07277,29.79196,1950,-26.6,-17.4,0,29.6
RW-03,103,2027-01-05T08:14:00Z,-2.07400,29.79000,1800,-27.0,-15.3,2.5,27.7
RW-03,103,2027-01-05T08:14:05Z,-2.07479,29.78887,1812,-23.6,-18.9,2.5,27.9
RW-03,103,2027-01-05T08:14:10Z,-2.07565,29.78781,1825,-23.6,-19.4,2.5,27.6
RW-03,103,2027-01-05T08:14:15Z,-2.07651,29.78675,1838,-23.6,-19.0,2.5,27.9
RW-03,103,2027-01-05T08:14:20Z,-2.07736,29.78567,1850,-24.0,-19.5,2.5,27.7
RW-03,103,2027-01-05T08:14:25Z,-2.07824,29.78460,1862,-24.2,-19.1,2.5,27.3
RW-03,103,2027-01-05T08:14:30Z,-2.07910,29.78350,1875,-24.3,-19.3,2.5,27.9
RW-03,103,2027-01-05T08:14:35Z,-2.07997,29.78241,1888,-24.1,-19.8,2.5,27.5
RW-03,103,2027-01-05T08:14:40Z,-2.08085,29.78132,1900,-24.1,-19.4,2.5,27.9
RW-03,103,2027-01-05T08:14:45Z,-2.08171,29.78025,1912,-23.5,-18.6,2.5,27.7
RW-03,103,2027-01-05T08:14:50Z,-2.08257,29.77918,1925,-24.3,-18.8,2.5,28.1
RW-03,103,2027-01-05T08:14:55Z,-2.08344,29.77811,1938,-23.9,-19.0,2.5,27.9
RW-03,103,2027-01-05T08:15:00Z,-2.08429,29.77703,1950,-24.1,-18.8,0,27.8
RW-03,103,2027-01-05T08:15:05Z,-2.08514,29.77597,1950,-23.9,-18.8,0,27.3
RW-03,103,2027-01-05T08:15:10Z,-2.08599,29.77489,1950,-23.7,-19.0,0,27.4
RW-03,103,2027-01-05T08:15:15Z,-2.08685,29.77384,1950,-23.4,-18.8,0,27.8
RW-03,103,2027-01-05T08:15:20Z,-2.08770,29.77278,1950,-23.4,-18.9,0,28.0
RW-03,103,2027-01-05T08:15:25Z,-2.08855,29.77174,1950,-23.1,-19.2,0,27.8
RW-03,103,2027-01-05T08:15:30Z,-2.08940,29.77070,1950,-23.4,-18.8,0,28.4
RW-03,103,2027-01-05T08:15:35Z,-2.09023,29.76964,1950,-23.9,-18.9,0,27.4
RW-03,103,2027-01-05T08:15:40Z,-2.09108,29.76858,1950,-23.8,-18.9,0,28.1
RW-03,103,2027-01-05T08:15:45Z,-2.09194,29.76751,1950,-23.6,-19.3,0,27.1
RW-03,103,2027-01-05T08:15:50Z,-2.09280,29.76646,1950,-23.5,-19.1,0,28.3
RW-03,103,2027-01-05T08:15:55Z,-2.09366,29.76540,1950,-23.8,-18.9,0,27.7
RW-03,103,2027-01-05T08:16:00Z,-2.09453,29.76432,1950,-24.1,-19.0,0,27.3
RW-03,103,2027-01-05T08:16:05Z,-2.09540,29.76324,1950,-24.0,-19.1,0,27.9
RW-03,103,2027-01-05T08:16:10Z,-2.09625,29.76216,1950,-23.4,-18.7,0,27.6
RW-03,103,2027-01-05T08:16:15Z,-2.09710,29.76110,1950,-23.5,-18.8,0,27.3
RW-03,103,2027-01-05T08:16:20Z,-2.09812,29.76039,1950,-3.8,-24.7,0,27.5
RW-03,103,2027-01-05T08:16:25Z,-2.09914,29.76058,1950,14.8,-16.6,0,27.1
RW-03,103,2027-01-05T08:16:30Z,-2.09957,29.76142,1950,21.6,-2.4,0,27.8
RW-03,103,2027-01-05T08:16:35Z,-2.09966,29.76239,1950,21.2,-1.6,0,27.7
RW-03,103,2027-01-05T08:16:40Z,-2.09974,29.76336,1950,21.5,-1.9,0,27.6
RW-03,103,2027-01-05T08:16:45Z,-2.09982,29.76432,1950,21.2,-2.0,0,27.8
RW-03,103,2027-01-05T08:16:50Z,-2.09990,29.76528,1950,21.3,-2.1,0,28.0
RW-03,103,2027-01-05T08:16:55Z,-2.09998,29.76623,1950,21.6,-1.5,0,27.7
RW-03,103,2027-01-05T08:17:00Z,-2.10006,29.76720,1950,21.6,-2.0,0,27.9
RW-03,103,2027-01-05T08:17:05Z,-2.10015,29.76818,1950,21.9,-1.9,0,27.9
RW-03,103,2027-01-05T08:17:10Z,-2.10022,29.76916,1950,21.5,-1.5,0,27.4
RW-03,103,2027-01-05T08:17:15Z,-2.10031,29.77013,1950,21.2,-1.6,0,27.9
RW-03,103,2027-01-05T08:17:20Z,-2.10038,29.77107,1950,20.9,-1.9,0,27.4
RW-03,103,2027-01-05T08:17:25Z,-2.10046,29.77201,1950,21.2,-1.9,0,27.9
RW-03,103,2027-01-05T08:17:30Z,-2.10053,29.77296,1950,20.8,-1.9,0,27.7
RW-03,103,2027-01-05T08:17:35Z,-2.10061,29.77390,1950,20.6,-1.5,0,27.5
RW-03,103,2027-01-05T08:17:40Z,-2.10068,29.77483,1950,21.3,-1.5,0,27.3
RW-03,103,2027-01-05T08:17:45Z,-2.10077,29.77579,1950,21.2,-1.9,0,28.5
RW-03,103,2027-01-05T08:17:50Z,-2.10083,29.77674,1950,20.9,-1.6,0,27.6
RW-03,103,2027-01-05T08:17:55Z,-2.10092,29.77770,1950,21.5,-1.9,0,27.4
RW-03,103,2027-01-05T08:18:00Z,-2.10100,29.77867,1950,22.2,-2.1,0,28.2
RW-03,103,2027-01-05T08:18:05Z,-2.10108,29.77967,1950,22.1,-1.7,0,27.2
RW-03,103,2027-01-05T08:18:10Z,-2.10117,29.78066,1950,21.7,-1.9,0,28.0
RW-03,103,2027-01-05T08:18:15Z,-2.10124,29.78164,1950,22.4,-1.8,0,28.2
RW-03,103,2027-01-05T08:18:20Z,-2.10133,29.78262,1950,21.7,-1.9,0,28.0
RW-03,103,2027-01-05T08:18:25Z,-2.10140,29.78362,1950,22.1,-1.9,0,27.7
RW-03,103,2027-01-05T08:18:30Z,-2.10148,29.78460,1950,21.6,-2.0,0,27.8
RW-03,103,2027-01-05T08:18:35Z,-2.10156,29.78558,1950,22.1,-2.2,0,27.4
RW-03,103,2027-01-05T08:18:40Z,-2.10165,29.78657,1950,22.1,-1.7,0,27.9
RW-03,103,2027-01-05T08:18:45Z,-2.10174,29.78757,1950,21.9,-2.0,0,27.7
RW-03,103,2027-01-05T08:18:50Z,-2.10183,29.78855,1950,21.8,-1.7,0,27.7
RW-03,103,2027-01-05T08:18:55Z,-2.10191,29.78954,1950,21.9,-1.6,0,27.6
RW-03,103,2027-01-05T08:19:00Z,-2.10199,29.79053,1950,21.7,-1.7,0,27.4
RW-03,103,2027-01-05T08:19:05Z,-2.10206,29.79151,1950,22.0,-2.0,0,27.3
RW-03,103,2027-01-05T08:19:10Z,-2.10215,29.79249,1950,22.0,-2.1,0,27.9
RW-03,103,2027-01-05T08:19:15Z,-2.10224,29.79349,1950,21.7,-2.1,0,28.4
RW-03,103,2027-01-05T08:19:20Z,-2.10232,29.79446,1950,21.6,-1.6,0,27.8
RW-03,103,2027-01-05T08:19:25Z,-2.10239,29.79542,1950,21.0,-1.3,0,27.4
RW-03,103,2027-01-05T08:19:30Z,-2.10247,29.79636,1950,20.8,-2.2,0,28.0
RW-03,103,2027-01-05T08:19:35Z,-2.10255,29.79732,1950,21.3,-1.6,0,27.8
RW-03,103,2027-01-05T08:19:40Z,-2.10263,29.79827,1950,21.3,-1.7,0,27.7
RW-03,103,2027-01-05T08:19:45Z,-2.10271,29.79923,1950,21.5,-2.1,0,27.9
RW-03,103,2027-01-05T08:19:50Z,-2.10279,29.80020,1950,21.9,-2.0,0,27.4
RW-03,103,2027-01-05T08:19:55Z,-2.10287,29.80120,1950,21.9,-1.8,0,27.7
RW-03,103,2027-01-05T08:20:00Z,-2.10296,29.80218,1950,21.6,-1.8,0,27.6
RW-03,103,2027-01-05T08:20:05Z,-2.10303,29.80316,1950,21.7,-1.8,0,27.6
RW-03,103,2027-01-05T08:20:10Z,-2.10310,29.80414,1950,21.8,-1.5,0,27.6
RW-03,103,2027-01-05T08:20:15Z,-2.10318,29.80511,1950,21.5,-1.8,0,27.9
RW-03,103,2027-01-05T08:20:20Z,-2.10326,29.80607,1950,21.1,-1.4,0,27.5
RW-03,103,2027-01-05T08:20:25Z,-2.10333,29.80702,1950,20.9,-1.9,0,27.4
RW-03,103,2027-01-05T08:20:30Z,-2.10342,29.80797,1950,21.6,-2.0,0,27.6
RW-03,103,2027-01-05T08:20:35Z,-2.10350,29.80896,1950,21.8,-1.7,0,28.0
RW-03,103,2027-01-05T08:20:40Z,-2.10358,29.80995,1950,22.0,-2.1,0,27.6
RW-03,103,2027-01-05T08:20:45Z,-2.10366,29.81095,1950,22.3,-1.8,0,27.6
RW-03,103,2027-01-05T08:20:50Z,-2.10374,29.81193,1950,21.5,-1.7,0,27.8
RW-03,103,2027-01-05T08:20:55Z,-2.10382,29.81289,1950,21.3,-2.2,0,27.7
RW-03,103,2027-01-05T08:21:00Z,-2.10393,29.81387,1950,20.7,-7.5,0,28.2
RW-03,103,2027-01-05T08:21:05Z,-2.10448,29.81468,1950,11.9,-18.9,0,28.1
RW-03,103,2027-01-05T08:21:10Z,-2.10545,29.81499,1950,-1.2,-24.6,0,27.5
RW-03,103,2027-01-05T08:21:15Z,-2.10657,29.81467,1950,-15.2,-23.9,0,27.5
RW-03,103,2027-01-05T08:21:20Z,-2.10752,29.81376,1950,-26.8,-15.0,0,27.9
RW-03,103,2027-01-05T08:21:25Z,-2.10797,29.81242,1950,-32.7,-1.5,0,27.6
RW-03,103,2027-01-05T08:21:30Z,-2.10778,29.81096,1950,-31.1,12.6,0,27.8
RW-03,103,2027-01-05T08:21:35Z,-2.10698,29.80969,1950,-22.8,23.8,0,27.6
RW-03,103,2027-01-05T08:21:40Z,-2.10578,29.80889,1950,-8.8,29.3,0,27.1
RW-03,103,2027-01-05T08:21:45Z,-2.10444,29.80875,1950,5.1,28.9,0,27.4
RW-03,103,2027-01-05T08:21:50Z,-2.10327,29.80921,1950,17.0,20.6,0,27.6
RW-03,103,2027-01-05T08:21:55Z,-2.10257,29.81009,1950,22.9,7.0,0,27.8
RW-03,103,2027-01-05T08:22:00Z,-2.10252,29.81112,1950,21.5,-7.7,0,27.4
RW-03,103,2027-01-05T08:22:05Z,-2.10310,29.81195,1950,12.8,-19.3,0,27.6
RW-03,103,2027-01-05T08:22:10Z,-2.10408,29.81230,1950,-0.5,-24.4,0,27.6
RW-03,103,2027-01-05T08:22:15Z,-2.10518,29.81200,1950,-15.7,-23.5,0,27.6
RW-03,103,2027-01-05T08:22:20Z,-2.10609,29.81105,1950,-29.3,-12.7,0,27.2
RW-03,103,2027-01-05T08:22:25Z,-2.10633,29.80960,1950,-34.3,3.4,0,27.3
RW-03,103,2027-01-05T08:22:30Z,-2.10611,29.80806,1950,-34.2,5.9,0,27.1
RW-03,103,2027-01-05T08:22:35Z,-2.10584,29.80654,1950,-33.8,5.3,0,27.9
RW-03,103,2027-01-05T08:22:40Z,-2.10559,29.80504,1950,-33.3,5.2,0,27.6
RW-03,103,2027-01-05T08:22:45Z,-2.10535,29.80355,1950,-33.5,4.8,0,28.2
RW-03,103,2027-01-05T08:22:50Z,-2.10511,29.80207,1950,-32.7,5.6,0,27.5
RW-03,103,2027-01-05T08:22:55Z,-2.10487,29.80060,1950,-33.2,5.3,0,27.6
RW-03,103,2027-01-05T08:23:00Z,-2.10462,29.79912,1950,-32.9,5.7,0,27.6
RW-03,103,2027-01-05T08:23:05Z,-2.10438,29.79764,1950,-33.1,5.5,0,28.0
RW-03,103,2027-01-05T08:23:10Z,-2.10413,29.79615,1950,-32.7,5.9,0,27.5
RW-03,103,2027-01-05T08:23:15Z,-2.10387,29.79467,1950,-32.8,5.5,0,27.9
RW-03,103,2027-01-05T08:23:20Z,-2.10362,29.79318,1950,-32.8,5.6,0,27.8
RW-03,103,2027-01-05T08:23:25Z,-2.10337,29.79171,1950,-33.3,5.7,0,27.3
RW-03,103,2027-01-05T08:23:30Z,-2.10312,29.79019,1950,-33.7,5.9,0,27.6
RW-03,103,2027-01-05T08:23:35Z,-2.10286,29.78866,1950,-34.0,5.7,0,27.8
RW-03,103,2027-01-05T08:23:40Z,-2.10261,29.78714,1950,-33.4,5.8,0,28.5
RW-03,103,2027-01-05T08:23:45Z,-2.10235,29.78564,1950,-33.7,5.8,0,27.3
RW-03,103,2027-01-05T08:23:50Z,-2.10209,29.78411,1950,-33.9,5.8,0,27.0
RW-03,103,2027-01-05T08:23:55Z,-2.10184,29.78260,1950,-33.3,5.8,0,27.9
RW-03,103,2027-01-05T08:24:00Z,-2.10159,29.78110,1950,-33.3,5.7,0,27.9
RW-03,103,2027-01-05T08:24:05Z,-2.10132,29.77960,1950,-33.7,5.8,0,27.6
RW-03,103,2027-01-05T08:24:10Z,-2.10106,29.77809,1950,-33.5,5.3,0,27.1
RW-03,103,2027-01-05T08:24:15Z,-2.10081,29.77658,1950,-33.5,5.7,0,27.7
RW-03,103,2027-01-05T08:24:20Z,-2.10055,29.77508,1950,-33.2,5.8,0,27.4
RW-03,103,2027-01-05T08:24:25Z,-2.10030,29.77359,1950,-33.1,6.1,0,28.5
RW-03,103,2027-01-05T08:24:30Z,-2.10003,29.77210,1950,-32.8,5.9,0,27.9
RW-03,103,2027-01-05T08:24:35Z,-2.09977,29.77062,1950,-33.3,5.6,0,27.6
RW-03,103,2027-01-05T08:24:40Z,-2.09953,29.76911,1950,-33.5,5.4,0,27.8
RW-03,103,2027-01-05T08:24:45Z,-2.09929,29.76761,1950,-33.3,5.7,0,27.4
RW-03,103,2027-01-05T08:24:50Z,-2.09902,29.76611,1950,-33.0,5.7,0,28.2
RW-03,103,2027-01-05T08:24:55Z,-2.09879,29.76462,1950,-33.0,5.0,0,27.3
RW-03,103,2027-01-05T08:25:00Z,-2.09855,29.76312,1950,-33.8,5.6,0,27.5
RW-03,103,2027-01-05T08:25:05Z,-2.09830,29.76162,1950,-33.1,6.0,0,27.4
RW-03,103,2027-01-05T08:25:10Z,-2.09782,29.76021,1950,-25.1,20.8,0,28.2
RW-03,103,2027-01-05T08:25:15Z,-2.09666,29.75938,1950,-6.3,30.4,0,27.4
RW-03,103,2027-01-05T08:25:20Z,-2.09537,29.75946,1950,12.6,23.9,0,27.6
RW-03,103,2027-01-05T08:25:25Z,-2.09454,29.76023,1950,20.0,14.2,0,27.8
RW-03,103,2027-01-05T08:25:30Z,-2.09391,29.76113,1950,20.3,13.5,0,27.8
RW-03,103,2027-01-05T08:25:35Z,-2.09330,29.76202,1950,19.6,13.1,0,27.9
RW-03,103,2027-01-05T08:25:40Z,-2.09269,29.76290,1950,18.9,13.8,0,27.7
RW-03,103,2027-01-05T08:25:45Z,-2.09209,29.76378,1950,19.8,13.3,0,27.8
RW-03,103,2027-01-05T08:25:50Z,-2.09148,29.76467,1950,19.8,13.9,0,27.7
RW-03,103,2027-01-05T08:25:55Z,-2.09086,29.76556,1950,20.0,13.8,0,28.0
RW-03,103,2027-01-05T08:26:00Z,-2.09024,29.76645,1950,20.1,13.0,0,27.8
RW-03,103,2027-01-05T08:26:05Z,-2.08963,29.76735,1950,19.6,14.2,0,27.5
RW-03,103,2027-01-05T08:26:10Z,-2.08901,29.76825,1950,19.9,13.7,0,27.7
RW-03,103,2027-01-05T08:26:15Z,-2.08839,29.76915,1950,20.0,13.8,0,27.4
RW-03,103,2027-01-05T08:26:20Z,-2.08776,29.77006,1950,20.6,13.9,0,28.1
RW-03,103,2027-01-05T08:26:25Z,-2.08712,29.77100,1950,21.2,14.3,0,28.3
RW-03,103,2027-01-05T08:26:30Z,-2.08647,29.77194,1950,21.3,15.0,0,28.2
RW-03,103,2027-01-05T08:26:35Z,-2.08580,29.77289,1950,21.2,14.4,0,27.3
RW-03,103,2027-01-05T08:26:40Z,-2.08516,29.77383,1950,20.8,14.4,0,28.4
RW-03,103,2027-01-05T08:26:45Z,-2.08451,29.77477,1950,20.6,14.4,0,28.1
RW-03,103,2027-01-05T08:26:50Z,-2.08387,29.77569,1950,20.4,13.6,0,27.4
RW-03,103,2027-01-05T08:26:55Z,-2.08323,29.77661,1950,20.6,14.1,0,27.5
RW-03,103,2027-01-05T08:27:00Z,-2.08259,29.77754,1950,20.4,14.2,0,27.9
RW-03,103,2027-01-05T08:27:05Z,-2.08195,29.77847,1950,20.0,13.9,0,27.3
RW-03,103,2027-01-05T08:27:10Z,-2.08132,29.77937,1950,20.2,13.8,0,27.7
RW-03,103,2027-01-05T08:27:15Z,-2.08070,29.78028,1950,19.9,13.3,0,27.9
RW-03,103,2027-01-05T08:27:20Z,-2.08010,29.78117,1950,19.6,13.4,0,27.5
RW-03,103,2027-01-05T08:27:25Z,-2.07949,29.78205,1950,19.6,13.4,0,27.7
RW-03,103,2027-01-05T08:27:30Z,-2.07888,29.78293,1950,19.5,13.8,0,27.4
RW-03,103,2027-01-05T08:27:35Z,-2.07826,29.78381,1950,19.8,13.8,0,27.7
RW-03,103,2027-01-05T08:27:40Z,-2.07764,29.78469,1950,19.8,13.5,0,27.6
RW-03,103,2027-01-05T08:27:45Z,-2.07704,29.78558,1950,19.3,13.6,0,27.4
RW-03,103,2027-01-05T08:27:50Z,-2.07645,29.78645,1950,19.4,13.4,0,27.7
RW-03,103,2027-01-05T08:27:55Z,-2.07584,29.78732,1950,19.7,13.7,0,27.8
RW-03,103,2027-01-05T08:28:00Z,-2.07524,29.78820,1950,19.7,13.7,0,27.7
RW-01,104,2027-01-05T08:21:00Z,-2.07400,29.79000,1800,18.2,16.3,2.5,28.1
RW-01,104,2027-01-05T08:21:05Z,-2.07339,29.79088,1812,20.6,11.9,2.5,28.7
RW-01,104,2027-01-05T08:21:10Z,-2.07285,29.79180,1825,20.3,12.5,2.5,28.5
RW-01,104,2027-01-05T08:21:15Z,-2.07229,29.79272,1838,20.8,12.7,2.5,28.5
RW-01,104,2027-01-05T08:21:20Z,-2.07173,29.79365,1850,21.0,12.0,2.5,28.3
RW-01,104,2027-01-05T08:21:25Z,-2.07117,29.79457,1862,20.8,12.3,2.5,27.8
RW-01,104,2027-01-05T08:21:30Z,-2.07061,29.79550,1875,20.9,12.5,2.5,28.2
RW-01,104,2027-01-05T08:21:35Z,-2.07006,29.79644,1888,21.3,12.5,2.5,27.7
RW-01,104,2027-01-05T08:21:40Z,-2.06947,29.79741,1900,21.7,13.5,2.5,27.9
RW-01,104,2027-01-05T08:21:45Z,-2.06888,29.79839,1912,22.1,13.1,2.5,28.6
RW-01,104,2027-01-05T08:21:50Z,-2.06830,29.79937,1925,21.6,12.6,2.5,28.3
RW-01,104,2027-01-05T08:21:55Z,-2.06773,29.80033,1938,21.4,12.8,2.5,28.1
RW-01,104,2027-01-05T08:22:00Z,-2.06716,29.80130,1950,21.7,13.0,0,27.9
RW-01,104,2027-01-05T08:22:05Z,-2.06657,29.80227,1950,21.6,13.0,0,28.0
RW-01,104,2027-01-05T08:22:10Z,-2.06600,29.80324,1950,21.1,12.5,0,27.3
RW-01,104,2027-01-05T08:22:15Z,-2.06544,29.80417,1950,20.3,12.3,0,28.3
RW-01,104,2027-01-05T08:22:20Z,-2.06490,29.80508,1950,20.6,12.2,0,27.7
RW-01,104,2027-01-05T08:22:25Z,-2.06435,29.80600,1950,20.0,12.5,0,28.1
RW-01,104,2027-01-05T08:22:30Z,-2.06380,29.80691,1950,20.4,12.4,0,27.9
RW-01,104,2027-01-05T08:22:35Z,-2.06324,29.80784,1950,20.7,12.3,0,27.8
RW-01,104,2027-01-05T08:22:40Z,-2.06269,29.80876,1950,20.7,12.2,0,27.8
RW-01,104,2027-01-05T08:22:45Z,-2.06214,29.80970,1950,21.0,12.3,0,28.0
RW-01,104,2027-01-05T08:22:50Z,-2.06159,29.81063,1950,20.7,13.1,0,27.7
RW-01,104,2027-01-05T08:22:55Z,-2.06102,29.81156,1950,20.5,12.6,0,28.1
RW-01,104,2027-01-05T08:23:00Z,-2.06046,29.81247,1950,20.3,12.0,0,28.2
RW-01,104,2027-01-05T08:23:05Z,-2.05992,29.81339,1950,20.1,12.4,0,27.8
RW-01,104,2027-01-05T08:23:10Z,-2.05938,29.81429,1950,20.1,12.2,0,28.1
RW-01,104,2027-01-05T08:23:15Z,-2.05883,29.81520,1950,20.6,12.2,0,28.0
RW-01,104,2027-01-05T08:23:20Z,-2.05828,29.81613,1950,20.9,12.2,0,27.5
RW-01,104,2027-01-05T08:23:25Z,-2.05773,29.81706,1950,20.4,11.8,0,28.0
RW-01,104,2027-01-05T08:23:30Z,-2.05719,29.81797,1950,19.9,11.9,0,28.1
RW-01,104,2027-01-05T08:23:35Z,-2.05666,29.81887,1950,20.1,11.8,0,28.0
RW-01,104,2027-01-05T08:23:40Z,-2.05613,29.81977,1950,20.1,11.9,0,28.3
RW-01,104,2027-01-05T08:23:45Z,-2.05557,29.82070,1950,20.8,12.4,0,28.3
RW-01,104,2027-01-05T08:23:50Z,-2.05501,29.82163,1950,20.4,11.9,0,27.9
RW-01,104,2027-01-05T08:23:55Z,-2.05447,29.82254,1950,20.1,12.3,0,28.0
RW-01,104,2027-01-05T08:24:00Z,-2.05393,29.82344,1950,19.6,12.1,0,27.4
RW-01,104,2027-01-05T08:24:05Z,-2.05339,29.82432,1950,19.4,11.7,0,27.8
RW-01,104,2027-01-05T08:24:10Z,-2.05287,29.82520,1950,19.7,11.6,0,28.1
RW-01,104,2027-01-05T08:24:15Z,-2.05234,29.82609,1950,20.2,11.8,0,28.0
RW-01,104,2027-01-05T08:24:20Z,-2.05179,29.82702,1950,20.5,11.8,0,28.4
RW-01,104,2027-01-05T08:24:25Z,-2.05125,29.82794,1950,19.9,12.7,0,27.7
RW-01,104,2027-01-05T08:24:30Z,-2.05069,29.82884,1950,21.3,8.1,0,27.7
RW-01,104,2027-01-05T08:24:35Z,-2.05071,29.82979,1950,18.0,-11.5,0,27.9
RW-01,104,2027-01-05T08:24:40Z,-2.05128,29.83059,1950,17.5,-13.6,0,27.6
RW-01,104,2027-01-05T08:24:45Z,-2.05188,29.83139,1950,17.7,-13.4,0,27.9
RW-01,104,2027-01-05T08:24:50Z,-2.05247,29.83217,1950,17.2,-12.9,0,28.1
RW-01,104,2027-01-05T08:24:55Z,-2.05305,29.83294,1950,17.6,-13.0,0,27.9
RW-01,104,2027-01-05T08:25:00Z,-2.05364,29.83373,1950,17.6,-13.2,0,28.7
RW-01,104,2027-01-05T08:25:05Z,-2.05422,29.83451,1950,17.5,-12.9,0,27.9
RW-01,104,2027-01-05T08:25:10Z,-2.05481,29.83529,1950,17.1,-13.5,0,28.0
RW-01,104,2027-01-05T08:25:15Z,-2.05541,29.83609,1950,17.8,-13.7,0,27.7
RW-01,104,2027-01-05T08:25:20Z,-2.05601,29.83688,1950,17.5,-13.3,0,27.9
RW-01,104,2027-01-05T08:25:25Z,-2.05662,29.83766,1950,17.5,-13.5,0,28.4
RW-01,104,2027-01-05T08:25:30Z,-2.05722,29.83846,1950,17.8,-13.8,0,28.4
RW-01,104,2027-01-05T08:25:35Z,-2.05783,29.83926,1950,17.6,-13.4,0,28.2
RW-01,104,2027-01-05T08:25:40Z,-2.05843,29.84006,1950,17.8,-13.4,0,28.1
RW-01,104,2027-01-05T08:25:45Z,-2.05903,29.84087,1950,17.5,-13.3,0,28.0
RW-01,104,2027-01-05T08:25:50Z,-2.05962,29.84165,1950,17.5,-13.0,0,27.7
RW-01,104,2027-01-05T08:25:55Z,-2.06020,29.84243,1950,17.5,-13.2,0,28.0
RW-01,104,2027-01-05T08:26:00Z,-2.06081,29.84324,1950,17.9,-13.4,0,28.4
RW-01,104,2027-01-05T08:26:05Z,-2.06142,29.84405,1950,18.2,-14.0,0,27.8
RW-01,104,2027-01-05T08:26:10Z,-2.06204,29.84488,1950,18.3,-14.4,0,28.1
RW-01,104,2027-01-05T08:26:15Z,-2.06268,29.84570,1950,18.8,-13.8,0,27.5
RW-01,104,2027-01-05T08:26:20Z,-2.06331,29.84654,1950,18.1,-14.1,0,28.0
RW-01,104,2027-01-05T08:26:25Z,-2.06392,29.84735,1950,17.2,-13.5,0,28.2
RW-01,104,2027-01-05T08:26:30Z,-2.06452,29.84813,1950,17.6,-13.4,0,27.8
RW-01,104,2027-01-05T08:26:35Z,-2.06511,29.84892,1950,17.4,-13.2,0,28.3
RW-01,104,2027-01-05T08:26:40Z,-2.06571,29.84971,1950,17.3,-13.8,0,28.3
RW-01,104,2027-01-05T08:26:45Z,-2.06631,29.85050,1950,17.4,-13.4,0,28.3
RW-01,104,2027-01-05T08:26:50Z,-2.06690,29.85130,1950,18.0,-13.4,0,28.1
RW-01,104,2027-01-05T08:26:55Z,-2.06751,29.85210,1950,17.4,-13.5,0,27.8
RW-01,104,2027-01-05T08:27:00Z,-2.06811,29.85289,1950,17.8,-13.7,0,28.1
RW-01,104,2027-01-05T08:27:05Z,-2.06873,29.85370,1950,17.9,-13.5,0,27.7
RW-01,104,2027-01-05T08:27:10Z,-2.06933,29.85448,1950,17.1,-13.3,0,28.1
RW-01,104,2027-01-05T08:27:15Z,-2.06991,29.85524,1950,16.7,-12.5,0,27.7
RW-01,104,2027-01-05T08:27:20Z,-2.07047,29.85600,1950,16.8,-12.6,0,27.9
RW-01,104,2027-01-05T08:27:25Z,-2.07105,29.85675,1950,16.6,-12.5,0,28.6
RW-01,104,2027-01-05T08:27:30Z,-2.07163,29.85752,1950,17.2,-12.9,0,28.3
RW-01,104,2027-01-05T08:27:35Z,-2.07221,29.85829,1950,17.0,-13.1,0,28.4
RW-01,104,2027-01-05T08:27:40Z,-2.07280,29.85907,1950,17.7,-13.1,0,27.9
RW-01,104,2027-01-05T08:27:45Z,-2.07339,29.85985,1950,17.4,-13.0,0,28.1
RW-01,104,2027-01-05T08:27:50Z,-2.07397,29.86063,1950,17.3,-12.7,0,27.9
RW-01,104,2027-01-05T08:27:55Z,-2.07467,29.86133,1950,10.2,-21.5,0,28.5
RW-01,104,2027-01-05T08:28:00Z,-2.07575,29.86157,1950,-2.4,-26.4,0,27.7
RW-01,104,2027-01-05T08:28:05Z,-2.07691,29.86121,1950,-16.6,-23.4,0,27.9
RW-01,104,2027-01-05T08:28:10Z,-2.07784,29.86025,1950,-27.7,-14.6,0,28.1
RW-01,104,2027-01-05T08:28:15Z,-2.07825,29.85889,1950,-33.1,-1.0,0,27.9
RW-01,104,2027-01-05T08:28:20Z,-2.07802,29.85739,1950,-31.4,14.3,0,27.9
RW-01,104,2027-01-05T08:28:25Z,-2.07717,29.85614,1950,-21.4,24.9,0,27.6
RW-01,104,2027-01-05T08:28:30Z,-2.07593,29.85540,1950,-8.2,30.4,0,28.6
RW-01,104,2027-01-05T08:28:35Z,-2.07459,29.85531,1950,6.7,27.3,0,28.1
RW-01,104,2027-01-05T08:28:40Z,-2.07352,29.85583,1950,18.1,18.5,0,27.7
RW-01,104,2027-01-05T08:28:45Z,-2.07293,29.85676,1950,22.9,5.1,0,28.1
RW-01,104,2027-01-05T08:28:50Z,-2.07296,29.85777,1950,20.7,-9.2,0,27.9
RW-01,104,2027-01-05T08:28:55Z,-2.07359,29.85856,1950,11.6,-20.3,0,27.8
RW-01,104,2027-01-05T08:29:00Z,-2.07462,29.85884,1950,-2.2,-25.5,0,28.2
RW-01,104,2027-01-05T08:29:05Z,-2.07576,29.85848,1950,-15.9,-22.8,0,27.7
RW-01,104,2027-01-05T08:29:10Z,-2.07664,29.85754,1950,-27.2,-13.9,0,27.6
RW-01,104,2027-01-05T08:29:15Z,-2.07696,29.85617,1950,-33.0,4.5,0,27.8
RW-01,104,2027-01-05T08:29:20Z,-2.07641,29.85480,1950,-25.3,21.5,0,28.1
RW-01,104,2027-01-05T08:29:25Z,-2.07538,29.85373,1950,-23.1,24.2,0,28.6
RW-01,104,2027-01-05T08:29:30Z,-2.07429,29.85270,1950,-22.6,24.2,0,28.3
RW-01,104,2027-01-05T08:29:35Z,-2.07320,29.85168,1950,-22.9,24.4,0,27.9
RW-01,104,2027-01-05T08:29:40Z,-2.07209,29.85064,1950,-23.0,24.6,0,27.8
RW-01,104,2027-01-05T08:29:45Z,-2.07098,29.84961,1950,-23.1,24.7,0,28.1
RW-01,104,2027-01-05T08:29:50Z,-2.06988,29.84859,1950,-22.7,24.3,0,28.3
RW-01,104,2027-01-05T08:29:55Z,-2.06879,29.84756,1950,-22.5,24.0,0,28.0
RW-01,104,2027-01-05T08:30:00Z,-2.06772,29.84655,1950,-22.7,24.3,0,28.2
RW-01,104,2027-01-05T08:30:05Z,-2.06663,29.84554,1950,-22.3,24.8,0,28.3
RW-01,104,2027-01-05T08:30:10Z,-2.06554,29.84453,1950,-22.8,24.3,0,27.5
RW-01,104,2027-01-05T08:30:15Z,-2.06444,29.84351,1950,-22.9,24.2,0,28.1
RW-01,104,2027-01-05T08:30:20Z,-2.06334,29.84248,1950,-23.3,24.6,0,27.6
RW-01,104,2027-01-05T08:30:25Z,-2.06224,29.84143,1950,-23.3,24.6,0,27.8
RW-01,104,2027-01-05T08:30:30Z,-2.06113,29.84039,1950,-22.7,24.8,0,28.5
RW-01,104,2027-01-05T08:30:35Z,-2.06003,29.83936,1950,-23.1,24.6,0,27.4
RW-01,104,2027-01-05T08:30:40Z,-2.05893,29.83831,1950,-23.0,24.5,0,28.2
RW-01,104,2027-01-05T08:30:45Z,-2.05783,29.83728,1950,-23.2,24.6,0,27.7
RW-01,104,2027-01-05T08:30:50Z,-2.05671,29.83625,1950,-22.9,25.0,0,27.8
RW-01,104,2027-01-05T08:30:55Z,-2.05559,29.83522,1950,-22.9,24.4,0,28.0
RW-01,104,2027-01-05T08:31:00Z,-2.05448,29.83419,1950,-22.9,24.2,0,28.1
RW-01,104,2027-01-05T08:31:05Z,-2.05338,29.83318,1950,-22.9,24.6,0,28.0
RW-01,104,2027-01-05T08:31:10Z,-2.05229,29.83215,1950,-22.7,24.8,0,27.9
RW-01,104,2027-01-05T08:31:15Z,-2.05119,29.83113,1950,-22.0,24.1,0,28.1
RW-01,104,2027-01-05T08:31:20Z,-2.05027,29.82996,1950,-31.3,10.4,0,28.0
RW-01,104,2027-01-05T08:31:25Z,-2.05018,29.82852,1950,-29.9,-10.1,0,29.1
RW-01,104,2027-01-05T08:31:30Z,-2.05079,29.82728,1950,-26.0,-15.9,0,27.8
RW-01,104,2027-01-05T08:31:35Z,-2.05151,29.82611,1950,-26.2,-16.1,0,28.0
RW-01,104,2027-01-05T08:31:40Z,-2.05224,29.82494,1950,-26.2,-16.2,0,28.4
RW-01,104,2027-01-05T08:31:45Z,-2.05297,29.82376,1950,-26.2,-16.1,0,27.9
RW-01,104,2027-01-05T08:31:50Z,-2.05370,29.82259,1950,-26.2,-16.2,0,28.4
RW-01,104,2027-01-05T08:31:55Z,-2.05442,29.82140,1950,-26.5,-16.1,0,27.9
RW-01,104,2027-01-05T08:32:00Z,-2.05515,29.82022,1950,-26.2,-16.1,0,27.9
RW-01,104,2027-01-05T08:32:05Z,-2.05587,29.81905,1950,-25.8,-16.5,0,27.5
RW-01,104,2027-01-05T08:32:10Z,-2.05661,29.81788,1950,-26.4,-16.7,0,28.0
RW-01,104,2027-01-05T08:32:15Z,-2.05736,29.81669,1950,-26.2,-17.0,0,27.6
RW-01,104,2027-01-05T08:32:20Z,-2.05811,29.81550,1950,-26.6,-16.9,0,28.0
RW-01,104,2027-01-05T08:32:25Z,-2.05886,29.81430,1950,-26.4,-16.8,0,28.0
RW-01,104,2027-01-05T08:32:30Z,-2.05960,29.81311,1950,-26.6,-16.2,0,27.6
RW-01,104,2027-01-05T08:32:35Z,-2.06034,29.81192,1950,-26.5,-16.4,0,27.7
RW-01,104,2027-01-05T08:32:40Z,-2.06108,29.81073,1950,-26.2,-16.7,0,27.7
RW-01,104,2027-01-05T08:32:45Z,-2.06182,29.80955,1950,-26.2,-16.9,0,28.0
RW-01,104,2027-01-05T08:32:50Z,-2.06257,29.80836,1950,-26.5,-16.6,0,28.2
RW-01,104,2027-01-05T08:32:55Z,-2.06332,29.80715,1950,-27.1,-17.2,0,28.1
RW-01,104,2027-01-05T08:33:00Z,-2.06409,29.80593,1950,-27.6,-16.9,0,27.7
RW-01,104,2027-01-05T08:33:05Z,-2.06485,29.80471,1950,-26.7,-16.6,0,27.9
RW-01,104,2027-01-05T08:33:10Z,-2.06560,29.80350,1950,-26.8,-16.8,0,28.0
RW-01,104,2027-01-05T08:33:15Z,-2.06634,29.80230,1950,-27.0,-16.8,0,28.0
RW-01,104,2027-01-05T08:33:20Z,-2.06710,29.80111,1950,-26.5,-16.5,0,28.3
RW-01,104,2027-01-05T08:33:25Z,-2.06784,29.79991,1950,-26.8,-16.6,0,28.0
RW-01,104,2027-01-05T08:33:30Z,-2.06859,29.79869,1950,-27.1,-16.6,0,28.0
RW-01,104,2027-01-05T08:33:35Z,-2.06934,29.79748,1950,-27.2,-16.7,0,27.8
RW-01,104,2027-01-05T08:33:40Z,-2.07009,29.79627,1950,-26.9,-16.6,0,28.0
RW-01,104,2027-01-05T08:33:45Z,-2.07084,29.79506,1950,-26.6,-17.1,0,28.2
RW-01,104,2027-01-05T08:33:50Z,-2.07159,29.79387,1950,-26.0,-16.5,0,28.1
RW-01,104,2027-01-05T08:33:55Z,-2.07233,29.79269,1950,-26.4,-16.3,0,28.3
RW-01,104,2027-01-05T08:34:00Z,-2.07306,29.79150,1950,-26.1,-15.9,0,27.6
RW-02,105,2027-01-05T08:28:00Z,-2.07400,29.79000,1800,-27.0,-15.5,2.5,30.3
RW-02,105,2027-01-05T08:28:05Z,-2.07479,29.78887,1812,-24.0,-18.8,2.5,31.1
RW-02,105,2027-01-05T08:28:10Z,-2.07564,29.78779,1825,-23.9,-19.2,2.5,30.2
RW-02,105,2027-01-05T08:28:15Z,-2.07651,29.78671,1838,-24.6,-19.6,2.5,30.4
RW-02,105,2027-01-05T08:28:20Z,-2.07738,29.78561,1850,-24.1,-19.0,2.5,30.4
RW-02,105,2027-01-05T08:28:25Z,-2.07825,29.78453,1862,-23.8,-19.1,2.5,30.5
RW-02,105,2027-01-05T08:28:30Z,-2.07910,29.78348,1875,-23.7,-18.7,2.5,30.6
RW-02,105,2027-01-05T08:28:35Z,-2.07994,29.78242,1888,-23.3,-18.5,2.5,30.2
RW-02,105,2027-01-05T08:28:40Z,-2.08079,29.78138,1900,-23.6,-19.1,2.5,29.9
RW-02,105,2027-01-05T08:28:45Z,-2.08168,29.78032,1912,-24.2,-19.5,2.5,30.6
RW-02,105,2027-01-05T08:28:50Z,-2.08255,29.77922,1925,-24.4,-19.5,2.5,29.9
RW-02,105,2027-01-05T08:28:55Z,-2.08344,29.77812,1938,-24.6,-19.6,2.5,30.4
RW-02,105,2027-01-05T08:29:00Z,-2.08432,29.77702,1950,-24.2,-20.0,0,30.4
RW-02,105,2027-01-05T08:29:05Z,-2.08519,29.77594,1950,-23.9,-19.4,0,30.1
RW-02,105,2027-01-05T08:29:10Z,-2.08606,29.77488,1950,-23.9,-19.2,0,30.4
RW-02,105,2027-01-05T08:29:15Z,-2.08692,29.77380,1950,-24.1,-19.1,0,30.5
RW-02,105,2027-01-05T08:29:20Z,-2.08778,29.77272,1950,-23.5,-18.5,0,30.4
RW-02,105,2027-01-05T08:29:25Z,-2.08863,29.77166,1950,-23.7,-19.0,0,29.8
RW-02,105,2027-01-05T08:29:30Z,-2.08948,29.77059,1950,-24.0,-19.5,0,30.3
RW-02,105,2027-01-05T08:29:35Z,-2.09036,29.76951,1950,-24.1,-18.8,0,30.0
RW-02,105,2027-01-05T08:29:40Z,-2.09123,29.76842,1950,-24.3,-19.5,0,30.0
RW-02,105,2027-01-05T08:29:45Z,-2.09210,29.76734,1950,-24.4,-19.5,0,30.2
RW-02,105,2027-01-05T08:29:50Z,-2.09297,29.76624,1950,-23.9,-19.5,0,30.4
RW-02,105,2027-01-05T08:29:55Z,-2.09385,29.76517,1950,-24.0,-19.4,0,30.4
RW-02,105,2027-01-05T08:30:00Z,-2.09471,29.76409,1950,-23.9,-19.4,0,30.2
RW-02,105,2027-01-05T08:30:05Z,-2.09558,29.76301,1950,-24.3,-18.7,0,30.6
RW-02,105,2027-01-05T08:30:10Z,-2.09644,29.76193,1950,-23.6,-19.6,0,30.4
RW-02,105,2027-01-05T08:30:15Z,-2.09731,29.76086,1950,-20.5,-21.8,0,30.2
RW-02,105,2027-01-05T08:30:20Z,-2.09841,29.76030,1950,-0.1,-25.1,0,30.2
RW-02,105,2027-01-05T08:30:25Z,-2.09938,29.76066,1950,17.4,-14.1,0,30.6
RW-02,105,2027-01-05T08:30:30Z,-2.09972,29.76158,1950,22.3,-2.4,0,30.8
RW-02,105,2027-01-05T08:30:35Z,-2.09981,29.76259,1950,22.8,-1.9,0,30.4
RW-02,105,2027-01-05T08:30:40Z,-2.09989,29.76361,1950,22.3,-1.9,0,29.5
RW-02,105,2027-01-05T08:30:45Z,-2.09998,29.76461,1950,22.3,-1.6,0,30.2
RW-02,105,2027-01-05T08:30:50Z,-2.10005,29.76562,1950,22.3,-1.5,0,30.2
RW-02,105,2027-01-05T08:30:55Z,-2.10012,29.76661,1950,22.0,-1.7,0,30.4
RW-02,105,2027-01-05T08:31:00Z,-2.10020,29.76761,1950,22.4,-1.8,0,30.2
RW-02,105,2027-01-05T08:31:05Z,-2.10028,29.76863,1950,22.3,-1.7,0,29.8
RW-02,105,2027-01-05T08:31:10Z,-2.10036,29.76964,1950,23.2,-1.8,0,30.2
RW-02,105,2027-01-05T08:31:15Z,-2.10044,29.77068,1950,22.6,-2.1,0,30.0
RW-02,105,2027-01-05T08:31:20Z,-2.10052,29.77172,1950,23.4,-2.1,0,29.6
RW-02,105,2027-01-05T08:31:25Z,-2.10061,29.77275,1950,22.7,-1.9,0,30.5
RW-02,105,2027-01-05T08:31:30Z,-2.10070,29.77376,1950,22.1,-1.4,0,30.6
RW-02,105,2027-01-05T08:31:35Z,-2.10078,29.77476,1950,22.2,-1.9,0,30.3
RW-02,105,2027-01-05T08:31:40Z,-2.10087,29.77576,1950,22.4,-1.9,0,29.9
RW-02,105,2027-01-05T08:31:45Z,-2.10095,29.77678,1950,21.8,-1.8,0,30.4
RW-02,105,2027-01-05T08:31:50Z,-2.10102,29.77774,1950,21.3,-1.6,0,29.8
RW-02,105,2027-01-05T08:31:55Z,-2.10110,29.77870,1950,21.4,-1.9,0,30.7
RW-02,105,2027-01-05T08:32:00Z,-2.10118,29.77968,1950,21.6,-1.6,0,30.7
RW-02,105,2027-01-05T08:32:05Z,-2.10125,29.78066,1950,22.0,-1.8,0,29.9
RW-02,105,2027-01-05T08:32:10Z,-2.10132,29.78165,1950,21.9,-2.0,0,30.4
RW-02,105,2027-01-05T08:32:15Z,-2.10140,29.78263,1950,21.9,-1.9,0,29.5
RW-02,105,2027-01-05T08:32:20Z,-2.10148,29.78363,1950,22.1,-2.1,0,29.8
RW-02,105,2027-01-05T08:32:25Z,-2.10156,29.78462,1950,21.9,-1.6,0,30.4
RW-02,105,2027-01-05T08:32:30Z,-2.10165,29.78560,1950,22.2,-1.9,0,30.3
RW-02,105,2027-01-05T08:32:35Z,-2.10173,29.78660,1950,21.9,-1.9,0,29.9
RW-02,105,2027-01-05T08:32:40Z,-2.10181,29.78758,1950,21.4,-1.8,0,29.9
RW-02,105,2027-01-05T08:32:45Z,-2.10189,29.78855,1950,21.4,-2.0,0,30.7
RW-02,105,2027-01-05T08:32:50Z,-2.10197,29.78951,1950,21.2,-1.6,0,30.3
RW-02,105,2027-01-05T08:32:55Z,-2.10204,29.79049,1950,21.7,-1.9,0,30.2
RW-02,105,2027-01-05T08:33:00Z,-2.10212,29.79146,1950,21.4,-1.5,0,29.5
RW-02,105,2027-01-05T08:33:05Z,-2.10220,29.79242,1950,21.4,-1.8,0,30.7
RW-02,105,2027-01-05T08:33:10Z,-2.10228,29.79339,1950,21.9,-1.6,0,30.1
RW-02,105,2027-01-05T08:33:15Z,-2.10236,29.79439,1950,22.4,-1.8,0,29.8
RW-02,105,2027-01-05T08:33:20Z,-2.10243,29.79540,1950,22.9,-1.5,0,30.0
RW-02,105,2027-01-05T08:33:25Z,-2.10250,29.79642,1950,22.6,-1.7,0,29.9
RW-02,105,2027-01-05T08:33:30Z,-2.10259,29.79743,1950,22.1,-2.1,0,29.6
RW-02,105,2027-01-05T08:33:35Z,-2.10267,29.79842,1950,22.0,-2.0,0,30.7
RW-02,105,2027-01-05T08:33:40Z,-2.10275,29.79939,1950,21.5,-1.4,0,30.7
RW-02,105,2027-01-05T08:33:45Z,-2.10283,29.80035,1950,21.9,-1.8,0,30.4
RW-02,105,2027-01-05T08:33:50Z,-2.10290,29.80132,1950,21.2,-1.4,0,30.4
RW-02,105,2027-01-05T08:33:55Z,-2.10297,29.80228,1950,21.4,-1.8,0,30.2
RW-02,105,2027-01-05T08:34:00Z,-2.10305,29.80327,1950,22.2,-1.7,0,30.2
RW-02,105,2027-01-05T08:34:05Z,-2.10314,29.80428,1950,22.5,-1.9,0,30.0
RW-02,105,2027-01-05T08:34:10Z,-2.10322,29.80530,1950,22.9,-1.7,0,30.1
RW-02,105,2027-01-05T08:34:15Z,-2.10330,29.80633,1950,22.8,-2.5,0,30.2
RW-02,105,2027-01-05T08:34:20Z,-2.10339,29.80735,1950,22.2,-2.1,0,30.2
RW-02,105,2027-01-05T08:34:25Z,-2.10347,29.80834,1950,21.8,-1.6,0,30.8
RW-02,105,2027-01-05T08:34:30Z,-2.10355,29.80933,1950,21.9,-1.5,0,30.3
RW-02,105,2027-01-05T08:34:35Z,-2.10363,29.81033,1950,22.9,-2.1,0,30.4
RW-02,105,2027-01-05T08:34:40Z,-2.10371,29.81135,1950,22.4,-1.9,0,30.6
RW-02,105,2027-01-05T08:34:45Z,-2.10379,29.81235,1950,22.1,-1.8,0,30.4
RW-02,105,2027-01-05T08:34:50Z,-2.10387,29.81334,1950,22.0,-1.5,0,30.6
RW-02,105,2027-01-05T08:34:55Z,-2.10411,29.81432,1950,19.2,-12.7,0,29.7
RW-02,105,2027-01-05T08:35:00Z,-2.10490,29.81499,1950,8.5,-23.2,0,30.2
RW-02,105,2027-01-05T08:35:05Z,-2.10604,29.81512,1950,-6.1,-27.1,0,30.1
RW-02,105,2027-01-05T08:35:10Z,-2.10722,29.81458,1950,-20.5,-23.3,0,30.0
RW-02,105,2027-01-05T08:35:15Z,-2.10809,29.81346,1950,-30.6,-12.4,0,30.7
RW-02,105,2027-01-05T08:35:20Z,-2.10839,29.81199,1950,-33.9,1.8,0,30.5
RW-02,105,2027-01-05T08:35:25Z,-2.10804,29.81051,1950,-29.7,15.7,0,30.1
RW-02,105,2027-01-05T08:35:30Z,-2.10712,29.80934,1950,-19.6,26.4,0,30.2
RW-02,105,2027-01-05T08:35:35Z,-2.10583,29.80872,1950,-4.7,30.5,0,30.3
RW-02,105,2027-01-05T08:35:40Z,-2.10452,29.80874,1950,8.3,26.0,0,30.3
RW-02,105,2027-01-05T08:35:45Z,-2.10351,29.80932,1950,18.4,15.6,0,30.1
RW-02,105,2027-01-05T08:35:50Z,-2.10305,29.81024,1950,22.4,1.2,0,30.3
RW-02,105,2027-01-05T08:35:55Z,-2.10325,29.81120,1950,17.8,-12.5,0,30.0
RW-02,105,2027-01-05T08:36:00Z,-2.10401,29.81182,1950,7.6,-22.9,0,30.4
RW-02,105,2027-01-05T08:36:05Z,-2.10511,29.81192,1950,-6.1,-25.8,0,30.3
RW-02,105,2027-01-05T08:36:10Z,-2.10622,29.81139,1950,-19.8,-21.7,0,30.1
RW-02,105,2027-01-05T08:36:15Z,-2.10699,29.81026,1950,-31.5,-7.1,0,30.2
RW-02,105,2027-01-05T08:36:20Z,-2.10700,29.80880,1950,-33.1,5.2,0,30.1
RW-02,105,2027-01-05T08:36:25Z,-2.10675,29.80730,1950,-33.3,6.3,0,30.5
RW-02,105,2027-01-05T08:36:30Z,-2.10647,29.80580,1950,-32.9,6.0,0,30.0
RW-02,105,2027-01-05T08:36:35Z,-2.10620,29.80431,1950,-33.3,6.7,0,30.6
RW-02,105,2027-01-05T08:36:40Z,-2.10592,29.80281,1950,-33.1,6.4,0,30.0
RW-02,105,2027-01-05T08:36:45Z,-2.10563,29.80132,1950,-33.6,5.9,0,29.8
RW-02,105,2027-01-05T08:36:50Z,-2.10536,29.79981,1950,-33.5,5.6,0,30.4
RW-02,105,2027-01-05T08:36:55Z,-2.10510,29.79831,1950,-33.1,6.2,0,30.3
RW-02,105,2027-01-05T08:37:00Z,-2.10481,29.79681,1950,-33.2,6.3,0,30.2
RW-02,105,2027-01-05T08:37:05Z,-2.10453,29.79532,1950,-33.1,5.9,0,29.6
RW-02,105,2027-01-05T08:37:10Z,-2.10427,29.79385,1950,-32.5,6.4,0,29.9
RW-02,105,2027-01-05T08:37:15Z,-2.10399,29.79236,1950,-33.2,6.2,0,29.6
RW-02,105,2027-01-05T08:37:20Z,-2.10371,29.79087,1950,-33.2,6.1,0,30.6
RW-02,105,2027-01-05T08:37:25Z,-2.10344,29.78938,1950,-32.8,6.1,0,30.3
RW-02,105,2027-01-05T08:37:30Z,-2.10317,29.78790,1950,-32.8,5.7,0,30.3
RW-02,105,2027-01-05T08:37:35Z,-2.10289,29.78644,1950,-32.4,6.5,0,30.0
RW-02,105,2027-01-05T08:37:40Z,-2.10261,29.78497,1950,-32.8,6.0,0,30.2
RW-02,105,2027-01-05T08:37:45Z,-2.10233,29.78348,1950,-33.7,5.8,0,30.7
RW-02,105,2027-01-05T08:37:50Z,-2.10206,29.78195,1950,-33.9,6.2,0,30.1
RW-02,105,2027-01-05T08:37:55Z,-2.10177,29.78043,1950,-33.7,6.3,0,30.1
RW-02,105,2027-01-05T08:38:00Z,-2.10149,29.77891,1950,-33.6,6.3,0,30.6
RW-02,105,2027-01-05T08:38:05Z,-2.10120,29.77739,1950,-34.1,6.2,0,30.3
RW-02,105,2027-01-05T08:38:10Z,-2.10093,29.77585,1950,-34.0,6.2,0,30.0
RW-02,105,2027-01-05T08:38:15Z,-2.10065,29.77433,1950,-33.7,6.2,0,30.0
RW-02,105,2027-01-05T08:38:20Z,-2.10037,29.77282,1950,-33.8,6.5,0,29.7
RW-02,105,2027-01-05T08:38:25Z,-2.10008,29.77130,1950,-32.9,6.5,0,30.5
RW-02,105,2027-01-05T08:38:30Z,-2.09981,29.76981,1950,-33.3,6.1,0,30.2
RW-02,105,2027-01-05T08:38:35Z,-2.09953,29.76833,1950,-33.1,6.1,0,30.1
RW-02,105,2027-01-05T08:38:40Z,-2.09926,29.76683,1950,-33.5,5.9,0,30.2
RW-02,105,2027-01-05T08:38:45Z,-2.09899,29.76533,1950,-33.1,5.8,0,30.3
RW-02,105,2027-01-05T08:38:50Z,-2.09872,29.76384,1950,-33.4,5.8,0,30.2
RW-02,105,2027-01-05T08:38:55Z,-2.09844,29.76236,1950,-32.6,5.9,0,30.2
RW-02,105,2027-01-05T08:39:00Z,-2.09817,29.76090,1950,-31.0,10.4,0,29.8
RW-02,105,2027-01-05T08:39:05Z,-2.09739,29.75968,1950,-18.9,25.7,0,30.1
RW-02,105,2027-01-05T08:39:10Z,-2.09611,29.75920,1950,2.2,28.9,0,30.7
RW-02,105,2027-01-05T08:39:15Z,-2.09496,29.75963,1950,19.0,17.5,0,29.7
RW-02,105,2027-01-05T08:39:20Z,-2.09427,29.76054,1950,21.0,13.9,0,30.3
RW-02,105,2027-01-05T08:39:25Z,-2.09363,29.76148,1950,20.5,14.3,0,30.1
RW-02,105,2027-01-05T08:39:30Z,-2.09299,29.76241,1950,20.3,14.6,0,30.2
RW-02,105,2027-01-05T08:39:35Z,-2.09235,29.76333,1950,20.7,14.2,0,30.0
RW-02,105,2027-01-05T08:39:40Z,-2.09172,29.76425,1950,20.7,14.1,0,30.4
RW-02,105,2027-01-05T08:39:45Z,-2.09108,29.76518,1950,20.1,14.0,0,30.8
RW-02,105,2027-01-05T08:39:50Z,-2.09045,29.76609,1950,20.4,14.0,0,29.8
RW-02,105,2027-01-05T08:39:55Z,-2.08981,29.76702,1950,20.7,14.6,0,30.1
RW-02,105,2027-01-05T08:40:00Z,-2.08916,29.76795,1950,20.6,14.2,0,30.3
RW-02,105,2027-01-05T08:40:05Z,-2.08853,29.76887,1950,20.2,14.4,0,29.9
RW-02,105,2027-01-05T08:40:10Z,-2.08790,29.76978,1950,20.5,14.0,0,30.1
RW-02,105,2027-01-05T08:40:15Z,-2.08726,29.77070,1950,20.8,14.4,0,30.2
RW-02,105,2027-01-05T08:40:20Z,-2.08661,29.77164,1950,21.2,14.6,0,30.5
RW-02,105,2027-01-05T08:40:25Z,-2.08596,29.77260,1950,20.8,14.3,0,29.7
RW-02,105,2027-01-05T08:40:30Z,-2.08533,29.77353,1950,20.7,13.7,0,30.4
RW-02,105,2027-01-05T08:40:35Z,-2.08470,29.77445,1950,20.5,13.9,0,29.9
RW-02,105,2027-01-05T08:40:40Z,-2.08406,29.77536,1950,20.2,13.8,0,30.0
RW-02,105,2027-01-05T08:40:45Z,-2.08345,29.77627,1950,19.9,13.5,0,30.2
RW-02,105,2027-01-05T08:40:50Z,-2.08283,29.77716,1950,20.1,14.2,0,30.1
RW-02,105,2027-01-05T08:40:55Z,-2.08221,29.77805,1950,19.9,13.0,0,30.1
RW-02,105,2027-01-05T08:41:00Z,-2.08162,29.77894,1950,19.7,13.7,0,29.9
RW-02,105,2027-01-05T08:41:05Z,-2.08100,29.77983,1950,19.6,13.3,0,30.1
RW-02,105,2027-01-05T08:41:10Z,-2.08040,29.78071,1950,19.6,13.3,0,30.2
RW-02,105,2027-01-05T08:41:15Z,-2.07981,29.78158,1950,19.0,13.3,0,30.3
RW-02,105,2027-01-05T08:41:20Z,-2.07920,29.78246,1950,19.7,13.6,0,29.9
RW-02,105,2027-01-05T08:41:25Z,-2.07859,29.78332,1950,19.3,13.1,0,30.3
RW-02,105,2027-01-05T08:41:30Z,-2.07799,29.78419,1950,19.5,13.5,0,29.6
RW-02,105,2027-01-05T08:41:35Z,-2.07740,29.78506,1950,19.0,12.9,0,30.0
RW-02,105,2027-01-05T08:41:40Z,-2.07681,29.78591,1950,19.2,13.2,0,30.2
RW-02,105,2027-01-05T08:41:45Z,-2.07620,29.78679,1950,20.4,13.8,0,30.9
RW-02,105,2027-01-05T08:41:50Z,-2.07557,29.78771,1950,20.4,14.3,0,29.9
RW-02,105,2027-01-05T08:41:55Z,-2.07494,29.78862,1950,19.9,13.8,0,30.0
RW-03,106,2027-01-05T08:35:00Z,-2.07400,29.79000,1800,-17.9,-22.9,2.5,27.3
RW-03,106,2027-01-05T08:35:05Z,-2.07510,29.78934,1812,-13.1,-25.3,2.5,28.1
RW-03,106,2027-01-05T08:35:10Z,-2.07624,29.78875,1825,-12.8,-25.4,2.5,27.6
RW-03,106,2027-01-05T08:35:15Z,-2.07738,29.78819,1838,-12.4,-24.9,2.5,28.1
RW-03,106,2027-01-05T08:35:20Z,-2.07851,29.78762,1850,-12.3,-25.3,2.5,27.7
RW-03,106,2027-01-05T08:35:25Z,-2.07964,29.78706,1862,-12.3,-25.4,2.5,28.1
RW-03,106,2027-01-05T08:35:30Z,-2.08079,29.78649,1875,-12.7,-25.2,2.5,27.5
RW-03,106,2027-01-05T08:35:35Z,-2.08193,29.78592,1888,-12.4,-25.4,2.5,27.7
RW-03,106,2027-01-05T08:35:40Z,-2.08308,29.78536,1900,-12.4,-25.3,2.5,27.6
RW-03,106,2027-01-05T08:35:45Z,-2.08419,29.78480,1912,-12.0,-24.4,2.5,27.9
RW-03,106,2027-01-05T08:35:50Z,-2.08531,29.78426,1925,-12.0,-25.4,2.5,27.2
RW-03,106,2027-01-05T08:35:55Z,-2.08645,29.78369,1938,-13.0,-25.3,2.5,27.7
RW-03,106,2027-01-05T08:36:00Z,-2.08760,29.78312,1950,-12.6,-25.6,0,27.4
RW-03,106,2027-01-05T08:36:05Z,-2.08874,29.78255,1950,-12.4,-25.4,0,27.1
RW-03,106,2027-01-05T08:36:10Z,-2.08989,29.78199,1950,-12.7,-25.5,0,28.2
RW-03,106,2027-01-05T08:36:15Z,-2.09103,29.78143,1950,-12.7,-25.6,0,27.7
RW-03,106,2027-01-05T08:36:20Z,-2.09218,29.78085,1950,-13.1,-25.7,0,27.9
RW-03,106,2027-01-05T08:36:25Z,-2.09334,29.78027,1950,-13.0,-26.2,0,27.3
RW-03,106,2027-01-05T08:36:30Z,-2.09450,29.77970,1950,-12.4,-25.8,0,27.5
RW-03,106,2027-01-05T08:36:35Z,-2.09565,29.77913,1950,-12.8,-25.3,0,27.5
RW-03,106,2027-01-05T08:36:40Z,-2.09679,29.77856,1950,-13.0,-25.8,0,28.2
RW-03,106,2027-01-05T08:36:45Z,-2.09794,29.77799,1950,-12.3,-25.3,0,27.4
RW-03,106,2027-01-05T08:36:50Z,-2.09908,29.77742,1950,-12.3,-25.3,0,27.6
RW-03,106,2027-01-05T08:36:55Z,-2.10023,29.77685,1950,-13.0,-25.9,0,27.8
RW-03,106,2027-01-05T08:37:00Z,-2.10140,29.77627,1950,-12.9,-26.2,0,27.6
RW-03,106,2027-01-05T08:37:05Z,-2.10259,29.77568,1950,-13.3,-26.1,0,27.5
RW-03,106,2027-01-05T08:37:10Z,-2.10376,29.77509,1950,-12.6,-26.4,0,27.8
RW-03,106,2027-01-05T08:37:15Z,-2.10495,29.77451,1950,-13.6,-26.5,0,27.8
RW-03,106,2027-01-05T08:37:20Z,-2.10614,29.77391,1950,-13.2,-26.3,0,27.6
RW-03,106,2027-01-05T08:37:25Z,-2.10732,29.77333,1950,-13.1,-26.1,0,27.0
RW-03,106,2027-01-05T08:37:30Z,-2.10848,29.77275,1950,-12.7,-26.2,0,27.1
RW-03,106,2027-01-05T08:37:35Z,-2.10966,29.77240,1950,3.8,-24.4,0,27.8
RW-03,106,2027-01-05T08:37:40Z,-2.11067,29.77273,1950,9.4,-21.3,0,27.9
RW-03,106,2027-01-05T08:37:45Z,-2.11163,29.77316,1950,9.4,-21.8,0,28.2
RW-03,106,2027-01-05T08:37:50Z,-2.11261,29.77359,1950,9.4,-21.3,0,27.8
RW-03,106,2027-01-05T08:37:55Z,-2.11355,29.77400,1950,9.0,-20.9,0,27.6
RW-03,106,2027-01-05T08:38:00Z,-2.11449,29.77441,1950,9.0,-21.1,0,27.8
RW-03,106,2027-01-05T08:38:05Z,-2.11544,29.77482,1950,9.4,-21.2,0,27.7
RW-03,106,2027-01-05T08:38:10Z,-2.11640,29.77524,1950,9.6,-21.2,0,27.9
RW-03,106,2027-01-05T08:38:15Z,-2.11736,29.77567,1950,9.6,-21.4,0,28.0
RW-03,106,2027-01-05T08:38:20Z,-2.11834,29.77611,1950,9.5,-21.4,0,27.1
RW-03,106,2027-01-05T08:38:25Z,-2.11930,29.77654,1950,9.7,-21.4,0,27.9
RW-03,106,2027-01-05T08:38:30Z,-2.12026,29.77697,1950,9.7,-21.4,0,27.9
RW-03,106,2027-01-05T08:38:35Z,-2.12123,29.77740,1950,9.6,-22.0,0,28.0
RW-03,106,2027-01-05T08:38:40Z,-2.12222,29.77783,1950,9.7,-22.0,0,27.2
RW-03,106,2027-01-05T08:38:45Z,-2.12321,29.77825,1950,9.5,-21.9,0,27.8
RW-03,106,2027-01-05T08:38:50Z,-2.12418,29.77868,1950,9.2,-21.5,0,27.7
RW-03,106,2027-01-05T08:38:55Z,-2.12515,29.77909,1950,9.7,-21.2,0,27.8
RW-03,106,2027-01-05T08:39:00Z,-2.12611,29.77953,1950,9.3,-22.1,0,27.8
RW-03,106,2027-01-05T08:39:05Z,-2.12709,29.77996,1950,9.4,-21.6,0,27.5
RW-03,106,2027-01-05T08:39:10Z,-2.12807,29.78038,1950,9.6,-21.9,0,27.3
RW-03,106,2027-01-05T08:39:15Z,-2.12906,29.78082,1950,9.4,-22.2,0,27.8
RW-03,106,2027-01-05T08:39:20Z,-2.13006,29.78125,1950,9.6,-21.8,0,27.7
RW-03,106,2027-01-05T08:39:25Z,-2.13106,29.78169,1950,9.2,-22.5,0,27.7
RW-03,106,2027-01-05T08:39:30Z,-2.13206,29.78212,1950,9.9,-21.9,0,27.2
RW-03,106,2027-01-05T08:39:35Z,-2.13307,29.78256,1950,9.8,-22.6,0,27.6
RW-03,106,2027-01-05T08:39:40Z,-2.13407,29.78301,1950,9.9,-22.2,0,28.0
RW-03,106,2027-01-05T08:39:45Z,-2.13506,29.78344,1950,10.0,-21.7,0,27.4
RW-03,106,2027-01-05T08:39:50Z,-2.13604,29.78388,1950,9.5,-21.7,0,27.7
RW-03,106,2027-01-05T08:39:55Z,-2.13702,29.78431,1950,9.4,-21.5,0,28.2
RW-03,106,2027-01-05T08:40:00Z,-2.13799,29.78473,1950,9.1,-21.6,0,27.4
RW-03,106,2027-01-05T08:40:05Z,-2.13897,29.78516,1950,9.4,-21.5,0,28.2
RW-03,106,2027-01-05T08:40:10Z,-2.13994,29.78559,1950,9.6,-22.5,0,27.7
RW-03,106,2027-01-05T08:40:15Z,-2.14095,29.78604,1950,10.0,-22.5,0,28.0
RW-03,106,2027-01-05T08:40:20Z,-2.14196,29.78648,1950,9.3,-21.8,0,27.9
RW-03,106,2027-01-05T08:40:25Z,-2.14293,29.78690,1950,9.3,-21.4,0,28.1
RW-03,106,2027-01-05T08:40:30Z,-2.14390,29.78732,1950,9.5,-21.2,0,27.6
RW-03,106,2027-01-05T08:40:35Z,-2.14484,29.78773,1950,8.9,-21.1,0,27.4
RW-03,106,2027-01-05T08:40:40Z,-2.14579,29.78815,1950,9.2,-20.8,0,27.5
RW-03,106,2027-01-05T08:40:45Z,-2.14673,29.78855,1950,9.3,-20.5,0,27.9
RW-03,106,2027-01-05T08:40:50Z,-2.14766,29.78896,1950,9.0,-20.9,0,28.0
RW-03,106,2027-01-05T08:40:55Z,-2.14860,29.78937,1950,9.9,-21.0,0,27.7
RW-03,106,2027-01-05T08:41:00Z,-2.14966,29.78959,1950,-3.4,-25.9,0,27.8
RW-03,106,2027-01-05T08:41:05Z,-2.15083,29.78918,1950,-17.3,-24.6,0,27.9
RW-03,106,2027-01-05T08:41:10Z,-2.15178,29.78818,1950,-29.0,-15.0,0,27.3
RW-03,106,2027-01-05T08:41:15Z,-2.15223,29.78677,1950,-34.2,-2.0,0,27.9
RW-03,106,2027-01-05T08:41:20Z,-2.15205,29.78524,1950,-32.1,12.5,0,27.7
RW-03,106,2027-01-05T08:41:25Z,-2.15127,29.78395,1950,-22.6,23.6,0,27.8
RW-03,106,2027-01-05T08:41:30Z,-2.15008,29.78318,1950,-8.8,29.3,0,27.4
RW-03,106,2027-01-05T08:41:35Z,-2.14877,29.78305,1950,5.7,27.6,0,27.5
RW-03,106,2027-01-05T08:41:40Z,-2.14766,29.78355,1950,17.4,18.8,0,27.5
RW-03,106,2027-01-05T08:41:45Z,-2.14704,29.78446,1950,22.3,5.2,0,27.7
RW-03,106,2027-01-05T08:41:50Z,-2.14707,29.78545,1950,20.3,-9.0,0,27.6
RW-03,106,2027-01-05T08:41:55Z,-2.14770,29.78624,1950,12.1,-20.8,0,27.4
RW-03,106,2027-01-05T08:42:00Z,-2.14875,29.78655,1950,-1.6,-25.8,0,27.3
RW-03,106,2027-01-05T08:42:05Z,-2.14990,29.78621,1950,-16.1,-23.7,0,27.5
RW-03,106,2027-01-05T08:42:10Z,-2.15082,29.78526,1950,-27.5,-14.2,0,27.6
RW-03,106,2027-01-05T08:42:15Z,-2.15123,29.78390,1950,-33.4,-1.0,0,27.9
RW-03,106,2027-01-05T08:42:20Z,-2.15092,29.78243,1950,-28.3,18.8,0,27.4
RW-03,106,2027-01-05T08:42:25Z,-2.14984,29.78144,1950,-11.5,29.3,0,28.0
RW-03,106,2027-01-05T08:42:30Z,-2.14850,29.78105,1950,-7.1,30.3,0,27.6
RW-03,106,2027-01-05T08:42:35Z,-2.14714,29.78074,1950,-7.1,30.8,0,27.5
RW-03,106,2027-01-05T08:42:40Z,-2.14576,29.78042,1950,-7.6,30.0,0,27.6
RW-03,106,2027-01-05T08:42:45Z,-2.14441,29.78010,1950,-6.9,29.7,0,28.1
RW-03,106,2027-01-05T08:42:50Z,-2.14307,29.77978,1950,-7.9,30.0,0,27.7
RW-03,106,2027-01-05T08:42:55Z,-2.14171,29.77944,1950,-6.9,30.4,0,27.8
RW-03,106,2027-01-05T08:43:00Z,-2.14033,29.77912,1950,-7.2,30.6,0,28.4
RW-03,106,2027-01-05T08:43:05Z,-2.13895,29.77880,1950,-7.2,30.5,0,27.4
RW-03,106,2027-01-05T08:43:10Z,-2.13757,29.77847,1950,-7.3,30.7,0,27.7
RW-03,106,2027-01-05T08:43:15Z,-2.13620,29.77815,1950,-7.3,30.3,0,27.5
RW-03,106,2027-01-05T08:43:20Z,-2.13483,29.77783,1950,-7.1,30.7,0,28.3
RW-03,106,2027-01-05T08:43:25Z,-2.13347,29.77749,1950,-7.2,30.2,0,27.5
RW-03,106,2027-01-05T08:43:30Z,-2.13214,29.77717,1950,-6.5,29.4,0,28.1
RW-03,106,2027-01-05T08:43:35Z,-2.13080,29.77686,1950,-7.2,30.2,0,27.9
RW-03,106,2027-01-05T08:43:40Z,-2.12945,29.77655,1950,-7.3,30.3,0,27.8
RW-03,106,2027-01-05T08:43:45Z,-2.12810,29.77624,1950,-7.1,29.8,0,27.7
RW-03,106,2027-01-05T08:43:50Z,-2.12675,29.77592,1950,-6.6,29.5,0,27.1
RW-03,106,2027-01-05T08:43:55Z,-2.12541,29.77562,1950,-7.0,30.1,0,28.0
RW-03,106,2027-01-05T08:44:00Z,-2.12407,29.77530,1950,-7.4,29.7,0,26.9
RW-03,106,2027-01-05T08:44:05Z,-2.12274,29.77497,1950,-6.9,29.6,0,28.0
RW-03,106,2027-01-05T08:44:10Z,-2.12141,29.77467,1950,-7.1,29.4,0,27.9
RW-03,106,2027-01-05T08:44:15Z,-2.12008,29.77436,1950,-6.6,30.1,0,27.8
RW-03,106,2027-01-05T08:44:20Z,-2.11876,29.77405,1950,-7.0,29.2,0,27.3
RW-03,106,2027-01-05T08:44:25Z,-2.11743,29.77374,1950,-6.8,29.7,0,27.8
RW-03,106,2027-01-05T08:44:30Z,-2.11608,29.77342,1950,-7.4,29.9,0,27.8
RW-03,106,2027-01-05T08:44:35Z,-2.11474,29.77310,1950,-6.6,29.5,0,27.9
RW-03,106,2027-01-05T08:44:40Z,-2.11341,29.77280,1950,-6.9,29.7,0,27.2
RW-03,106,2027-01-05T08:44:45Z,-2.11206,29.77248,1950,-7.1,30.1,0,28.2
RW-03,106,2027-01-05T08:44:50Z,-2.11070,29.77220,1950,1.3,29.1,0,27.9
RW-03,106,2027-01-05T08:44:55Z,-2.10953,29.77253,1950,11.0,23.8,0,27.7
RW-03,106,2027-01-05T08:45:00Z,-2.10846,29.77306,1950,12.0,24.5,0,28.2
RW-03,106,2027-01-05T08:45:05Z,-2.10736,29.77358,1950,11.4,23.8,0,27.6
RW-03,106,2027-01-05T08:45:10Z,-2.10630,29.77409,1950,11.9,23.2,0,27.8
RW-03,106,2027-01-05T08:45:15Z,-2.10524,29.77463,1950,11.7,23.8,0,28.1
RW-03,106,2027-01-05T08:45:20Z,-2.10416,29.77516,1950,12.2,24.0,0,27.7
RW-03,106,2027-01-05T08:45:25Z,-2.10308,29.77570,1950,11.9,24.1,0,27.6
RW-03,106,2027-01-05T08:45:30Z,-2.10199,29.77624,1950,11.5,24.0,0,28.3
RW-03,106,2027-01-05T08:45:35Z,-2.10091,29.77676,1950,11.8,24.3,0,27.7
RW-03,106,2027-01-05T08:45:40Z,-2.09983,29.77729,1950,12.0,23.8,0,27.7
RW-03,106,2027-01-05T08:45:45Z,-2.09876,29.77783,1950,11.9,23.9,0,27.7
RW-03,106,2027-01-05T08:45:50Z,-2.09769,29.77835,1950,11.4,23.8,0,27.5
RW-03,106,2027-01-05T08:45:55Z,-2.09662,29.77887,1950,11.5,24.0,0,27.6
RW-03,106,2027-01-05T08:46:00Z,-2.09555,29.77940,1950,11.9,24.2,0,27.3
RW-03,106,2027-01-05T08:46:05Z,-2.09446,29.77993,1950,11.9,24.2,0,27.7
RW-03,106,2027-01-05T08:46:10Z,-2.09336,29.78046,1950,12.1,24.5,0,27.6
RW-03,106,2027-01-05T08:46:15Z,-2.09227,29.78101,1950,12.2,24.0,0,27.2
RW-03,106,2027-01-05T08:46:20Z,-2.09120,29.78154,1950,11.5,23.7,0,27.2
RW-03,106,2027-01-05T08:46:25Z,-2.09013,29.78206,1950,11.6,23.7,0,27.8
RW-03,106,2027-01-05T08:46:30Z,-2.08907,29.78258,1950,11.6,23.9,0,28.0
RW-03,106,2027-01-05T08:46:35Z,-2.08799,29.78312,1950,11.9,24.4,0,27.6
RW-03,106,2027-01-05T08:46:40Z,-2.08691,29.78365,1950,11.9,24.2,0,28.1
RW-03,106,2027-01-05T08:46:45Z,-2.08582,29.78418,1950,11.8,24.2,0,27.5
RW-03,106,2027-01-05T08:46:50Z,-2.08475,29.78472,1950,11.6,23.8,0,27.9
RW-03,106,2027-01-05T08:46:55Z,-2.08367,29.78525,1950,12.0,24.0,0,28.4
RW-03,106,2027-01-05T08:47:00Z,-2.08260,29.78578,1950,11.8,24.0,0,27.2
RW-03,106,2027-01-05T08:47:05Z,-2.08152,29.78631,1950,11.6,23.9,0,27.8
RW-03,106,2027-01-05T08:47:10Z,-2.08042,29.78685,1950,12.1,24.6,0,28.0
RW-03,106,2027-01-05T08:47:15Z,-2.07931,29.78740,1950,12.1,25.0,0,27.3
RW-03,106,2027-01-05T08:47:20Z,-2.07820,29.78795,1950,11.8,24.7,0,27.9
RW-03,106,2027-01-05T08:47:25Z,-2.07708,29.78849,1950,12.3,24.7,0,28.0
RW-03,106,2027-01-05T08:47:30Z,-2.07599,29.78901,1950,11.5,23.6,0,27.4
