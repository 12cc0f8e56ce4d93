{"seed":1,"revision":15,"surveyed":[1094,1095,1097,1098,1099,1100,1101,1102,1103,1104,1105,1106,1107,1108,1109,1110,1111,1112,1114,1116,1148,1149,1150,1151,1152,1153,1154,1155,1156,1157,1158,1159,1160,1161,1162,1163,1290,1291,1292,1293,1294,1295,1296,1297,1298,1300,1305,1307,1309,1311,1313,1314,1315,1316,1317,1318,1319,1320,1321,1359,1360,1361,1362,1374,1375,1376,1377,1504,1505,1506,1507,1508,1509,1510,1534,1535,1536,1537,1538,1539,1540,1585,1586,1587,1588,1603,1604,1605,1606,1736,1737,1738,1739,1740,1768,1769,1770,1771,1772,1773,1823,1824,1825,1826,1827,1842,1843,1844,1845,1978,1979,1980,1981,1982,1983,2009,2010,2011,2012,2013,2014,2015,2073,2074,2075,2076,2077,2090,2091,2092,2093,2228,2230,2231,2232,2233,2234,2236,2254,2255,2256,2257,2258,2259,2260,2261,2262,2365,2366,2367,2368,2377,2378,2379,2380,2519,2521,2522,2523,2524,2525,2526,2527,2528,2529,2530,2531,2532,2534,2536,2537,2538,2539,2540,2541,2542,2543,2544,2545,2648,2649,2650,2651,2652,2653,2654,2655,2656,2657,2658,2719,2721,2723,2725,2726,2727,2728,2729,2730,2732],"scraps":[{"cell":1299,"revision":4,"is_surveyed":true},{"cell":1301,"revision":4,"is_surveyed":true},{"cell":1302,"revision":4,"is_surveyed":true},{"cell":1303,"revision":3,"is_surveyed":true},{"cell":1304,"revision":4,"is_surveyed":true},{"cell":1306,"revision":4,"is_surveyed":true},{"cell":1308,"revision":4,"is_surveyed":true},{"cell":1310,"revision":4,"is_surveyed":true},{"cell":1312,"revision":4,"is_surveyed":true},{"cell":1363,"revision":4,"is_surveyed":true},{"cell":1364,"revision":4,"is_surveyed":true},{"cell":1365,"revision":3,"is_surveyed":true},{"cell":1366,"revision":3,"is_surveyed":true},{"cell":1367,"revision":3,"is_surveyed":true},{"cell":1368,"revision":3,"is_surveyed":true},{"cell":1369,"revision":2,"is_surveyed":true},{"cell":1370,"revision":3,"is_surveyed":true},{"cell":1371,"revision":3,"is_surveyed":true},{"cell":1372,"revision":4,"is_surveyed":true},{"cell":1373,"revision":4,"is_surveyed":true},{"cell":1511,"revision":4,"is_surveyed":true},{"cell":1512,"revision":4,"is_surveyed":true},{"cell":1513,"revision":3,"is_surveyed":true},{"cell":1514,"revision":3,"is_surveyed":true},{"cell":1515,"revision":3,"is_surveyed":true},{"cell":1516,"revision":2,"is_surveyed":true},{"cell":1517,"revision":2,"is_surveyed":true},{"cell":1518,"revision":1,"is_surveyed":true},{"cell":1519,"revision":2,"is_surveyed":true},{"cell":1520,"revision":1,"is_surveyed":true},{"cell":1521,"revision":1,"is_surveyed":true},{"cell":1522,"revision":2,"is_surveyed":true},{"cell":1523,"revision":1,"is_surveyed":true},{"cell":1524,"revision":2,"is_surveyed":true},{"cell":1525,"revision":1,"is_surveyed":true},{"cell":1526,"revision":2,"is_surveyed":true},{"cell":1527,"revision":2,"is_surveyed":true},{"cell":1528,"revision":3,"is_surveyed":true},{"cell":1529,"revision":2,"is_surveyed":true},{"cell":1530,"revision":3,"is_surveyed":true},{"cell":1531,"revision":3,"is_surveyed":true},{"cell":1532,"revision":4,"is_surveyed":true},{"cell":1533,"revision":4,"is_surveyed":true},{"cell":1589,"revision":4,"is_surveyed":true},{"cell":1590,"revision":3,"is_surveyed":true},{"cell":1591,"revision":2,"is_surveyed":true},{"cell":1592,"revision":1,"is_surveyed":true},{"cell":1593,"revision":1,"is_surveyed":true},{"cell":1594,"revision":0,"is_surveyed":true},{"cell":1595,"revision":0,"is_surveyed":true},{"cell":1596,"revision":0,"is_surveyed":true},{"cell":1597,"revision":0,"is_surveyed":true},{"cell":1598,"revision":1,"is_surveyed":true},{"cell":1599,"revision":2,"is_surveyed":true},{"cell":1600,"revision":2,"is_surveyed":true},{"cell":1601,"revision":3,"is_surveyed":true},{"cell":1602,"revision":4,"is_surveyed":true},{"cell":1741,"revision":4,"is_surveyed":true},{"cell":1742,"revision":4,"is_surveyed":true},{"cell":1743,"revision":3,"is_surveyed":true},{"cell":1744,"revision":3,"is_surveyed":true},{"cell":1745,"revision":2,"is_surveyed":true},{"cell":1746,"revision":2,"is_surveyed":true},{"cell":1747,"revision":1,"is_surveyed":true},{"cell":1748,"revision":1,"is_surveyed":true},{"cell":1749,"revision":0,"is_surveyed":true},{"cell":1750,"revision":0,"is_surveyed":true},{"cell":1751,"revision":0,"is_surveyed":true},{"cell":1752,"revision":0,"is_surveyed":true},{"cell":1753,"revision":0,"is_surveyed":true},{"cell":1754,"revision":0,"is_surveyed":true},{"cell":1755,"revision":0,"is_surveyed":true},{"cell":1756,"revision":0,"is_surveyed":true},{"cell":1757,"revision":0,"is_surveyed":true},{"cell":1758,"revision":0,"is_surveyed":true},{"cell":1759,"revision":0,"is_surveyed":true},{"cell":1760,"revision":1,"is_surveyed":true},{"cell":1761,"revision":1,"is_surveyed":true},{"cell":1762,"revision":2,"is_surveyed":true},{"cell":1763,"revision":2,"is_surveyed":true},{"cell":1764,"revision":3,"is_surveyed":true},{"cell":1765,"revision":3,"is_surveyed":true},{"cell":1766,"revision":4,"is_surveyed":true},{"cell":1767,"revision":4,"is_surveyed":true},{"cell":1828,"revision":4,"is_surveyed":true},{"cell":1829,"revision":3,"is_surveyed":true},{"cell":1830,"revision":2,"is_surveyed":true},{"cell":1831,"revision":1,"is_surveyed":true},{"cell":1832,"revision":0,"is_surveyed":true},{"cell":1833,"revision":0,"is_surveyed":true},{"cell":1834,"revision":0,"is_surveyed":true},{"cell":1835,"revision":0,"is_surveyed":true},{"cell":1836,"revision":0,"is_surveyed":true},{"cell":1837,"revision":0,"is_surveyed":true},{"cell":1838,"revision":1,"is_surveyed":true},{"cell":1839,"revision":2,"is_surveyed":true},{"cell":1840,"revision":3,"is_surveyed":true},{"cell":1841,"revision":4,"is_surveyed":true},{"cell":1984,"revision":4,"is_surveyed":true},{"cell":1985,"revision":4,"is_surveyed":true},{"cell":1986,"revision":3,"is_surveyed":true},{"cell":1987,"revision":3,"is_surveyed":true},{"cell":1988,"revision":2,"is_surveyed":true},{"cell":1989,"revision":1,"is_surveyed":true},{"cell":1990,"revision":1,"is_surveyed":true},{"cell":1991,"revision":0,"is_surveyed":true},{"cell":1992,"revision":1,"is_surveyed":true},{"cell":1993,"revision":0,"is_surveyed":true},{"cell":1994,"revision":0,"is_surveyed":true},{"cell":1995,"revision":0,"is_surveyed":true},{"cell":1996,"revision":0,"is_surveyed":true},{"cell":1997,"revision":0,"is_surveyed":true},{"cell":1998,"revision":0,"is_surveyed":true},{"cell":1999,"revision":0,"is_surveyed":true},{"cell":2000,"revision":0,"is_surveyed":true},{"cell":2001,"revision":1,"is_surveyed":true},{"cell":2002,"revision":1,"is_surveyed":true},{"cell":2003,"revision":2,"is_surveyed":true},{"cell":2004,"revision":2,"is_surveyed":true},{"cell":2005,"revision":3,"is_surveyed":true},{"cell":2006,"revision":3,"is_surveyed":true},{"cell":2007,"revision":4,"is_surveyed":true},{"cell":2008,"revision":4,"is_surveyed":true},{"cell":2078,"revision":4,"is_surveyed":true},{"cell":2079,"revision":3,"is_surveyed":true},{"cell":2080,"revision":2,"is_surveyed":true},{"cell":2081,"revision":1,"is_surveyed":true},{"cell":2082,"revision":1,"is_surveyed":true},{"cell":2083,"revision":0,"is_surveyed":true},{"cell":2084,"revision":1,"is_surveyed":true},{"cell":2085,"revision":1,"is_surveyed":true},{"cell":2086,"revision":2,"is_surveyed":true},{"cell":2087,"revision":2,"is_surveyed":true},{"cell":2088,"revision":3,"is_surveyed":true},{"cell":2089,"revision":4,"is_surveyed":true},{"cell":2235,"revision":4,"is_surveyed":true},{"cell":2237,"revision":4,"is_surveyed":true},{"cell":2238,"revision":3,"is_surveyed":true},{"cell":2239,"revision":3,"is_surveyed":true},{"cell":2240,"revision":2,"is_surveyed":true},{"cell":2241,"revision":3,"is_surveyed":true},{"cell":2242,"revision":2,"is_surveyed":true},{"cell":2243,"revision":3,"is_surveyed":true},{"cell":2244,"revision":2,"is_surveyed":true},{"cell":2245,"revision":1,"is_surveyed":true},{"cell":2246,"revision":2,"is_surveyed":true},{"cell":2247,"revision":2,"is_surveyed":true},{"cell":2248,"revision":3,"is_surveyed":true},{"cell":2249,"revision":2,"is_surveyed":true},{"cell":2250,"revision":3,"is_surveyed":true},{"cell":2251,"revision":3,"is_surveyed":true},{"cell":2252,"revision":4,"is_surveyed":true},{"cell":2253,"revision":4,"is_surveyed":true},{"cell":2369,"revision":4,"is_surveyed":true},{"cell":2370,"revision":4,"is_surveyed":true},{"cell":2371,"revision":3,"is_surveyed":true},{"cell":2372,"revision":3,"is_surveyed":true},{"cell":2373,"revision":4,"is_surveyed":true},{"cell":2374,"revision":4,"is_surveyed":true},{"cell":2375,"revision":4,"is_surveyed":true},{"cell":2376,"revision":4,"is_surveyed":true},{"cell":2533,"revision":4,"is_surveyed":true},{"cell":2535,"revision":4,"is_surveyed":true}],"pins":[{"cell":1834,"revision":0}],"mite_x":-102.70265411607413,"mite_y":-362.6241021506638,"places_found":[],"times_swallowed":0}
