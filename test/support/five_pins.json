{"seed":7,"revision":10,"surveyed":[368,369,370,371,372,373,374,375,376,377,378,379,380,381,382,383,384,385,386,387,388,389,390,391,392,393,394,395,396,397,398,399,400,401,402,403,404,405,406,407,906,907,908,909,910,911,912,913,914,915,916,917,918,919,920,921,922,923,924,925,926,927,928,929,930,931,932,933,934,935,936,937,938,939,940,941,942,943,944,945,946,947,948,949,950,951,952,953,954,955,956,957,958,959,960,961,962,963,964,965,966,967,968,969,970,971,972,973,974,975,976,977,978,979,980,981,982,983,984,985,986,987,988,989,990,991,992,993,994,995,1070,1072,1074,1075,1076,1077,1078,1080,1081,1083,1085,1086,1087,1088,1089,1090,1091,1092,1093,1094,1095,1096,1097,1098,1099,1100,1101,1102,1103,1104,1105,1106,1107,1108,1109,1110,1111,1112,1113,1114,1115,1116,1117,1118,1119,1120,1121,1122,1123,1124,1125,1126,1127,1128,1129,1130,1131,1132,1133,1134,1135,1136,1137,1138,1139,1140,1141,1142,1143,1144,1145,1146,1147,1148,1149,1150,1151,1152,1153,1154,1155,1156,1157,1158,1159,1160,1161,1162,1163,1164,1173,1295,1298,1305,1307,1309,1311,1312,1313,1314,1315,1316,1317,1318,1319,1320,1321,1322,1323,1324,1325,1326,1327,1328,1329,1330,1331,1332,1333,1334,1335,1336,1337,1338,1339,1348,1349,1350,1351,1352,1353,1354,1355,1356,1357,1358,1359,1360,1361,1362,1363,1532,1533,1534,1542,1543,1544,1545,1546,1547,1548,1549,1550,1551,1552,1553,1554,1555,1556,1557,1558,1574,1575,1576,1577,1578,1579,1785,1786,1787,1788,1789,1790,1813,1814,1815,1816,1969,2029,2030,2031,2032,2062,2063,2064,2099,2100,2101,2209,2210,2211,2212,2213,2214,2215,2216,2217,2218,2219,2220,2221,2222,2224,2226,2234,2278,2279,2280,2281,2352,2353,2354,2378,2379,2380,2381,2382,2383,2384,2385,2386,2387,2388,2389,2390,2391,2392,2393,2499,2500,2501,2502,2503,2504,2505,2506,2507,2508,2509,2510,2511,2512,2513,2514,2515,2516,2517,2518,2519,2520,2521,2522,2523,2563,2564,2565,2566,2567,2568,2634,2635,2636,2637,2659,2660,2661,2662,2663,2664,2665,2666,2667,2668,2669,2670,2671,2672,2695,2697,2698,2699,2700,2701,2702,2703,2704,2705,2706,2707,2708,2709,2710,2711,2712,2713,2714,2715,2716,2717,2743,2744,2745,2750,2752,2753,2754,2755,2756,2757,2825,2826,2827,2828,2829,2830,2831,2832,2833,2846,2847,2848,2849,2850,2851,2852,2853,2854,2855,2856,2857,2858,2878,2880,2881,2882,2883,2884,2885,2886,2887,2888,2889,2890,2891,2892,2893,2894,2915,2916,2917,2918,2919,2920,2949,3305,3306,3307,3308,3329,3330,3331,3332,3333,3334,3335,3336,3337,3338,3339,3340,3341,3342,3343,3344,3345,3417,3418,3419,3420,3421,3422,3423,3424,3425,3426,3427],"scraps":[{"cell":996,"revision":4,"is_surveyed":false},{"cell":997,"revision":4,"is_surveyed":false},{"cell":999,"revision":4,"is_surveyed":false},{"cell":1000,"revision":4,"is_surveyed":false},{"cell":1001,"revision":4,"is_surveyed":false},{"cell":1055,"revision":4,"is_surveyed":false},{"cell":1056,"revision":4,"is_surveyed":false},{"cell":1057,"revision":4,"is_surveyed":false},{"cell":1058,"revision":3,"is_surveyed":false},{"cell":1059,"revision":3,"is_surveyed":false},{"cell":1060,"revision":3,"is_surveyed":false},{"cell":1061,"revision":3,"is_surveyed":false},{"cell":1062,"revision":4,"is_surveyed":false},{"cell":1063,"revision":3,"is_surveyed":false},{"cell":1064,"revision":3,"is_surveyed":false},{"cell":1065,"revision":2,"is_surveyed":false},{"cell":1066,"revision":3,"is_surveyed":false},{"cell":1067,"revision":4,"is_surveyed":false},{"cell":1068,"revision":3,"is_surveyed":false},{"cell":1069,"revision":4,"is_surveyed":false},{"cell":1071,"revision":4,"is_surveyed":false},{"cell":1073,"revision":4,"is_surveyed":false},{"cell":1079,"revision":4,"is_surveyed":true},{"cell":1082,"revision":4,"is_surveyed":true},{"cell":1084,"revision":4,"is_surveyed":true},{"cell":1165,"revision":4,"is_surveyed":true},{"cell":1166,"revision":4,"is_surveyed":true},{"cell":1167,"revision":3,"is_surveyed":true},{"cell":1168,"revision":3,"is_surveyed":true},{"cell":1169,"revision":4,"is_surveyed":true},{"cell":1170,"revision":3,"is_surveyed":true},{"cell":1171,"revision":4,"is_surveyed":true},{"cell":1172,"revision":4,"is_surveyed":true},{"cell":1174,"revision":4,"is_surveyed":false},{"cell":1175,"revision":3,"is_surveyed":false},{"cell":1176,"revision":3,"is_surveyed":false},{"cell":1177,"revision":2,"is_surveyed":false},{"cell":1178,"revision":2,"is_surveyed":false},{"cell":1179,"revision":1,"is_surveyed":false},{"cell":1180,"revision":2,"is_surveyed":false},{"cell":1181,"revision":2,"is_surveyed":false},{"cell":1182,"revision":2,"is_surveyed":false},{"cell":1183,"revision":2,"is_surveyed":false},{"cell":1184,"revision":2,"is_surveyed":false},{"cell":1185,"revision":3,"is_surveyed":false},{"cell":1186,"revision":4,"is_surveyed":false},{"cell":1187,"revision":4,"is_surveyed":false},{"cell":1257,"revision":4,"is_surveyed":false},{"cell":1258,"revision":3,"is_surveyed":false},{"cell":1259,"revision":3,"is_surveyed":false},{"cell":1260,"revision":2,"is_surveyed":false},{"cell":1261,"revision":2,"is_surveyed":false},{"cell":1262,"revision":1,"is_surveyed":false},{"cell":1263,"revision":1,"is_surveyed":false},{"cell":1264,"revision":1,"is_surveyed":false},{"cell":1265,"revision":0,"is_surveyed":true},{"cell":1266,"revision":1,"is_surveyed":false},{"cell":1267,"revision":0,"is_surveyed":true},{"cell":1268,"revision":0,"is_surveyed":true},{"cell":1269,"revision":1,"is_surveyed":false},{"cell":1270,"revision":0,"is_surveyed":true},{"cell":1271,"revision":1,"is_surveyed":false},{"cell":1272,"revision":2,"is_surveyed":false},{"cell":1273,"revision":2,"is_surveyed":false},{"cell":1274,"revision":3,"is_surveyed":false},{"cell":1275,"revision":2,"is_surveyed":false},{"cell":1276,"revision":3,"is_surveyed":false},{"cell":1277,"revision":4,"is_surveyed":false},{"cell":1278,"revision":3,"is_surveyed":false},{"cell":1279,"revision":3,"is_surveyed":false},{"cell":1280,"revision":3,"is_surveyed":true},{"cell":1281,"revision":2,"is_surveyed":false},{"cell":1282,"revision":2,"is_surveyed":true},{"cell":1283,"revision":3,"is_surveyed":true},{"cell":1284,"revision":2,"is_surveyed":true},{"cell":1285,"revision":2,"is_surveyed":true},{"cell":1286,"revision":1,"is_surveyed":true},{"cell":1287,"revision":2,"is_surveyed":true},{"cell":1288,"revision":3,"is_surveyed":true},{"cell":1289,"revision":2,"is_surveyed":true},{"cell":1290,"revision":3,"is_surveyed":true},{"cell":1291,"revision":4,"is_surveyed":true},{"cell":1292,"revision":3,"is_surveyed":true},{"cell":1293,"revision":4,"is_surveyed":true},{"cell":1294,"revision":4,"is_surveyed":true},{"cell":1296,"revision":4,"is_surveyed":true},{"cell":1297,"revision":4,"is_surveyed":true},{"cell":1299,"revision":4,"is_surveyed":true},{"cell":1300,"revision":4,"is_surveyed":true},{"cell":1301,"revision":3,"is_surveyed":true},{"cell":1302,"revision":4,"is_surveyed":true},{"cell":1303,"revision":3,"is_surveyed":true},{"cell":1304,"revision":4,"is_surveyed":true},{"cell":1306,"revision":4,"is_surveyed":true},{"cell":1308,"revision":4,"is_surveyed":true},{"cell":1310,"revision":4,"is_surveyed":true},{"cell":1364,"revision":4,"is_surveyed":true},{"cell":1365,"revision":4,"is_surveyed":true},{"cell":1366,"revision":3,"is_surveyed":true},{"cell":1367,"revision":3,"is_surveyed":true},{"cell":1368,"revision":3,"is_surveyed":true},{"cell":1369,"revision":2,"is_surveyed":true},{"cell":1370,"revision":2,"is_surveyed":true},{"cell":1371,"revision":3,"is_surveyed":true},{"cell":1372,"revision":3,"is_surveyed":true},{"cell":1373,"revision":3,"is_surveyed":true},{"cell":1374,"revision":3,"is_surveyed":true},{"cell":1375,"revision":3,"is_surveyed":true},{"cell":1376,"revision":2,"is_surveyed":true},{"cell":1377,"revision":1,"is_surveyed":true},{"cell":1378,"revision":1,"is_surveyed":true},{"cell":1379,"revision":0,"is_surveyed":true},{"cell":1380,"revision":1,"is_surveyed":true},{"cell":1381,"revision":1,"is_surveyed":false},{"cell":1382,"revision":1,"is_surveyed":false},{"cell":1383,"revision":2,"is_surveyed":false},{"cell":1384,"revision":2,"is_surveyed":false},{"cell":1385,"revision":3,"is_surveyed":false},{"cell":1386,"revision":2,"is_surveyed":false},{"cell":1387,"revision":1,"is_surveyed":false},{"cell":1388,"revision":1,"is_surveyed":false},{"cell":1389,"revision":0,"is_surveyed":true},{"cell":1390,"revision":0,"is_surveyed":true},{"cell":1391,"revision":0,"is_surveyed":true},{"cell":1392,"revision":0,"is_surveyed":true},{"cell":1393,"revision":0,"is_surveyed":true},{"cell":1394,"revision":1,"is_surveyed":false},{"cell":1395,"revision":1,"is_surveyed":false},{"cell":1396,"revision":2,"is_surveyed":false},{"cell":1397,"revision":3,"is_surveyed":false},{"cell":1398,"revision":4,"is_surveyed":false},{"cell":1475,"revision":4,"is_surveyed":false},{"cell":1476,"revision":3,"is_surveyed":false},{"cell":1477,"revision":3,"is_surveyed":false},{"cell":1478,"revision":2,"is_surveyed":false},{"cell":1479,"revision":1,"is_surveyed":false},{"cell":1480,"revision":0,"is_surveyed":true},{"cell":1481,"revision":0,"is_surveyed":true},{"cell":1482,"revision":0,"is_surveyed":true},{"cell":1483,"revision":0,"is_surveyed":true},{"cell":1484,"revision":0,"is_surveyed":true},{"cell":1485,"revision":0,"is_surveyed":true},{"cell":1486,"revision":0,"is_surveyed":true},{"cell":1487,"revision":0,"is_surveyed":true},{"cell":1488,"revision":0,"is_surveyed":true},{"cell":1489,"revision":0,"is_surveyed":true},{"cell":1490,"revision":0,"is_surveyed":true},{"cell":1491,"revision":1,"is_surveyed":false},{"cell":1492,"revision":1,"is_surveyed":false},{"cell":1493,"revision":2,"is_surveyed":false},{"cell":1494,"revision":3,"is_surveyed":false},{"cell":1495,"revision":2,"is_surveyed":false},{"cell":1496,"revision":2,"is_surveyed":false},{"cell":1497,"revision":1,"is_surveyed":false},{"cell":1498,"revision":1,"is_surveyed":false},{"cell":1499,"revision":0,"is_surveyed":true},{"cell":1500,"revision":0,"is_surveyed":true},{"cell":1501,"revision":0,"is_surveyed":true},{"cell":1502,"revision":0,"is_surveyed":true},{"cell":1503,"revision":0,"is_surveyed":true},{"cell":1504,"revision":0,"is_surveyed":true},{"cell":1505,"revision":0,"is_surveyed":true},{"cell":1506,"revision":0,"is_surveyed":true},{"cell":1507,"revision":1,"is_surveyed":true},{"cell":1508,"revision":2,"is_surveyed":true},{"cell":1509,"revision":1,"is_surveyed":true},{"cell":1510,"revision":2,"is_surveyed":true},{"cell":1511,"revision":2,"is_surveyed":true},{"cell":1512,"revision":3,"is_surveyed":true},{"cell":1513,"revision":2,"is_surveyed":true},{"cell":1514,"revision":2,"is_surveyed":true},{"cell":1515,"revision":2,"is_surveyed":true},{"cell":1516,"revision":1,"is_surveyed":true},{"cell":1517,"revision":2,"is_surveyed":true},{"cell":1518,"revision":1,"is_surveyed":true},{"cell":1519,"revision":1,"is_surveyed":true},{"cell":1520,"revision":0,"is_surveyed":true},{"cell":1521,"revision":1,"is_surveyed":true},{"cell":1522,"revision":2,"is_surveyed":true},{"cell":1523,"revision":1,"is_surveyed":true},{"cell":1524,"revision":2,"is_surveyed":true},{"cell":1525,"revision":2,"is_surveyed":true},{"cell":1526,"revision":3,"is_surveyed":true},{"cell":1527,"revision":2,"is_surveyed":true},{"cell":1528,"revision":3,"is_surveyed":true},{"cell":1529,"revision":3,"is_surveyed":true},{"cell":1530,"revision":4,"is_surveyed":true},{"cell":1531,"revision":4,"is_surveyed":true},{"cell":1535,"revision":4,"is_surveyed":true},{"cell":1536,"revision":4,"is_surveyed":true},{"cell":1537,"revision":3,"is_surveyed":true},{"cell":1538,"revision":4,"is_surveyed":true},{"cell":1539,"revision":4,"is_surveyed":true},{"cell":1540,"revision":3,"is_surveyed":true},{"cell":1541,"revision":4,"is_surveyed":true},{"cell":1580,"revision":4,"is_surveyed":true},{"cell":1581,"revision":4,"is_surveyed":true},{"cell":1582,"revision":4,"is_surveyed":true},{"cell":1583,"revision":4,"is_surveyed":true},{"cell":1584,"revision":3,"is_surveyed":true},{"cell":1585,"revision":2,"is_surveyed":true},{"cell":1586,"revision":3,"is_surveyed":true},{"cell":1587,"revision":2,"is_surveyed":true},{"cell":1588,"revision":3,"is_surveyed":true},{"cell":1589,"revision":4,"is_surveyed":true},{"cell":1590,"revision":4,"is_surveyed":true},{"cell":1591,"revision":3,"is_surveyed":true},{"cell":1592,"revision":2,"is_surveyed":true},{"cell":1593,"revision":1,"is_surveyed":true},{"cell":1594,"revision":1,"is_surveyed":true},{"cell":1595,"revision":0,"is_surveyed":true},{"cell":1596,"revision":0,"is_surveyed":true},{"cell":1597,"revision":0,"is_surveyed":true},{"cell":1598,"revision":0,"is_surveyed":true},{"cell":1599,"revision":1,"is_surveyed":true},{"cell":1600,"revision":1,"is_surveyed":true},{"cell":1601,"revision":2,"is_surveyed":true},{"cell":1602,"revision":1,"is_surveyed":true},{"cell":1603,"revision":0,"is_surveyed":true},{"cell":1604,"revision":0,"is_surveyed":true},{"cell":1605,"revision":0,"is_surveyed":true},{"cell":1606,"revision":0,"is_surveyed":true},{"cell":1607,"revision":0,"is_surveyed":true},{"cell":1608,"revision":0,"is_surveyed":true},{"cell":1609,"revision":0,"is_surveyed":true},{"cell":1610,"revision":1,"is_surveyed":false},{"cell":1611,"revision":2,"is_surveyed":false},{"cell":1612,"revision":2,"is_surveyed":false},{"cell":1613,"revision":2,"is_surveyed":false},{"cell":1614,"revision":1,"is_surveyed":false},{"cell":1615,"revision":0,"is_surveyed":true},{"cell":1616,"revision":0,"is_surveyed":true},{"cell":1617,"revision":0,"is_surveyed":true},{"cell":1618,"revision":0,"is_surveyed":true},{"cell":1619,"revision":0,"is_surveyed":true},{"cell":1620,"revision":0,"is_surveyed":true},{"cell":1621,"revision":1,"is_surveyed":false},{"cell":1622,"revision":2,"is_surveyed":false},{"cell":1623,"revision":3,"is_surveyed":false},{"cell":1624,"revision":4,"is_surveyed":false},{"cell":1708,"revision":4,"is_surveyed":false},{"cell":1710,"revision":4,"is_surveyed":false},{"cell":1711,"revision":3,"is_surveyed":false},{"cell":1712,"revision":2,"is_surveyed":false},{"cell":1713,"revision":1,"is_surveyed":false},{"cell":1714,"revision":1,"is_surveyed":false},{"cell":1715,"revision":0,"is_surveyed":true},{"cell":1716,"revision":1,"is_surveyed":false},{"cell":1717,"revision":0,"is_surveyed":true},{"cell":1718,"revision":0,"is_surveyed":true},{"cell":1719,"revision":1,"is_surveyed":false},{"cell":1720,"revision":0,"is_surveyed":true},{"cell":1721,"revision":0,"is_surveyed":true},{"cell":1722,"revision":1,"is_surveyed":false},{"cell":1723,"revision":1,"is_surveyed":false},{"cell":1724,"revision":2,"is_surveyed":false},{"cell":1725,"revision":2,"is_surveyed":false},{"cell":1726,"revision":3,"is_surveyed":false},{"cell":1727,"revision":3,"is_surveyed":false},{"cell":1728,"revision":2,"is_surveyed":false},{"cell":1729,"revision":1,"is_surveyed":false},{"cell":1730,"revision":1,"is_surveyed":false},{"cell":1731,"revision":0,"is_surveyed":true},{"cell":1732,"revision":0,"is_surveyed":true},{"cell":1733,"revision":0,"is_surveyed":true},{"cell":1734,"revision":0,"is_surveyed":true},{"cell":1735,"revision":0,"is_surveyed":true},{"cell":1736,"revision":0,"is_surveyed":true},{"cell":1737,"revision":0,"is_surveyed":true},{"cell":1738,"revision":0,"is_surveyed":true},{"cell":1739,"revision":0,"is_surveyed":true},{"cell":1740,"revision":0,"is_surveyed":true},{"cell":1741,"revision":1,"is_surveyed":true},{"cell":1742,"revision":1,"is_surveyed":true},{"cell":1743,"revision":2,"is_surveyed":true},{"cell":1744,"revision":2,"is_surveyed":true},{"cell":1745,"revision":1,"is_surveyed":true},{"cell":1746,"revision":1,"is_surveyed":true},{"cell":1747,"revision":0,"is_surveyed":true},{"cell":1748,"revision":0,"is_surveyed":true},{"cell":1749,"revision":0,"is_surveyed":true},{"cell":1750,"revision":0,"is_surveyed":true},{"cell":1751,"revision":0,"is_surveyed":true},{"cell":1752,"revision":0,"is_surveyed":true},{"cell":1753,"revision":0,"is_surveyed":true},{"cell":1754,"revision":0,"is_surveyed":true},{"cell":1755,"revision":0,"is_surveyed":true},{"cell":1756,"revision":0,"is_surveyed":true},{"cell":1757,"revision":0,"is_surveyed":true},{"cell":1758,"revision":1,"is_surveyed":true},{"cell":1759,"revision":1,"is_surveyed":true},{"cell":1760,"revision":2,"is_surveyed":true},{"cell":1761,"revision":2,"is_surveyed":true},{"cell":1762,"revision":3,"is_surveyed":true},{"cell":1763,"revision":3,"is_surveyed":true},{"cell":1764,"revision":4,"is_surveyed":true},{"cell":1765,"revision":3,"is_surveyed":true},{"cell":1766,"revision":3,"is_surveyed":true},{"cell":1767,"revision":2,"is_surveyed":true},{"cell":1768,"revision":2,"is_surveyed":true},{"cell":1769,"revision":1,"is_surveyed":true},{"cell":1770,"revision":1,"is_surveyed":true},{"cell":1771,"revision":2,"is_surveyed":true},{"cell":1772,"revision":1,"is_surveyed":true},{"cell":1773,"revision":1,"is_surveyed":true},{"cell":1774,"revision":2,"is_surveyed":true},{"cell":1775,"revision":3,"is_surveyed":true},{"cell":1776,"revision":2,"is_surveyed":true},{"cell":1777,"revision":3,"is_surveyed":true},{"cell":1778,"revision":2,"is_surveyed":false},{"cell":1779,"revision":3,"is_surveyed":true},{"cell":1780,"revision":3,"is_surveyed":false},{"cell":1781,"revision":4,"is_surveyed":true},{"cell":1782,"revision":3,"is_surveyed":false},{"cell":1783,"revision":4,"is_surveyed":false},{"cell":1784,"revision":4,"is_surveyed":false},{"cell":1817,"revision":4,"is_surveyed":false},{"cell":1818,"revision":3,"is_surveyed":false},{"cell":1819,"revision":2,"is_surveyed":false},{"cell":1820,"revision":2,"is_surveyed":false},{"cell":1821,"revision":1,"is_surveyed":false},{"cell":1822,"revision":1,"is_surveyed":true},{"cell":1823,"revision":0,"is_surveyed":true},{"cell":1824,"revision":0,"is_surveyed":true},{"cell":1825,"revision":0,"is_surveyed":true},{"cell":1826,"revision":0,"is_surveyed":true},{"cell":1827,"revision":1,"is_surveyed":true},{"cell":1828,"revision":2,"is_surveyed":true},{"cell":1829,"revision":3,"is_surveyed":true},{"cell":1830,"revision":3,"is_surveyed":true},{"cell":1831,"revision":2,"is_surveyed":true},{"cell":1832,"revision":1,"is_surveyed":true},{"cell":1833,"revision":0,"is_surveyed":true},{"cell":1834,"revision":0,"is_surveyed":true},{"cell":1835,"revision":0,"is_surveyed":true},{"cell":1836,"revision":0,"is_surveyed":true},{"cell":1837,"revision":0,"is_surveyed":true},{"cell":1838,"revision":0,"is_surveyed":true},{"cell":1839,"revision":1,"is_surveyed":true},{"cell":1840,"revision":2,"is_surveyed":true},{"cell":1841,"revision":1,"is_surveyed":true},{"cell":1842,"revision":0,"is_surveyed":true},{"cell":1843,"revision":0,"is_surveyed":true},{"cell":1844,"revision":0,"is_surveyed":true},{"cell":1845,"revision":0,"is_surveyed":true},{"cell":1846,"revision":0,"is_surveyed":true},{"cell":1847,"revision":1,"is_surveyed":true},{"cell":1848,"revision":2,"is_surveyed":true},{"cell":1849,"revision":2,"is_surveyed":false},{"cell":1850,"revision":3,"is_surveyed":false},{"cell":1851,"revision":3,"is_surveyed":false},{"cell":1852,"revision":3,"is_surveyed":false},{"cell":1853,"revision":2,"is_surveyed":false},{"cell":1854,"revision":1,"is_surveyed":false},{"cell":1855,"revision":2,"is_surveyed":false},{"cell":1856,"revision":1,"is_surveyed":false},{"cell":1857,"revision":2,"is_surveyed":false},{"cell":1858,"revision":2,"is_surveyed":false},{"cell":1859,"revision":2,"is_surveyed":false},{"cell":1860,"revision":3,"is_surveyed":false},{"cell":1861,"revision":4,"is_surveyed":false},{"cell":1954,"revision":4,"is_surveyed":false},{"cell":1955,"revision":3,"is_surveyed":false},{"cell":1956,"revision":4,"is_surveyed":false},{"cell":1957,"revision":3,"is_surveyed":false},{"cell":1958,"revision":4,"is_surveyed":false},{"cell":1959,"revision":3,"is_surveyed":false},{"cell":1960,"revision":2,"is_surveyed":false},{"cell":1961,"revision":3,"is_surveyed":false},{"cell":1962,"revision":3,"is_surveyed":false},{"cell":1963,"revision":2,"is_surveyed":false},{"cell":1964,"revision":3,"is_surveyed":false},{"cell":1965,"revision":3,"is_surveyed":false},{"cell":1966,"revision":4,"is_surveyed":false},{"cell":1967,"revision":4,"is_surveyed":false},{"cell":1968,"revision":4,"is_surveyed":false},{"cell":1970,"revision":4,"is_surveyed":true},{"cell":1971,"revision":3,"is_surveyed":true},{"cell":1972,"revision":3,"is_surveyed":true},{"cell":1973,"revision":2,"is_surveyed":true},{"cell":1974,"revision":1,"is_surveyed":true},{"cell":1975,"revision":2,"is_surveyed":true},{"cell":1976,"revision":1,"is_surveyed":true},{"cell":1977,"revision":2,"is_surveyed":true},{"cell":1978,"revision":1,"is_surveyed":true},{"cell":1979,"revision":1,"is_surveyed":true},{"cell":1980,"revision":2,"is_surveyed":true},{"cell":1981,"revision":1,"is_surveyed":true},{"cell":1982,"revision":1,"is_surveyed":true},{"cell":1983,"revision":2,"is_surveyed":true},{"cell":1984,"revision":2,"is_surveyed":true},{"cell":1985,"revision":3,"is_surveyed":true},{"cell":1986,"revision":2,"is_surveyed":true},{"cell":1987,"revision":2,"is_surveyed":true},{"cell":1988,"revision":1,"is_surveyed":true},{"cell":1989,"revision":0,"is_surveyed":true},{"cell":1990,"revision":1,"is_surveyed":true},{"cell":1991,"revision":0,"is_surveyed":true},{"cell":1992,"revision":0,"is_surveyed":true},{"cell":1993,"revision":0,"is_surveyed":true},{"cell":1994,"revision":0,"is_surveyed":true},{"cell":1995,"revision":0,"is_surveyed":true},{"cell":1996,"revision":0,"is_surveyed":true},{"cell":1997,"revision":0,"is_surveyed":true},{"cell":1998,"revision":0,"is_surveyed":true},{"cell":1999,"revision":1,"is_surveyed":true},{"cell":2000,"revision":1,"is_surveyed":true},{"cell":2001,"revision":2,"is_surveyed":true},{"cell":2002,"revision":2,"is_surveyed":true},{"cell":2003,"revision":3,"is_surveyed":true},{"cell":2004,"revision":3,"is_surveyed":true},{"cell":2005,"revision":3,"is_surveyed":true},{"cell":2006,"revision":3,"is_surveyed":true},{"cell":2007,"revision":2,"is_surveyed":true},{"cell":2008,"revision":2,"is_surveyed":true},{"cell":2009,"revision":1,"is_surveyed":true},{"cell":2010,"revision":1,"is_surveyed":true},{"cell":2011,"revision":0,"is_surveyed":true},{"cell":2012,"revision":0,"is_surveyed":true},{"cell":2013,"revision":0,"is_surveyed":true},{"cell":2014,"revision":0,"is_surveyed":true},{"cell":2015,"revision":0,"is_surveyed":true},{"cell":2016,"revision":0,"is_surveyed":true},{"cell":2017,"revision":0,"is_surveyed":true},{"cell":2018,"revision":0,"is_surveyed":true},{"cell":2019,"revision":1,"is_surveyed":false},{"cell":2020,"revision":0,"is_surveyed":true},{"cell":2021,"revision":1,"is_surveyed":false},{"cell":2022,"revision":1,"is_surveyed":false},{"cell":2023,"revision":2,"is_surveyed":false},{"cell":2024,"revision":2,"is_surveyed":false},{"cell":2025,"revision":3,"is_surveyed":false},{"cell":2026,"revision":3,"is_surveyed":false},{"cell":2027,"revision":4,"is_surveyed":false},{"cell":2028,"revision":4,"is_surveyed":false},{"cell":2065,"revision":4,"is_surveyed":false},{"cell":2066,"revision":3,"is_surveyed":false},{"cell":2067,"revision":2,"is_surveyed":false},{"cell":2068,"revision":1,"is_surveyed":false},{"cell":2069,"revision":0,"is_surveyed":true},{"cell":2070,"revision":0,"is_surveyed":true},{"cell":2071,"revision":0,"is_surveyed":true},{"cell":2072,"revision":0,"is_surveyed":true},{"cell":2073,"revision":0,"is_surveyed":true},{"cell":2074,"revision":0,"is_surveyed":true},{"cell":2075,"revision":0,"is_surveyed":true},{"cell":2076,"revision":1,"is_surveyed":true},{"cell":2077,"revision":2,"is_surveyed":true},{"cell":2078,"revision":3,"is_surveyed":true},{"cell":2079,"revision":3,"is_surveyed":true},{"cell":2080,"revision":3,"is_surveyed":true},{"cell":2081,"revision":2,"is_surveyed":true},{"cell":2082,"revision":1,"is_surveyed":true},{"cell":2083,"revision":1,"is_surveyed":true},{"cell":2084,"revision":1,"is_surveyed":true},{"cell":2085,"revision":1,"is_surveyed":true},{"cell":2086,"revision":1,"is_surveyed":true},{"cell":2087,"revision":2,"is_surveyed":true},{"cell":2088,"revision":3,"is_surveyed":true},{"cell":2089,"revision":3,"is_surveyed":true},{"cell":2090,"revision":3,"is_surveyed":true},{"cell":2091,"revision":2,"is_surveyed":true},{"cell":2092,"revision":3,"is_surveyed":true},{"cell":2093,"revision":2,"is_surveyed":true},{"cell":2094,"revision":3,"is_surveyed":true},{"cell":2095,"revision":3,"is_surveyed":true},{"cell":2096,"revision":3,"is_surveyed":true},{"cell":2097,"revision":4,"is_surveyed":true},{"cell":2098,"revision":4,"is_surveyed":true},{"cell":2102,"revision":4,"is_surveyed":false},{"cell":2103,"revision":4,"is_surveyed":false},{"cell":2104,"revision":4,"is_surveyed":false},{"cell":2105,"revision":4,"is_surveyed":false},{"cell":2223,"revision":4,"is_surveyed":true},{"cell":2225,"revision":4,"is_surveyed":true},{"cell":2227,"revision":4,"is_surveyed":true},{"cell":2228,"revision":3,"is_surveyed":true},{"cell":2229,"revision":4,"is_surveyed":true},{"cell":2230,"revision":4,"is_surveyed":true},{"cell":2231,"revision":3,"is_surveyed":true},{"cell":2232,"revision":4,"is_surveyed":true},{"cell":2233,"revision":4,"is_surveyed":true},{"cell":2235,"revision":4,"is_surveyed":true},{"cell":2236,"revision":4,"is_surveyed":true},{"cell":2237,"revision":3,"is_surveyed":true},{"cell":2238,"revision":2,"is_surveyed":true},{"cell":2239,"revision":3,"is_surveyed":true},{"cell":2240,"revision":2,"is_surveyed":true},{"cell":2241,"revision":3,"is_surveyed":true},{"cell":2242,"revision":2,"is_surveyed":true},{"cell":2243,"revision":2,"is_surveyed":true},{"cell":2244,"revision":2,"is_surveyed":true},{"cell":2245,"revision":2,"is_surveyed":true},{"cell":2246,"revision":2,"is_surveyed":true},{"cell":2247,"revision":2,"is_surveyed":true},{"cell":2248,"revision":1,"is_surveyed":true},{"cell":2249,"revision":2,"is_surveyed":true},{"cell":2250,"revision":1,"is_surveyed":true},{"cell":2251,"revision":2,"is_surveyed":true},{"cell":2252,"revision":1,"is_surveyed":true},{"cell":2253,"revision":2,"is_surveyed":true},{"cell":2254,"revision":2,"is_surveyed":true},{"cell":2255,"revision":3,"is_surveyed":true},{"cell":2256,"revision":2,"is_surveyed":true},{"cell":2257,"revision":2,"is_surveyed":true},{"cell":2258,"revision":2,"is_surveyed":true},{"cell":2259,"revision":1,"is_surveyed":true},{"cell":2260,"revision":2,"is_surveyed":true},{"cell":2261,"revision":1,"is_surveyed":true},{"cell":2262,"revision":0,"is_surveyed":true},{"cell":2263,"revision":0,"is_surveyed":true},{"cell":2264,"revision":0,"is_surveyed":true},{"cell":2265,"revision":0,"is_surveyed":true},{"cell":2266,"revision":0,"is_surveyed":true},{"cell":2267,"revision":0,"is_surveyed":true},{"cell":2268,"revision":0,"is_surveyed":true},{"cell":2269,"revision":0,"is_surveyed":true},{"cell":2270,"revision":1,"is_surveyed":false},{"cell":2271,"revision":1,"is_surveyed":false},{"cell":2272,"revision":2,"is_surveyed":false},{"cell":2273,"revision":2,"is_surveyed":false},{"cell":2274,"revision":3,"is_surveyed":false},{"cell":2275,"revision":3,"is_surveyed":false},{"cell":2276,"revision":4,"is_surveyed":false},{"cell":2277,"revision":4,"is_surveyed":false},{"cell":2355,"revision":4,"is_surveyed":false},{"cell":2356,"revision":3,"is_surveyed":false},{"cell":2357,"revision":2,"is_surveyed":false},{"cell":2358,"revision":1,"is_surveyed":false},{"cell":2359,"revision":0,"is_surveyed":true},{"cell":2360,"revision":0,"is_surveyed":true},{"cell":2361,"revision":0,"is_surveyed":true},{"cell":2362,"revision":1,"is_surveyed":false},{"cell":2363,"revision":1,"is_surveyed":true},{"cell":2364,"revision":2,"is_surveyed":true},{"cell":2365,"revision":3,"is_surveyed":true},{"cell":2366,"revision":2,"is_surveyed":true},{"cell":2367,"revision":1,"is_surveyed":true},{"cell":2368,"revision":1,"is_surveyed":true},{"cell":2369,"revision":0,"is_surveyed":true},{"cell":2370,"revision":0,"is_surveyed":true},{"cell":2371,"revision":1,"is_surveyed":true},{"cell":2372,"revision":1,"is_surveyed":true},{"cell":2373,"revision":1,"is_surveyed":true},{"cell":2374,"revision":2,"is_surveyed":true},{"cell":2375,"revision":3,"is_surveyed":true},{"cell":2376,"revision":4,"is_surveyed":true},{"cell":2377,"revision":4,"is_surveyed":true},{"cell":2524,"revision":4,"is_surveyed":true},{"cell":2525,"revision":4,"is_surveyed":true},{"cell":2526,"revision":3,"is_surveyed":true},{"cell":2527,"revision":3,"is_surveyed":true},{"cell":2528,"revision":2,"is_surveyed":true},{"cell":2529,"revision":2,"is_surveyed":true},{"cell":2530,"revision":1,"is_surveyed":true},{"cell":2531,"revision":1,"is_surveyed":true},{"cell":2532,"revision":0,"is_surveyed":true},{"cell":2533,"revision":0,"is_surveyed":true},{"cell":2534,"revision":0,"is_surveyed":true},{"cell":2535,"revision":0,"is_surveyed":true},{"cell":2536,"revision":0,"is_surveyed":true},{"cell":2537,"revision":0,"is_surveyed":true},{"cell":2538,"revision":0,"is_surveyed":true},{"cell":2539,"revision":0,"is_surveyed":true},{"cell":2540,"revision":0,"is_surveyed":true},{"cell":2541,"revision":0,"is_surveyed":true},{"cell":2542,"revision":0,"is_surveyed":true},{"cell":2543,"revision":1,"is_surveyed":true},{"cell":2544,"revision":1,"is_surveyed":true},{"cell":2545,"revision":2,"is_surveyed":true},{"cell":2546,"revision":2,"is_surveyed":true},{"cell":2547,"revision":3,"is_surveyed":true},{"cell":2548,"revision":3,"is_surveyed":true},{"cell":2549,"revision":3,"is_surveyed":true},{"cell":2550,"revision":2,"is_surveyed":true},{"cell":2551,"revision":3,"is_surveyed":true},{"cell":2552,"revision":2,"is_surveyed":false},{"cell":2553,"revision":1,"is_surveyed":false},{"cell":2554,"revision":1,"is_surveyed":false},{"cell":2555,"revision":2,"is_surveyed":false},{"cell":2556,"revision":1,"is_surveyed":false},{"cell":2557,"revision":2,"is_surveyed":false},{"cell":2558,"revision":2,"is_surveyed":false},{"cell":2559,"revision":3,"is_surveyed":false},{"cell":2560,"revision":3,"is_surveyed":false},{"cell":2561,"revision":4,"is_surveyed":false},{"cell":2562,"revision":4,"is_surveyed":false},{"cell":2638,"revision":4,"is_surveyed":false},{"cell":2639,"revision":3,"is_surveyed":false},{"cell":2640,"revision":3,"is_surveyed":false},{"cell":2641,"revision":2,"is_surveyed":false},{"cell":2642,"revision":3,"is_surveyed":true},{"cell":2643,"revision":4,"is_surveyed":true},{"cell":2644,"revision":4,"is_surveyed":true},{"cell":2645,"revision":4,"is_surveyed":true},{"cell":2646,"revision":3,"is_surveyed":true},{"cell":2647,"revision":2,"is_surveyed":true},{"cell":2648,"revision":1,"is_surveyed":true},{"cell":2649,"revision":0,"is_surveyed":true},{"cell":2650,"revision":0,"is_surveyed":true},{"cell":2651,"revision":0,"is_surveyed":true},{"cell":2652,"revision":0,"is_surveyed":true},{"cell":2653,"revision":0,"is_surveyed":true},{"cell":2654,"revision":0,"is_surveyed":true},{"cell":2655,"revision":1,"is_surveyed":true},{"cell":2656,"revision":2,"is_surveyed":true},{"cell":2657,"revision":3,"is_surveyed":true},{"cell":2658,"revision":4,"is_surveyed":true},{"cell":2718,"revision":4,"is_surveyed":true},{"cell":2719,"revision":3,"is_surveyed":true},{"cell":2720,"revision":3,"is_surveyed":true},{"cell":2721,"revision":2,"is_surveyed":true},{"cell":2722,"revision":2,"is_surveyed":true},{"cell":2723,"revision":1,"is_surveyed":true},{"cell":2724,"revision":1,"is_surveyed":true},{"cell":2725,"revision":0,"is_surveyed":true},{"cell":2726,"revision":0,"is_surveyed":true},{"cell":2727,"revision":0,"is_surveyed":true},{"cell":2728,"revision":0,"is_surveyed":true},{"cell":2729,"revision":0,"is_surveyed":true},{"cell":2730,"revision":0,"is_surveyed":true},{"cell":2731,"revision":0,"is_surveyed":true},{"cell":2732,"revision":0,"is_surveyed":true},{"cell":2733,"revision":0,"is_surveyed":true},{"cell":2734,"revision":0,"is_surveyed":true},{"cell":2735,"revision":1,"is_surveyed":false},{"cell":2736,"revision":1,"is_surveyed":true},{"cell":2737,"revision":2,"is_surveyed":true},{"cell":2738,"revision":2,"is_surveyed":true},{"cell":2739,"revision":3,"is_surveyed":true},{"cell":2740,"revision":3,"is_surveyed":true},{"cell":2741,"revision":4,"is_surveyed":true},{"cell":2742,"revision":4,"is_surveyed":true},{"cell":2746,"revision":4,"is_surveyed":true},{"cell":2747,"revision":3,"is_surveyed":false},{"cell":2748,"revision":4,"is_surveyed":false},{"cell":2749,"revision":4,"is_surveyed":false},{"cell":2751,"revision":4,"is_surveyed":false},{"cell":2834,"revision":4,"is_surveyed":true},{"cell":2835,"revision":3,"is_surveyed":true},{"cell":2836,"revision":2,"is_surveyed":false},{"cell":2837,"revision":1,"is_surveyed":false},{"cell":2838,"revision":1,"is_surveyed":false},{"cell":2839,"revision":0,"is_surveyed":true},{"cell":2840,"revision":0,"is_surveyed":true},{"cell":2841,"revision":1,"is_surveyed":true},{"cell":2842,"revision":2,"is_surveyed":true},{"cell":2843,"revision":2,"is_surveyed":true},{"cell":2844,"revision":3,"is_surveyed":true},{"cell":2845,"revision":4,"is_surveyed":true},{"cell":3309,"revision":4,"is_surveyed":true},{"cell":3310,"revision":4,"is_surveyed":true},{"cell":3311,"revision":3,"is_surveyed":true},{"cell":3312,"revision":4,"is_surveyed":true},{"cell":3313,"revision":3,"is_surveyed":true},{"cell":3314,"revision":3,"is_surveyed":true},{"cell":3315,"revision":2,"is_surveyed":true},{"cell":3316,"revision":1,"is_surveyed":false},{"cell":3317,"revision":2,"is_surveyed":false},{"cell":3318,"revision":1,"is_surveyed":false},{"cell":3319,"revision":2,"is_surveyed":false},{"cell":3320,"revision":1,"is_surveyed":false},{"cell":3321,"revision":2,"is_surveyed":false},{"cell":3322,"revision":2,"is_surveyed":false},{"cell":3323,"revision":3,"is_surveyed":false},{"cell":3324,"revision":2,"is_surveyed":false},{"cell":3325,"revision":3,"is_surveyed":false},{"cell":3326,"revision":3,"is_surveyed":false},{"cell":3327,"revision":4,"is_surveyed":false},{"cell":3328,"revision":4,"is_surveyed":true}],"pins":[{"cell":1485,"revision":0},{"cell":1606,"revision":0},{"cell":2072,"revision":0},{"cell":2651,"revision":0},{"cell":1752,"revision":0}],"mite_x":-126.41274530339028,"mite_y":-369.86964662266723,"places_found":[8],"times_swallowed":0,"strip":[],"carried_off":[],"plates":[],"names":[],"lettering":[]}
