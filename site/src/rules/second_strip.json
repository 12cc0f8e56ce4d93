{"seed":1,"revision":1,"surveyed":[368,369,370,371,372,373,374,375,376,377,378,379,380,381,382,383,384,385,386,387,388,389,936,937,938,939,940,941,942,943,944,945,946,947,948,949,950,951,952,953,954,955,956,957,958,959,960,961,962,963,964,965,966,967,968,969,970,971,972,973,974,975,976,1098,1099,1100,1101,1102,1103,1104,1105,1106,1107,1108,1109,1110,1111,1112,1113,1114,1115,1116,1117,1118,1119,1120,1121,1122,1123,1124,1125,1126,1127,1128,1129,1130,1131,1132,1133,1134,1135,1136,1138,1139,1140,1141,1142,1143,1144,1145,1146,1147,1148,1149,1150,1151,1152,1153,1154,1155,1156,1157,1158,1159,1300,1301,1302,1303,1304,1305,1306,1307,1308,1309,1310,1311,1312,1313,1314,1315,1316,1317,1318,1319,1320,1321,1322,1323,1324,1325,1326,1327,1328,1329,1330,1331,1332,1333,1334,1335,1336,1337,1338,1349,1350,1351,1352,1353,1354,1355,1356,1357,1358,1359,1360,1361,1362,1363,1364,1365,1366,1367,1368,1369,1370,1371,1517,1518,1519,1520,1521,1522,1523,1524,1525,1526,1527,1528,1529,1530,1531,1532,1533,1534,1535,1536,1537,1538,1539,1540,1541,1542,1543,1544,1545,1546,1547,1548,1549,1550,1551,1552,1553,1554,1555,1576,1577,1578,1579,1580,1581,1582,1583,1584,1585,1586,1587,1588,1589,1590,1591,1592,1593,1594,1595,1596,1597,1749,1750,1751,1752,1753,1754,1755,1756,1757,1758,1759,1760,1761,1762,1763,1764,1765,1766,1767,1768,1769,1770,1771,1772,1773,1774,1775,1776,1777,1778,1779,1780,1781,1782,1783,1784,1785,1786,1787,1815,1816,1817,1818,1819,1820,1821,1822,1823,1824,1825,1826,1827,1828,1829,1830,1831,1832,1833,1834,1835,1836,1992,1993,1994,1995,1996,1997,1998,1999,2000,2001,2002,2003,2004,2005,2006,2007,2008,2009,2010,2011,2012,2013,2014,2015,2016,2017,2018,2019,2020,2021,2022,2023,2024,2025,2026,2027,2028,2029,2030,2063,2064,2065,2066,2067,2068,2069,2070,2071,2072,2073,2074,2075,2076,2077,2078,2079,2080,2081,2082,2083,2084,2085,2242,2243,2244,2245,2246,2247,2248,2249,2250,2251,2252,2253,2254,2255,2256,2257,2258,2259,2260,2261,2262,2263,2264,2265,2266,2267,2268,2269,2270,2271,2272,2273,2274,2275,2276,2277,2278,2279,2352,2353,2354,2355,2356,2357,2358,2359,2360,2361,2362,2363,2372,2552,2553,2554,2555,2556,2557,2558,2559,2560,2561,2562,2563,2564,2565,2566,2567,2568,2633,2634,2635,2636,2637,2638,2639,2640,2641,2749,2751,2753,2755,2757,2759,2760,2761,2762,2821,4695,4696,4697,4698,4699,4718,4719,4720,4721,4722,4723,4724,4725,4726,4727,4728,4729,4730,4731,4732,4733,4734,4735,4736,4737,4744,4745,4746,4747,4748,4749,4750,4751,4752,4753,4754,4755,4756,4757,4758,4759,4760,4761,4762,4763,4764,4765,4766,4767,4768,4769,4770,4771,4773,4774,4775,4776,4777,4778,4779,4780,4781,4782,4783,4784,4785,4786,4787,4788,4789,4790,4791,4792,4793,4794,4795,4796,4797,4798,4799,4800,4801,4802,4803,4804,4805,4806,4807,4808,4809,4810,4811,4812,4813,4814,4815,4816,4817,4818,4819,4820,4821,4822,4823,4824,4825,4826,4827,4828,4829,4830,4831,4832,4833,4834,4835,4836,4837,4838,4839,4840,4841,4842,4843,4844,4845,4846,4847,4848,4849,4850,4851,4852,4853,4854,4855,4856,4857,4858,4859,4860,4861,4862,4863,4864,4865,4866,4867,4868,4869,4870,4871,4872,4873,4874,4875,4876,4877,4878,4879,4880,4881,4882,4883,4884,4885,4886,4887,4888,4889,4890,4891,4892,4893,4894,4895,4896,4897,4898,4899,4900,4901,4902,4903,4904,4905,4906,4907,4908,4909,4910,4911,4912,4913,4914,4915,4916,4917,4918,4919,4920,4921,4922,4923,4924,4925,4926,4927,4928,4929,4930,4931,4932,4933,4934,4935,4936,4937,4938,4939,4940,4941,4942,4943,4944,4945,4946,4947,4948,4949,4950,4951,4952,4953,4954,4955,4956,4957,4958,4959,4960,4961,4962,4963,4964,4965,4966,4967,4968,4969,4970,4971,4972,4973,4974,4975,4976,4977,4978,4979,4980,4981,4982,4983,4984,4985,4986,4987,4988,4989,4990,4991,4992,4993,4994,4995,4996,4997,4998,4999,5000,5001,5002,5003,5004,5005,5006,5007,5008,5009,5010,5011,5012,5013,5014,5015,5016,5017,5018,5019,5020,5021,5022,5023,5024,5025,5026,5027,5028,5029,5030,5031,5032,5033,5034,5035,5036,5037,5038,5039,5040,5041,5042,5043,5044,5045,5046,5047,5048,5049,5050,5051,5052,5053,5054,5055,5056,5057,5058,5059,5060,5061,5062,5063,5064,5065,5066,5067,5068,5069,5070,5071,5072,5073,5074,5075,5076,5077,5078,5079,5080,5081,5082,5083,5084,5085,5086,5087,5088,5089,5090,5091,5092,5093,5094,5095,5096,5097,5098,5099,5100,5101,5102,5103,5104,5105,5106,5107,5108,5109,5110,5111,5112,5113,5114,5115,5116,5117,5118,5119,5120,5121,5122,5123,5124,5125,5126,5127,5128,5129,5193,5194,5195,5196,5197,5198,5199,5200,5201,5202,5203,5204,5205,5206,5207,5208,5209,5210,5211,5212,5213,5214,5215,5216,5217,5218,5219,5220,5221,5222,5223,5224,5225,5226,5227,5228,5229,5230,5231,5232,5233,5234,5235,5236,5237,5238,5239,5240,5241,5242,5243,5244,5245,5246,5247,5248,5249,5250,5251,5252,5253,5254,5255,5256,5257,5258,5259,5260,5261,5262,5263,5264,5265,5266,5267,5268,5269,5270,5271,5272,5273,5274,5275,5276,5277,5278,5279,5328,5329,5330,5331,5332,5333,5334,5335,5336,5337,5338,5339,5340,5341,5342,5343,5344,5345,5346,5347,5348,5349,5350,5351,5352,5353,5354,5355,5356,5357,5358,5359,5360,5361,5362,5363,5364,5365,5366,5367,5368,5369,5370,5371,5372,5373,5374,5375,5376,5377,5378,5379,5380,5381,5382,5383,5384,5385,5386,5387,5388,5389,5390,5391,5392,5393,5394,5395,5396,5397,5398,5401,5402,5403,5404,5405,5406,5407,5408,5409,5410,5411,5412,5413,5414,5415,5416,5417],"scraps":[{"cell":3088,"revision":0,"is_surveyed":true},{"cell":3089,"revision":0,"is_surveyed":true},{"cell":3091,"revision":0,"is_surveyed":true},{"cell":3114,"revision":0,"is_surveyed":true},{"cell":3115,"revision":0,"is_surveyed":true},{"cell":3116,"revision":0,"is_surveyed":true},{"cell":3117,"revision":0,"is_surveyed":true},{"cell":3118,"revision":0,"is_surveyed":true},{"cell":3119,"revision":0,"is_surveyed":true},{"cell":3120,"revision":0,"is_surveyed":true},{"cell":3121,"revision":0,"is_surveyed":true},{"cell":3122,"revision":0,"is_surveyed":true},{"cell":3123,"revision":0,"is_surveyed":true},{"cell":3148,"revision":0,"is_surveyed":true},{"cell":3149,"revision":0,"is_surveyed":true},{"cell":3150,"revision":0,"is_surveyed":true},{"cell":3151,"revision":0,"is_surveyed":true},{"cell":3152,"revision":0,"is_surveyed":true},{"cell":3153,"revision":0,"is_surveyed":true},{"cell":3154,"revision":0,"is_surveyed":true},{"cell":3165,"revision":0,"is_surveyed":true},{"cell":3167,"revision":0,"is_surveyed":true},{"cell":3168,"revision":0,"is_surveyed":true},{"cell":3169,"revision":0,"is_surveyed":true},{"cell":3170,"revision":0,"is_surveyed":true},{"cell":3171,"revision":0,"is_surveyed":true},{"cell":3172,"revision":0,"is_surveyed":true},{"cell":3173,"revision":0,"is_surveyed":true},{"cell":3174,"revision":0,"is_surveyed":true},{"cell":3201,"revision":0,"is_surveyed":true},{"cell":3202,"revision":0,"is_surveyed":true}],"pins":[{"cell":3151,"revision":0}],"mite_x":-99.10821018288327,"mite_y":-1030.6823606726614,"places_found":[1,15],"times_swallowed":0,"interruption":{"moult":{"phase":"peeling","seconds":1.0000000000000002,"strip":"back","strips_eaten":1},"seconds":46.149999999999515,"head_at_start_of_phase":{"skull":{"x":960.368547588597,"y":263.1826695871602,"z":8.74913962672369},"heading":2.25,"gape":6.791850905920679e-29},"is_riding":false},"strip":[{"cell":5168,"is_surveyed":false},{"cell":5169,"is_surveyed":false},{"cell":5163,"is_surveyed":false},{"cell":5164,"is_surveyed":false},{"cell":5165,"is_surveyed":false},{"cell":5166,"is_surveyed":false},{"cell":5167,"is_surveyed":false},{"cell":5170,"is_surveyed":false},{"cell":5171,"is_surveyed":false},{"cell":5172,"is_surveyed":false},{"cell":5314,"is_surveyed":false},{"cell":5315,"is_surveyed":false},{"cell":5160,"is_surveyed":true},{"cell":5161,"is_surveyed":false},{"cell":5162,"is_surveyed":false},{"cell":5173,"is_surveyed":false},{"cell":5174,"is_surveyed":false},{"cell":5311,"is_surveyed":false},{"cell":5312,"is_surveyed":false},{"cell":5313,"is_surveyed":false},{"cell":5157,"is_surveyed":true},{"cell":5158,"is_surveyed":true},{"cell":5159,"is_surveyed":true},{"cell":5175,"is_surveyed":true},{"cell":5176,"is_surveyed":true},{"cell":5308,"is_surveyed":true},{"cell":5309,"is_surveyed":true},{"cell":5310,"is_surveyed":true},{"cell":5153,"is_surveyed":true},{"cell":5154,"is_surveyed":true},{"cell":5155,"is_surveyed":true},{"cell":5156,"is_surveyed":true},{"cell":5177,"is_surveyed":true},{"cell":5178,"is_surveyed":true},{"cell":5305,"is_surveyed":true},{"cell":5306,"is_surveyed":true},{"cell":5307,"is_surveyed":true},{"cell":5152,"is_surveyed":true},{"cell":5179,"is_surveyed":true},{"cell":5303,"is_surveyed":true},{"cell":5304,"is_surveyed":true},{"cell":5150,"is_surveyed":true},{"cell":5151,"is_surveyed":true},{"cell":5180,"is_surveyed":true},{"cell":5181,"is_surveyed":true},{"cell":5300,"is_surveyed":true},{"cell":5301,"is_surveyed":true},{"cell":5302,"is_surveyed":true},{"cell":5316,"is_surveyed":true},{"cell":5147,"is_surveyed":true},{"cell":5148,"is_surveyed":true},{"cell":5149,"is_surveyed":true},{"cell":5182,"is_surveyed":true},{"cell":5299,"is_surveyed":true},{"cell":5317,"is_surveyed":true},{"cell":5145,"is_surveyed":true},{"cell":5146,"is_surveyed":true},{"cell":5183,"is_surveyed":true},{"cell":5297,"is_surveyed":true},{"cell":5298,"is_surveyed":true},{"cell":5318,"is_surveyed":true},{"cell":5144,"is_surveyed":true},{"cell":5184,"is_surveyed":true},{"cell":5294,"is_surveyed":true},{"cell":5295,"is_surveyed":true},{"cell":5296,"is_surveyed":true},{"cell":5319,"is_surveyed":true},{"cell":5142,"is_surveyed":true},{"cell":5143,"is_surveyed":true},{"cell":5185,"is_surveyed":true},{"cell":5292,"is_surveyed":true},{"cell":5293,"is_surveyed":true},{"cell":5320,"is_surveyed":true},{"cell":5140,"is_surveyed":true},{"cell":5141,"is_surveyed":true},{"cell":5186,"is_surveyed":true},{"cell":5187,"is_surveyed":true},{"cell":5290,"is_surveyed":true},{"cell":5291,"is_surveyed":true},{"cell":5321,"is_surveyed":true},{"cell":5138,"is_surveyed":true},{"cell":5139,"is_surveyed":true},{"cell":5188,"is_surveyed":true},{"cell":5288,"is_surveyed":true},{"cell":5289,"is_surveyed":true},{"cell":5322,"is_surveyed":true},{"cell":5418,"is_surveyed":true},{"cell":5136,"is_surveyed":true},{"cell":5137,"is_surveyed":true},{"cell":5189,"is_surveyed":true},{"cell":5287,"is_surveyed":true},{"cell":5323,"is_surveyed":true},{"cell":5324,"is_surveyed":true},{"cell":5134,"is_surveyed":true},{"cell":5135,"is_surveyed":true},{"cell":5190,"is_surveyed":true},{"cell":5285,"is_surveyed":true},{"cell":5286,"is_surveyed":true},{"cell":5325,"is_surveyed":true},{"cell":5132,"is_surveyed":true},{"cell":5133,"is_surveyed":true},{"cell":5191,"is_surveyed":true},{"cell":5282,"is_surveyed":true},{"cell":5283,"is_surveyed":true},{"cell":5284,"is_surveyed":true},{"cell":5326,"is_surveyed":true},{"cell":5400,"is_surveyed":true},{"cell":5130,"is_surveyed":true},{"cell":5131,"is_surveyed":true},{"cell":5192,"is_surveyed":true},{"cell":5280,"is_surveyed":true},{"cell":5281,"is_surveyed":true},{"cell":5327,"is_surveyed":true},{"cell":5399,"is_surveyed":true}]}
