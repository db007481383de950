time_ms,distance_m,steering_deg,lateral_g,timing_line
0,0.00,-1.0,-0.024,
100,5.08,0.0,0.042,
200,10.24,-0.9,-0.006,
300,15.46,-0.8,-0.014,
400,20.76,-0.3,0.037,
500,26.12,0.5,-0.046,
600,31.56,0.3,-0.043,
700,37.06,-0.8,-0.044,
800,42.64,-0.3,-0.048,
900,48.28,0.5,-0.037,
1000,53.99,0.7,-0.013,
1100,59.78,-0.6,0.036,
1200,65.63,0.4,-0.045,
1300,71.56,-0.6,-0.019,
1400,77.55,0.7,-0.010,
1500,83.59,0.6,0.002,
1600,89.57,0.0,-0.041,
1700,95.47,-0.1,0.016,
1800,101.31,-0.5,0.001,
1900,107.08,1.0,0.023,
2000,112.78,-0.0,0.047,
2100,118.40,-0.1,0.001,
2200,123.96,-0.4,-0.035,
2300,129.45,-0.5,0.027,
2400,134.87,0.1,0.037,
2500,140.21,0.1,0.046,
2600,145.49,-0.0,0.005,
2700,150.70,0.4,-0.017,
2800,155.84,0.9,0.030,
2900,160.91,0.6,-0.038,
3000,165.90,0.6,-0.049,
3100,170.83,-0.9,0.014,
3200,175.69,0.9,0.049,
3300,180.48,0.1,-0.032,
3400,185.19,0.8,-0.035,
3500,189.84,-1.0,0.027,
3600,194.42,0.1,0.033,
3700,198.93,-0.9,0.043,
3800,203.36,0.8,-0.040,
3900,207.73,0.0,0.004,
4000,212.03,0.3,-0.025,
4100,216.26,-0.9,-0.012,
4200,220.41,0.5,-0.024,
4300,224.50,-0.1,-0.005,
4400,228.52,1.0,0.028,
4500,232.47,-0.1,0.011,
4600,236.34,0.4,-0.047,
4700,240.15,-0.6,0.019,
4800,243.89,0.6,0.018,
4900,247.56,0.1,0.033,
5000,251.15,-0.6,0.059,
5100,254.68,4.8,0.225,
5200,258.14,12.4,0.598,
5300,261.53,22.4,1.014,
5400,264.84,29.4,1.434,
5500,268.09,35.8,1.534,
5600,271.27,35.0,1.557,
5700,274.44,35.3,1.547,
5800,277.61,35.5,1.522,
5900,280.78,35.7,1.505,
6000,283.95,35.2,1.534,
6100,287.12,34.8,1.562,
6200,290.29,34.9,1.521,
6300,293.46,36.6,1.527,
6400,296.63,35.5,1.543,
6500,299.80,36.4,1.509,
6600,302.97,35.4,1.515,
6700,306.15,36.4,1.557,
6800,309.32,36.8,1.509,
6900,312.49,35.2,1.548,
7000,315.66,35.2,1.570,
7100,318.83,35.0,1.509,
7200,322.00,36.8,1.561,
7300,325.17,35.4,1.492,
7400,328.34,35.8,1.577,
7500,331.51,36.7,1.571,
7600,334.68,35.3,1.519,
7700,337.85,36.1,1.505,
7800,341.02,35.3,1.509,
7900,344.19,35.3,1.540,
8000,347.36,35.8,1.574,
8100,350.53,36.3,1.528,
8200,353.91,31.9,1.504,
8300,357.61,26.7,1.195,
8400,361.62,17.6,0.854,
8500,365.94,7.3,0.425,
8600,370.52,0.9,0.066,
8700,375.34,-0.7,0.023,
8800,380.33,0.0,-0.023,
8900,385.43,0.1,0.041,
9000,390.55,0.4,0.040,
9100,395.62,0.2,0.036,
9200,400.56,-0.4,-0.007,
9300,405.29,-0.3,0.032,
9400,409.74,0.0,0.022,
9500,413.93,0.9,-0.049,
9600,418.12,-0.6,0.014,
9700,422.39,0.0,0.042,
9800,426.73,0.8,-0.023,
9900,431.13,0.8,0.015,
10000,435.61,-0.2,-0.010,
10100,440.16,0.9,0.041,
10200,444.77,0.4,0.008,
10300,449.46,-0.9,-0.047,
10400,454.22,-0.6,0.033,
10500,459.04,-0.7,0.025,
10600,463.94,0.8,-0.004,
10700,468.90,0.5,-0.007,
10800,473.94,0.2,-0.009,
10900,479.05,-0.0,-0.046,
11000,484.22,0.5,-0.045,
11100,489.47,0.9,-0.037,
11200,494.79,-0.1,0.048,
11300,500.17,-0.3,-0.014,
11400,505.63,-0.2,0.033,
11500,511.15,0.5,0.028,
11600,516.75,-0.8,-0.022,
11700,522.42,0.8,0.048,
11800,528.15,-0.1,0.039,
11900,533.96,0.3,-0.047,
12000,539.84,0.5,0.038,
12100,545.78,0.9,0.011,
12200,551.80,0.5,-0.008,
12300,557.88,1.0,-0.019,
12400,564.01,-0.5,-0.027,
12500,570.06,-1.0,-0.050,
12600,576.05,0.1,-0.005,
12700,581.97,0.3,0.034,
12800,587.82,-0.3,-0.014,
12900,593.60,-0.2,0.017,
13000,599.30,-0.2,0.016,
13100,604.94,-0.6,-0.034,
13200,610.51,0.1,-0.024,
13300,616.01,-0.1,-0.007,
13400,621.44,-0.7,0.028,
13500,626.79,0.8,0.040,
13600,632.08,0.6,0.004,
13700,637.30,-0.2,0.007,
13800,642.45,0.1,0.007,
13900,647.52,0.7,0.006,
14000,652.53,-0.2,-0.048,
14100,657.47,-0.2,0.047,
14200,662.34,-0.0,0.014,
14300,667.14,-0.5,0.030,
14400,671.86,-0.6,-0.015,
14500,676.52,0.3,-0.018,
14600,681.11,1.0,0.001,
14700,685.63,-0.1,-0.030,
14800,690.07,-0.1,-0.023,
14900,694.45,-0.2,0.009,
15000,698.76,-0.2,0.001,
15100,703.00,-0.3,-0.023,
15200,707.17,-0.8,-0.030,
15300,711.26,-0.1,0.014,
15400,715.29,-0.2,-0.027,
15500,719.25,0.1,-0.045,
15600,723.14,-0.8,-0.032,
15700,726.95,0.3,-0.009,
15800,730.70,-0.4,-0.018,
15900,734.38,0.9,0.022,
16000,737.99,0.3,-0.039,
16100,741.53,-0.0,0.013,
16200,744.99,-0.5,-0.044,
16300,748.39,0.2,-0.032,
16400,751.72,-0.9,0.036,
16500,754.98,0.0,0.024,
16600,758.16,0.6,0.039,
16700,761.28,0.9,0.028,
16800,764.33,1.9,0.035,
16900,767.31,9.4,0.329,
17000,770.21,19.4,0.676,
17100,773.05,30.8,1.054,
17200,775.81,42.5,1.375,
17300,778.48,51.3,1.509,
17400,781.05,54.5,1.498,
17500,783.52,53.6,1.367,
17600,785.94,55.2,1.303,
17700,788.32,55.5,1.259,
17800,790.64,54.2,1.249,
17900,792.93,53.7,1.142,
18000,795.17,54.9,1.106,
18100,797.39,54.6,1.106,
18200,799.59,53.7,1.144,
18300,801.78,54.6,1.149,
18400,803.96,54.5,1.124,
18500,806.14,54.3,1.146,
18600,808.33,54.8,1.059,
18700,810.51,54.2,1.096,
18800,812.69,54.4,1.142,
18900,814.88,53.9,1.105,
19000,817.06,55.5,1.094,
19100,819.25,54.7,1.106,
19200,821.43,54.2,1.056,
19300,823.61,55.5,1.071,
19400,825.80,54.2,1.135,
19500,827.98,54.7,1.104,
19600,830.16,55.3,1.056,
19700,832.35,53.9,1.058,
19800,834.53,53.8,1.064,
19900,836.71,55.1,1.098,
20000,838.90,55.1,1.080,
20100,841.08,54.2,1.097,
20200,843.27,53.7,1.113,
20300,845.46,54.8,1.142,
20400,847.66,54.3,1.150,
20500,849.89,53.6,1.139,
20600,852.16,53.6,1.212,
20700,854.46,54.4,1.214,
20800,856.81,53.8,1.286,
20900,859.20,54.4,1.367,
21000,861.65,53.7,1.455,
21100,864.16,53.8,1.434,
21200,866.77,48.0,1.406,
21300,869.49,37.9,1.237,
21400,872.29,25.8,0.855,
21500,875.16,14.0,0.529,
21600,878.10,4.2,0.234,
21700,881.11,-0.6,-0.039,
21800,884.19,0.4,-0.044,
21900,887.34,0.5,0.048,
22000,890.56,-0.7,-0.002,
22100,893.85,-0.3,-0.043,
22200,897.21,-0.9,-0.025,
22300,900.64,0.9,-0.012,
22400,904.14,0.4,-0.027,
22500,907.71,-0.6,-0.025,
22600,911.35,-0.8,0.041,
22700,915.06,0.4,0.018,
22800,918.84,0.9,0.002,
22900,922.69,0.0,0.035,
23000,926.61,0.3,0.030,
23100,930.60,-0.0,0.002,
23200,934.66,-0.2,0.040,
23300,938.79,0.1,-0.017,
23400,942.99,-0.5,-0.008,
23500,947.26,-0.5,-0.041,
23600,951.60,-1.0,-0.015,
23700,956.01,-0.6,0.036,
23800,960.49,-0.7,-0.013,
23900,965.04,0.5,0.017,
24000,969.66,-0.5,0.045,
24100,974.35,-0.9,-0.034,
24200,979.11,1.0,0.004,
24300,983.94,0.7,0.000,
24400,988.84,0.4,0.004,
24500,993.81,1.0,-0.000,
24600,998.85,-0.3,-0.014,
24700,1003.96,0.0,-0.043,
24800,1009.14,-0.1,-0.006,
24855,1012.01,-0.7,-0.019,S1
24900,1014.39,-0.5,0.024,
25000,1019.71,-0.1,-0.003,
25100,1025.09,-0.4,-0.017,
25200,1030.55,-0.0,-0.018,
25300,1036.08,-0.8,-0.018,
25400,1041.68,-0.5,0.040,
25500,1047.35,0.9,-0.026,
25600,1053.09,0.7,-0.046,
25700,1058.90,-0.6,-0.006,
25800,1064.78,1.0,-0.039,
25900,1070.73,0.8,-0.046,
26000,1076.75,0.1,-0.037,
26100,1082.84,0.8,0.045,
26200,1089.00,0.9,0.016,
26300,1095.21,0.8,-0.001,
26400,1101.37,-0.2,-0.016,
26500,1107.45,0.5,0.038,
26600,1113.47,0.9,0.001,
26700,1119.41,-0.7,-0.025,
26800,1125.28,-0.9,-0.018,
26900,1131.09,-0.9,-0.029,
27000,1136.82,0.4,0.024,
27100,1142.49,0.7,0.015,
27200,1148.08,-0.1,-0.035,
27300,1153.60,0.5,0.002,
27400,1159.06,0.3,-0.010,
27500,1164.44,0.6,0.037,
27600,1169.76,-0.6,0.022,
27700,1175.00,-0.8,0.041,
27800,1180.17,0.6,-0.002,
27900,1185.28,-0.7,0.034,
28000,1190.31,0.9,0.008,
28100,1195.28,-0.6,-0.007,
28200,1200.17,0.2,-0.045,
28300,1204.99,-0.3,0.023,
28400,1209.75,-0.0,-0.008,
28500,1214.43,0.1,0.027,
28600,1219.05,-0.7,0.042,
28700,1223.59,-0.1,0.009,
28800,1228.06,1.0,-0.049,
28900,1232.47,0.1,-0.017,
29000,1236.80,0.7,-0.013,
29100,1241.06,0.9,-0.023,
29200,1245.26,0.2,0.039,
29300,1249.38,-0.3,-0.029,
29400,1253.44,-0.7,0.019,
29500,1257.42,0.2,-0.048,
29600,1261.33,0.3,0.017,
29700,1265.18,-1.9,-0.096,
29800,1268.95,-7.8,-0.498,
29900,1272.66,-17.2,-0.976,
30000,1276.29,-24.4,-1.320,
30100,1279.85,-29.5,-1.569,
30200,1283.35,-28.9,-1.535,
30300,1286.84,-29.8,-1.561,
30400,1290.32,-29.8,-1.538,
30500,1293.81,-28.7,-1.527,
30600,1297.30,-29.8,-1.503,
30700,1300.78,-29.8,-1.533,
30800,1304.27,-28.9,-1.485,
30900,1307.75,-29.2,-1.484,
31000,1311.24,-28.9,-1.572,
31100,1314.72,-30.5,-1.573,
31200,1318.21,-29.6,-1.561,
31300,1321.70,-29.3,-1.513,
31400,1325.18,-29.7,-1.572,
31500,1328.67,-28.9,-1.498,
31600,1332.15,-28.7,-1.486,
31700,1335.64,-29.2,-1.506,
31800,1339.12,-29.4,-1.549,
31900,1342.61,-28.6,-1.551,
32000,1346.10,-28.8,-1.493,
32100,1349.58,-29.9,-1.516,
32200,1353.07,-30.5,-1.564,
32300,1356.55,-30.0,-1.490,
32400,1360.04,-29.3,-1.548,
32500,1363.53,-30.0,-1.515,
32600,1367.08,-25.7,-1.405,
32700,1370.70,-18.7,-1.057,
32800,1374.39,-10.1,-0.532,
32900,1378.15,-3.6,-0.176,
33000,1381.98,-0.1,-0.010,
33100,1385.89,-0.9,-0.012,
33200,1389.86,-0.3,0.019,
33300,1393.90,-0.7,-0.022,
33400,1398.01,0.7,-0.006,
33500,1402.19,0.5,-0.033,
33600,1406.44,-0.3,-0.045,
33700,1410.76,-0.2,0.002,
33800,1415.15,-0.1,-0.035,
33900,1419.61,-0.6,0.035,
34000,1424.14,0.7,0.036,
34100,1428.74,-1.0,0.016,
34200,1433.42,0.7,-0.030,
34300,1438.16,-0.1,-0.046,
34400,1442.97,1.0,-0.018,
34500,1447.85,0.9,-0.035,
34600,1452.80,0.1,-0.044,
34700,1457.82,-0.2,-0.017,
34800,1462.91,-0.6,-0.040,
34900,1468.07,-0.6,-0.016,
35000,1473.30,1.0,-0.036,
35100,1478.60,-0.6,0.038,
35200,1483.97,-0.4,-0.050,
35300,1489.41,-0.1,-0.044,
35400,1494.92,-0.8,-0.046,
35500,1500.51,0.3,-0.043,
35600,1506.16,-0.0,-0.029,
35700,1511.88,0.5,-0.040,
35800,1517.67,-0.6,-0.028,
35900,1523.53,0.7,0.004,
36000,1529.46,-0.9,0.047,
36100,1535.46,-0.4,-0.011,
36200,1541.53,0.6,0.047,
36300,1547.67,0.9,-0.008,
36400,1553.88,-0.9,0.005,
36500,1560.16,-0.6,0.006,
36600,1566.43,-0.2,-0.044,
36700,1572.63,0.8,-0.003,
36800,1578.76,0.7,-0.031,
36900,1584.83,0.1,0.034,
37000,1590.82,-0.3,0.014,
37100,1596.74,-0.9,-0.004,
37200,1602.59,-0.4,0.030,
37300,1608.37,0.0,-0.020,
37400,1614.08,-1.0,0.037,
37500,1619.72,0.1,0.022,
37600,1625.29,0.1,0.040,
37700,1630.79,-1.0,-0.025,
37800,1636.22,0.7,-0.010,
37900,1641.58,0.7,-0.028,
38000,1646.87,0.1,-0.030,
38100,1652.09,0.8,0.019,
38200,1657.24,0.2,0.002,
38300,1662.32,0.4,0.016,
38400,1667.33,-0.8,-0.035,
38500,1672.28,0.9,-0.010,
38600,1677.15,-0.5,0.045,
38700,1681.95,0.5,0.048,
38800,1686.68,0.5,0.011,
38900,1691.34,-0.4,-0.018,
39000,1695.93,-0.8,-0.020,
39100,1700.45,0.9,0.026,
39200,1704.90,0.5,0.035,
39300,1709.28,0.6,-0.020,
39400,1713.59,0.2,-0.038,
39500,1717.83,0.3,0.030,
39600,1722.00,0.7,0.030,
39700,1726.10,0.1,-0.016,
39800,1730.13,-0.7,-0.044,
39900,1734.09,0.2,-0.046,
40000,1737.98,0.4,0.005,
40100,1741.80,0.5,-0.033,
40200,1745.55,0.6,0.012,
40300,1749.24,-0.9,0.038,
40400,1752.85,0.7,-0.034,
40500,1756.39,-0.0,0.026,
40600,1759.86,0.4,-0.012,
40700,1763.26,0.4,0.013,
40800,1766.59,5.7,0.202,
40900,1769.85,13.7,0.637,
41000,1773.04,24.5,0.985,
41100,1776.16,32.9,1.378,
41200,1779.21,38.8,1.507,
41300,1782.19,40.6,1.542,
41400,1785.14,41.9,1.533,
41500,1788.09,40.9,1.558,
41600,1791.04,41.9,1.576,
41700,1793.99,40.8,1.555,
41800,1796.94,41.9,1.517,
41900,1799.89,40.9,1.494,
42000,1802.84,41.0,1.575,
42100,1805.79,41.2,1.527,
42200,1808.74,,1.574,
42300,1811.69,,1.515,
42400,1814.64,,1.552,
42500,1817.58,,1.538,
42600,1820.53,,1.494,
42700,1823.48,,1.576,
42800,1826.43,,1.579,
42900,1829.38,,1.566,
43000,1832.33,,1.508,
43100,1835.28,,1.495,
43200,1838.23,42.3,1.561,
43300,1841.18,41.3,1.572,
43400,1844.13,41.7,1.519,
43500,1847.08,40.9,1.518,
43600,1850.03,41.7,1.494,
43700,1852.98,42.1,1.496,
43800,1855.93,42.1,1.553,
43900,1858.88,41.9,1.499,
44000,1861.83,42.1,1.509,
44100,1864.81,39.1,1.571,
44200,1867.86,33.0,1.374,
44300,1870.98,24.4,1.029,
44400,1874.17,13.9,0.634,
44500,1877.43,4.1,0.282,
44600,1880.76,-0.1,-0.002,
44700,1884.16,-0.4,0.010,
44800,1887.63,0.5,0.022,
44900,1891.17,0.6,0.017,
45000,1894.78,-0.2,-0.021,
45100,1898.46,0.2,-0.017,
45200,1902.21,0.4,0.013,
45300,1906.03,-0.4,-0.030,
45400,1909.92,-1.0,0.034,
45500,1913.88,0.5,-0.047,
45600,1917.91,0.4,0.003,
45700,1922.01,0.2,0.017,
45800,1926.18,-0.5,-0.023,
45900,1930.42,-0.8,0.042,
46000,1934.73,0.5,-0.019,
46100,1939.11,0.0,-0.017,
46200,1943.56,-1.0,0.009,
46300,1948.08,-0.8,0.008,
46400,1952.67,0.7,0.014,
46500,1957.33,-0.9,-0.006,
46600,1962.06,0.4,-0.004,
46700,1966.86,0.9,0.025,
46800,1971.73,-0.8,-0.035,
46900,1976.67,-0.2,-0.037,
47000,1981.68,0.3,0.035,
47100,1986.76,0.4,0.009,
47200,1991.91,-0.3,0.022,
47300,1997.13,0.7,-0.032,
47400,2002.42,0.5,0.043,
47500,2007.78,-0.5,0.039,
47578,2012.01,0.6,-0.040,
