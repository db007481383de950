time_ms,distance_m,steering_deg,lateral_g,timing_line
0,0.00,-1.0,-0.037,
100,5.08,0.5,-0.004,
200,10.24,0.1,-0.028,
300,15.46,-0.9,0.018,
400,20.76,0.4,0.043,
500,26.12,-0.2,0.002,
600,31.56,0.7,-0.047,
700,37.06,-0.9,0.003,
800,42.64,0.3,-0.049,
900,48.28,-0.2,-0.043,
1000,53.99,-0.2,0.019,
1100,59.78,0.2,0.043,
1200,65.63,0.7,0.003,
1300,71.56,-0.8,0.015,
1400,77.55,-0.2,0.020,
1500,83.59,0.8,0.026,
1600,89.57,-0.5,-0.045,
1700,95.47,0.5,-0.017,
1800,101.31,0.3,0.026,
1900,107.08,1.0,-0.013,
2000,112.78,-0.5,0.048,
2100,118.40,0.4,0.025,
2200,123.96,0.3,-0.043,
2300,129.45,0.3,0.038,
2400,134.87,-0.5,-0.006,
2500,140.21,0.5,-0.002,
2600,145.49,-0.5,-0.023,
2700,150.70,-0.3,-0.033,
2800,155.84,-0.0,0.040,
2900,160.91,0.8,-0.044,
3000,165.90,0.8,0.000,
3100,170.83,0.0,-0.018,
3200,175.69,1.0,-0.001,
3300,180.48,-0.5,-0.041,
3400,185.19,0.9,-0.043,
3500,189.84,0.0,-0.012,
3600,194.42,-0.4,0.041,
3700,198.93,0.1,-0.004,
3800,203.36,0.9,-0.045,
3900,207.73,0.5,0.027,
4000,212.03,0.7,-0.037,
4100,216.26,-1.0,0.019,
4200,220.41,0.7,0.013,
4300,224.50,0.5,0.023,
4400,228.52,1.0,0.039,
4500,232.47,-0.5,-0.019,
4600,236.34,-0.3,0.001,
4700,240.15,0.2,0.035,
4800,243.89,-0.2,0.034,
4900,247.56,-0.5,-0.008,
5000,251.15,0.4,0.013,
5100,254.68,4.2,0.207,
5200,258.14,12.1,0.641,
5300,261.53,22.8,1.011,
5400,264.84,30.3,1.384,
5500,268.09,35.9,1.560,
5600,271.27,35.9,1.568,
5700,274.44,36.1,1.563,
5800,277.61,35.1,1.500,
5900,280.78,36.3,1.492,
6000,283.95,35.0,1.507,
6100,287.12,34.8,1.520,
6200,290.29,34.9,1.550,
6300,293.46,36.7,1.503,
6400,296.63,35.2,1.511,
6500,299.80,36.6,1.544,
6600,302.97,35.1,1.547,
6700,306.15,35.6,1.518,
6800,309.32,35.8,1.494,
6900,312.49,36.0,1.564,
7000,315.66,36.0,1.575,
7100,318.83,35.9,1.494,
7200,322.00,36.8,1.520,
7300,325.17,35.1,1.536,
7400,328.34,35.3,1.528,
7500,331.51,35.7,1.575,
7600,334.68,35.1,1.499,
7700,337.85,35.5,1.542,
7800,341.02,35.1,1.544,
7900,344.19,36.1,1.559,
8000,347.36,35.3,1.527,
8100,350.53,35.5,1.508,
8200,353.74,31.9,1.514,
8300,357.03,25.8,1.181,
8400,360.39,17.7,0.813,
8500,363.81,7.1,0.436,
8600,367.31,0.8,0.050,
8700,370.88,-0.9,-0.013,
8800,374.51,-0.5,-0.036,
8900,378.22,0.6,-0.004,
9000,382.00,-0.3,-0.005,
9100,385.84,0.6,0.043,
9200,389.76,0.3,-0.028,
9300,393.75,0.4,0.041,
9400,397.80,-0.5,0.036,
9500,401.93,-0.1,0.001,
9600,406.12,0.2,0.032,
9700,410.39,0.5,-0.004,
9800,414.73,0.9,0.013,
9900,419.13,-0.1,0.032,
10000,423.61,0.4,0.020,
10100,428.16,1.0,0.045,
10200,432.77,0.7,-0.021,
10300,437.46,0.1,0.001,
10400,442.22,-0.8,-0.009,
10500,447.04,0.2,0.038,
10600,451.94,-0.1,0.023,
10700,456.90,0.7,0.022,
10800,461.94,0.6,0.021,
10900,467.05,0.5,-0.048,
11000,472.22,0.8,0.002,
11100,477.47,-0.1,-0.043,
11200,482.79,0.4,-0.001,
11300,488.17,0.3,0.018,
11400,493.63,-0.6,0.042,
11500,499.15,0.7,0.039,
11600,504.75,0.1,-0.036,
11700,510.42,-0.1,0.049,
11800,516.15,-0.6,-0.005,
11900,521.96,-0.4,0.001,
12000,527.84,0.8,-0.006,
12100,533.78,-0.1,0.031,
12200,539.80,-0.3,-0.029,
12300,545.88,1.0,-0.035,
12400,552.01,0.3,0.012,
12500,558.06,-1.0,-0.050,
12600,564.05,0.5,0.023,
12700,569.97,-0.4,-0.008,
12800,575.82,0.4,0.018,
12900,581.60,-0.6,0.034,
13000,587.30,0.4,0.033,
13100,592.94,-0.8,-0.042,
13200,598.51,0.5,0.013,
13300,604.01,-0.6,-0.029,
13400,609.44,-0.8,-0.011,
13500,614.79,0.9,0.045,
13600,620.08,-0.2,-0.023,
13700,625.30,0.4,-0.022,
13800,630.45,0.6,0.028,
13900,635.52,-0.2,-0.022,
14000,640.53,-0.6,-0.049,
14100,645.47,-0.6,0.048,
14200,650.34,-0.5,0.032,
14300,655.14,-0.7,-0.010,
14400,659.86,0.2,-0.032,
14500,664.52,0.7,-0.034,
14600,669.11,1.0,-0.024,
14700,673.63,-0.5,-0.040,
14800,678.07,-0.6,0.013,
14900,682.45,0.4,0.029,
15000,686.76,0.4,0.025,
15100,691.00,0.3,0.013,
15200,695.17,-0.9,0.010,
15300,699.26,-0.5,-0.018,
15400,703.29,0.4,-0.038,
15500,707.25,0.5,0.003,
15600,711.14,0.1,0.009,
15700,714.95,-0.3,0.020,
15800,718.70,-0.7,-0.034,
15900,722.38,-0.0,0.036,
16000,725.99,0.6,0.006,
16100,729.53,0.5,-0.018,
16200,732.99,-0.7,0.003,
16300,736.39,-0.4,0.009,
16400,739.72,0.0,-0.007,
16500,742.98,-0.5,-0.013,
16600,746.16,-0.2,-0.005,
16700,749.28,-0.0,-0.011,
16800,752.33,1.4,0.027,
16900,755.31,8.7,0.304,
17000,758.21,20.1,0.709,
17100,761.05,31.8,1.082,
17200,763.82,43.1,1.397,
17300,766.52,50.5,1.566,
17400,769.14,53.9,1.546,
17500,771.72,54.6,1.545,
17600,774.29,54.3,1.540,
17700,776.86,55.5,1.494,
17800,779.42,54.9,1.513,
17900,781.99,54.6,1.531,
18000,784.56,55.2,1.481,
18100,787.13,54.1,1.543,
18200,789.70,54.6,1.571,
18300,792.27,54.1,1.576,
18400,794.84,54.0,1.563,
18500,797.41,54.9,1.525,
18600,799.98,55.2,1.481,
18700,802.55,53.9,1.550,
18800,805.12,55.0,1.523,
18900,807.68,54.7,1.554,
19000,810.25,55.5,1.549,
19100,812.82,54.1,1.554,
19200,815.39,53.9,1.479,
19300,817.96,54.5,1.487,
19400,820.53,53.9,1.569,
19500,823.10,55.1,1.554,
19600,825.67,54.4,1.480,
19700,828.24,54.7,1.531,
19800,830.81,53.7,1.533,
19900,833.37,54.3,1.501,
20000,835.94,54.3,1.542,
20100,838.51,54.9,1.550,
20200,841.08,54.6,1.507,
20300,843.65,55.2,1.516,
20400,846.22,54.9,1.510,
20500,848.79,53.6,1.489,
20600,851.37,54.0,1.583,
20700,854.01,48.8,1.456,
20800,856.72,39.9,1.270,
20900,859.50,29.9,0.970,
21000,862.35,16.5,0.614,
21100,865.27,7.1,0.269,
21200,868.26,0.9,0.004,
21300,871.32,-0.4,0.033,
21400,874.45,0.4,0.008,
21500,877.65,0.4,-0.017,
21600,880.92,-0.9,0.049,
21700,884.26,0.1,-0.050,
21800,887.68,0.7,-0.047,
21900,891.16,-0.2,-0.001,
22000,894.71,0.2,0.024,
22100,898.33,0.4,0.004,
22200,902.02,-0.9,-0.038,
22300,905.78,0.9,-0.031,
22400,909.61,-0.3,0.011,
22500,913.51,0.2,-0.037,
22600,917.48,0.1,0.045,
22700,921.52,-0.3,0.034,
22800,925.63,0.9,-0.024,
22900,929.81,-0.5,-0.008,
23000,934.06,0.6,0.040,
23100,938.38,-0.5,0.026,
23200,942.77,0.4,-0.005,
23300,947.23,-0.5,0.017,
23400,951.76,-0.8,-0.029,
23500,956.36,-0.8,0.005,
23600,961.04,-1.0,-0.032,
23700,965.78,0.2,-0.007,
23800,970.59,-0.8,0.019,
23900,975.47,-0.2,0.034,
24000,980.42,-0.8,0.047,
24100,985.44,-0.9,-0.042,
24200,990.53,-0.0,0.027,
24300,995.69,0.9,-0.025,
24383,1000.02,-0.3,0.027,S1
24400,1000.92,-0.0,0.025,
24500,1006.22,0.3,0.018,
24600,1011.59,0.5,-0.046,
24700,1017.03,-0.5,-0.028,
24800,1022.54,0.1,0.015,
24900,1028.12,0.2,-0.013,
25000,1033.77,-0.6,-0.027,
25100,1039.49,0.3,-0.033,
25200,1045.28,0.5,-0.034,
25300,1051.14,-0.9,0.016,
25400,1057.07,-0.8,0.045,
25500,1063.07,-0.0,0.012,
25600,1069.14,0.8,-0.048,
25700,1075.28,0.2,0.022,
25800,1081.49,-0.0,-0.045,
25900,1087.66,-0.1,0.002,
26000,1093.77,0.5,-0.043,
26100,1099.80,-0.1,0.048,
26200,1105.76,-0.1,-0.017,
26300,1111.66,-0.1,0.024,
26400,1117.48,-0.6,-0.033,
26500,1123.23,-0.3,0.044,
26600,1128.92,0.9,-0.025,
26700,1134.53,-0.9,-0.038,
26800,1140.08,0.1,-0.034,
26900,1145.55,0.0,-0.039,
27000,1150.95,0.7,-0.013,
27100,1156.29,-0.2,-0.017,
27200,1161.55,0.4,0.008,
27300,1166.74,0.7,0.026,
27400,1171.87,0.7,0.020,
27500,1176.92,-0.2,0.044,
27600,1181.90,0.2,-0.014,
27700,1186.82,0.1,-0.004,
27800,1191.66,-0.2,-0.026,
27900,1196.43,-0.8,-0.008,
28000,1201.14,-0.1,-0.021,
28100,1205.77,-0.8,-0.028,
28200,1210.33,0.6,0.003,
28300,1214.83,0.3,0.036,
28400,1219.25,-0.5,0.021,
28500,1223.60,-0.5,-0.012,
28600,1227.89,-0.8,-0.004,
28700,1232.10,-0.5,0.030,
28800,1236.24,-0.0,-0.050,
28900,1240.32,-0.5,0.016,
29000,1244.32,-0.1,-0.031,
29100,1248.25,0.9,-0.037,
29200,1252.12,-0.2,-0.006,
29300,1255.91,-6.6,-0.346,
29400,1259.63,-14.8,-0.822,
29500,1263.29,-22.5,-1.229,
29600,1266.87,-27.2,-1.457,
29700,1270.38,-29.2,-1.546,
29800,1273.87,-29.0,-1.516,
29900,1277.36,-30.5,-1.575,
30000,1280.84,-30.3,-1.502,
30100,1284.33,-30.5,-1.527,
30200,1287.81,-28.8,-1.557,
30300,1291.30,-30.2,-1.570,
30400,1294.78,-29.2,-1.508,
30500,1298.27,-29.6,-1.553,
30600,1301.76,-29.2,-1.541,
30700,1305.24,-30.2,-1.556,
30800,1308.73,-29.8,-1.532,
30900,1312.21,-28.9,-1.481,
31000,1315.70,-29.7,-1.576,
31100,1319.18,-29.6,-1.576,
31200,1322.67,-29.1,-1.520,
31300,1326.16,-29.0,-1.546,
31400,1329.64,-30.2,-1.525,
31500,1333.13,-29.8,-1.539,
31600,1336.61,-28.7,-1.482,
31700,1340.10,-28.9,-1.492,
31800,1343.58,-30.0,-1.564,
31900,1347.07,-28.6,-1.515,
32000,1350.56,-29.6,-1.493,
32100,1354.09,-26.3,-1.410,
32200,1357.69,-20.0,-1.121,
32300,1361.36,-12.4,-0.637,
32400,1365.10,-3.5,-0.287,
32500,1368.91,-1.1,-0.029,
32600,1372.79,-0.8,-0.040,
32700,1376.75,0.0,-0.048,
32800,1380.77,0.1,0.036,
32900,1384.86,0.0,0.017,
33000,1389.02,0.5,0.020,
33100,1393.25,-1.0,-0.031,
33200,1397.55,0.3,-0.015,
33300,1401.92,-0.9,-0.036,
33400,1406.37,0.8,-0.028,
33500,1410.88,-0.2,0.009,
33600,1415.46,-0.7,-0.047,
33700,1420.11,0.4,0.026,
33800,1424.83,0.4,-0.042,
33900,1429.62,0.2,0.043,
34000,1434.48,0.9,-0.007,
34100,1439.42,0.0,0.033,
34200,1444.42,0.8,0.010,
34300,1449.49,0.4,0.002,
34400,1454.63,-0.0,-0.034,
34500,1459.84,1.0,0.007,
34600,1465.12,-0.5,0.003,
34700,1470.47,0.4,0.017,
34800,1475.89,-0.8,0.005,
34900,1481.39,0.2,0.017,
35000,1486.95,-0.0,0.007,
35100,1492.58,0.2,-0.006,
35200,1498.28,-0.7,0.000,
35300,1504.05,0.5,-0.047,
35400,1509.89,-0.9,0.002,
35500,1515.80,-0.4,-0.046,
35600,1521.79,-0.5,-0.039,
35700,1527.84,-0.2,0.005,
35800,1533.96,0.2,0.011,
35900,1540.15,0.9,0.027,
36000,1546.41,0.0,-0.001,
36100,1552.70,0.3,0.020,
36200,1558.92,-0.2,-0.001,
36300,1565.07,-0.0,0.021,
36400,1571.15,0.1,-0.022,
36500,1577.16,0.2,-0.022,
36600,1583.10,0.4,0.003,
36700,1588.97,0.9,-0.026,
36800,1594.77,-0.2,0.010,
36900,1600.50,0.6,0.042,
37000,1606.16,0.4,0.032,
37100,1611.75,0.1,-0.027,
37200,1617.27,-0.7,0.040,
37300,1622.72,-0.5,0.015,
37400,1628.10,-1.0,0.044,
37500,1633.41,-0.4,0.036,
37600,1638.65,-0.4,0.045,
37700,1643.82,0.0,-0.038,
37800,1648.92,-0.2,0.020,
37900,1653.95,-0.1,-0.039,
38000,1658.91,0.5,-0.040,
38100,1663.80,-0.1,-0.016,
38200,1668.62,-0.4,0.026,
38300,1673.37,-0.3,-0.017,
38400,1678.05,-0.9,0.007,
38500,1682.66,-0.0,-0.030,
38600,1687.20,-0.8,0.047,
38700,1691.67,0.7,-0.001,
38800,1696.07,-0.3,0.030,
38900,1700.40,-0.7,-0.034,
39000,1704.66,-0.9,-0.035,
39100,1708.85,-0.1,-0.012,
39200,1712.97,0.8,-0.008,
39300,1717.02,-0.2,0.015,
39400,1721.00,-0.4,-0.044,
39500,1724.91,0.6,0.040,
39600,1728.75,0.8,0.040,
39700,1732.52,0.5,-0.033,
39800,1736.22,0.1,-0.047,
39900,1739.85,0.6,0.002,
40000,1743.41,0.7,-0.022,
40100,1746.90,0.7,0.009,
40200,1750.32,-0.2,0.032,
40300,1753.67,3.4,0.200,
40400,1756.95,11.0,0.507,
40500,1760.16,21.7,0.946,
40600,1763.30,30.6,1.235,
40700,1766.37,38.6,1.512,
40800,1769.37,42.0,1.498,
40900,1772.32,41.8,1.567,
41000,1775.27,41.1,1.488,
41100,1778.22,40.7,1.521,
41200,1781.17,40.6,1.547,
41300,1784.12,41.5,1.560,
41400,1787.07,42.1,1.556,
41500,1790.02,41.6,1.569,
41600,1792.97,42.1,1.528,
41700,1795.92,40.6,1.517,
41800,1798.87,41.1,1.548,
41900,1801.82,40.6,1.487,
42000,1804.77,40.7,1.527,
42100,1807.71,41.8,1.503,
42200,1810.66,41.2,1.577,
42300,1813.61,41.6,1.547,
42400,1816.56,42.2,1.515,
42500,1819.51,42.1,1.558,
42600,1822.46,41.2,1.486,
42700,1825.41,41.4,1.527,
42800,1828.36,41.3,1.529,
42900,1831.31,41.9,1.572,
43000,1834.26,41.0,1.494,
43100,1837.21,40.6,1.487,
43200,1840.16,42.3,1.520,
43300,1843.11,40.9,1.575,
43400,1846.06,42.0,1.499,
43500,1849.01,40.6,1.499,
43600,1851.97,40.1,1.548,
43700,1855.00,35.2,1.418,
43800,1858.10,26.6,1.105,
43900,1861.28,16.3,0.733,
44000,1864.52,7.1,0.294,
44100,1867.83,1.5,0.106,
44200,1871.21,0.4,-0.010,
44300,1874.66,0.7,0.032,
44400,1878.18,0.6,-0.013,
44500,1881.77,-1.0,-0.002,
44600,1885.43,0.3,0.015,
44700,1889.16,0.3,0.030,
44800,1892.96,-0.2,-0.014,
44900,1896.83,-0.2,-0.017,
45000,1900.77,0.4,-0.036,
45100,1904.78,-0.4,0.017,
45200,1908.86,0.7,-0.019,
45300,1913.01,-0.7,0.010,
45400,1917.23,-1.0,0.042,
45500,1921.53,-0.2,0.002,
45600,1925.89,-0.3,-0.024,
45700,1930.32,-0.4,0.033,
45800,1934.82,-0.8,0.013,
45900,1939.39,-0.9,-0.004,
46000,1944.03,-0.2,-0.034,
46100,1948.74,0.5,0.017,
46200,1953.52,-1.0,0.029,
46300,1958.37,0.1,-0.021,
46400,1963.29,-0.2,-0.018,
46500,1968.28,0.0,0.022,
46600,1973.34,0.7,-0.027,
46700,1978.47,-0.1,-0.013,
46800,1983.67,-0.9,-0.043,
46900,1988.94,-0.6,0.007,
47000,1994.28,0.7,-0.008,
47100,1999.69,0.7,-0.021,
47106,2000.02,-0.6,-0.014,
