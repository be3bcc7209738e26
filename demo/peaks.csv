name,latitude,longitude,height
Mount Ossa,-41.871,146.033,1617
Cradle Mountain,-41.685,145.951,1545
Barn Bluff,-41.724,145.923,1559
Mount Emmett,-41.709,145.994,1410
Mount Pelion West,-41.832,145.978,1560
Mount Pelion East,-41.857,146.067,1461
Mount Oakleigh,-41.805,146.037,1286
Mount Thetis,-41.865,146.000,1482
Mount Achilles,-41.856,145.975,1363
Mount Pillinger,-41.810,146.128,1280
Cathedral Mountain,-41.889,146.113,1406
Mount Massif,-41.906,146.064,1514
Mount Geryon,-41.920,146.063,1516
The Acropolis,-41.933,146.064,1481
Mount Gould,-41.973,146.043,1485
Mount Ida,-42.021,146.154,1241
Mount Olympus,-42.046,146.108,1472
Mount Rufus,-42.126,146.099,1416
Mount King William I,-42.228,146.136,1324
Frenchmans Cap,-42.268,145.826,1446
Eldon Bluff,-41.970,145.823,1361
Eldon Peak,-41.971,145.727,1440
Mount Owen,-42.094,145.605,1146
Mount Murchison,-41.804,145.611,1275
Black Bluff,-41.454,145.949,1339
Mount Roland,-41.463,146.260,1233
King Davids Peak,-41.816,146.282,1499
Mount Jerusalem,-41.817,146.321,1459
Ironstone Mountain,-41.711,146.469,1444
