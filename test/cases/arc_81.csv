name,latitude,longitude,height
P1,-41.97051,146.17467,500
P2,-41.97119,146.17515,501
P3,-41.97188,146.17561,502
P4,-41.97257,146.17607,503
P5,-41.97327,146.17651,504
P6,-41.97396,146.17694,505
P7,-41.97467,146.17736,506
P8,-41.97537,146.17777,507
P9,-41.97609,146.17817,508
P10,-41.9768,146.17856,509
P11,-41.97752,146.17893,510
P12,-41.97824,146.17929,511
P13,-41.97896,146.17964,512
P14,-41.97969,146.17998,513
P15,-41.98042,146.18031,514
P16,-41.98115,146.18062,515
P17,-41.98189,146.18093,516
P18,-41.98263,146.18122,517
P19,-41.98337,146.1815,518
P20,-41.98411,146.18176,519
P21,-41.98486,146.18202,520
P22,-41.98561,146.18226,521
P23,-41.98636,146.18249,522
P24,-41.98711,146.1827,523
P25,-41.98787,146.18291,524
P26,-41.98862,146.1831,525
P27,-41.98938,146.18328,526
P28,-41.99014,146.18345,527
P29,-41.9909,146.18361,528
P30,-41.99166,146.18375,529
P31,-41.99243,146.18388,530
P32,-41.99319,146.184,531
P33,-41.99396,146.1841,532
P34,-41.99473,146.18419,533
P35,-41.99549,146.18427,534
P36,-41.99626,146.18434,535
P37,-41.99703,146.1844,536
P38,-41.9978,146.18444,537
P39,-41.99857,146.18447,538
P40,-41.99934,146.18449,539
P41,-42.00011,146.18449,540
P42,-42.00088,146.18448,541
P43,-42.00165,146.18446,542
P44,-42.00242,146.18443,543
P45,-42.00319,146.18438,544
P46,-42.00396,146.18432,545
P47,-42.00473,146.18425,546
P48,-42.00549,146.18417,547
P49,-42.00626,146.18407,548
P50,-42.00703,146.18396,549
P51,-42.00779,146.18384,550
P52,-42.00855,146.18371,551
P53,-42.00932,146.18356,552
P54,-42.01008,146.1834,553
P55,-42.01084,146.18323,554
P56,-42.01159,146.18305,555
P57,-42.01235,146.18285,556
P58,-42.0131,146.18264,557
P59,-42.01386,146.18242,558
P60,-42.01461,146.18219,559
P61,-42.01535,146.18194,560
P62,-42.0161,146.18169,561
P63,-42.01684,146.18142,562
P64,-42.01758,146.18114,563
P65,-42.01832,146.18084,564
P66,-42.01906,146.18054,565
P67,-42.01979,146.18022,566
P68,-42.02052,146.17989,567
P69,-42.02124,146.17954,568
P70,-42.02197,146.17919,569
P71,-42.02269,146.17883,570
P72,-42.0234,146.17845,571
P73,-42.02412,146.17806,572
P74,-42.02483,146.17766,573
P75,-42.02553,146.17725,574
P76,-42.02624,146.17682,575
P77,-42.02693,146.17639,576
P78,-42.02763,146.17594,577
P79,-42.02832,146.17548,578
P80,-42.029,146.17501,579
P81,-42.02968,146.17453,580
